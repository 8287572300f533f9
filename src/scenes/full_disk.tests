// A full disk refuses only the reports that have something new to save.
import sim
import server/scenarios { checkpoint, close, kill, set_disk_fault, start, wait }
import ../main { with_server }
import ../model { Model, random_step, Step, visits }
import ./helpers {
  expect_model_replies, expect_session, make_changes, one_point_completed, one_point_listed,
  one_point_results, point_1_sample, restart, Restart, send, send_step, without_advice,
}

with scenarios

test "a report that doesn't fit on the disk isn't recorded, and can be sent again" {
  with_server(() => {
    _ = send("ann", "OPEN rose 2027-01-07 1")
    set_disk_fault(:full)
    expect send("ann", point_1_sample).starts_with("ERR full ")
    expect send("office", "FINISHED 0") == "OK count=0"

    set_disk_fault(:ok)
    expect send("ann", point_1_sample) == one_point_completed
  })
}

test "a saved sample that's sent again is acknowledged, even if the disk has filled since" {
  with_server(() => {
    _ = send("ann", "OPEN rose 2027-01-07 1")
    expect send("ann", point_1_sample) == one_point_completed

    set_disk_fault(:full)
    expect send("bo", "OPEN alta 2027-01-07 1").starts_with("ERR full ")
    expect send("ann again", point_1_sample) == one_point_completed
  })
}

test "on a full disk, a correction is refused and not logged, unless it's a repeat" {
  with_server(() => {
    _ = send("ann", "OPEN rose 2027-01-07 1")
    _ = send("ann", "LOST rose 2027-01-07 1")
    correction = "CORRECT rose 2027-01-07 1 1 1500 1420 2780 2250 1117"
    expect send("ann", correction) == one_point_completed

    since = checkpoint()
    set_disk_fault(:full)
    expect send("bo", "CORRECT rose 2027-01-07 1 2 LOST").starts_with("ERR full ")
    expect send("ann", correction) == one_point_completed
    expect send("office", "FINISHED 2") == "OK count=0"
    expect not since.was_logged("point corrected")
  })
}

test "on a full disk, a recount is refused and not logged, unless it changes nothing" {
  with_server(() => {
    _ = send("ann", "OPEN rose 2027-01-07 3")
    _ = send("ann", "RECOUNT rose 2027-01-07 3 2")

    since = checkpoint()
    set_disk_fault(:full)
    expect_session("""
      > RECOUNT R 2 1
      ERR full
      > RECOUNT R 3 2
      OK unsampled=1,2 resample=-
      > RECOUNT R 2 2
      OK unsampled=1,2 resample=-
      """)
    expect not since.was_logged("survey recounted")

    set_disk_fault(:ok)
    expect_session("> RECOUNT R 2 1\nOK unsampled=1 resample=-")
  })
}

test "a report is logged as unsaved if it gets ERR full or ERR down, and not if it's answered" {
  with_server(() => {
    _ = send("ann", "OPEN rose 2027-01-07 1")
    _ = send("ann", "SAMPLE rose 2027-01-07 1 9000 100 2300 2250 1117")

    // The store can't undo the first write, and then turns every change away without running it.
    scenarios.main_host().edit_disk(disk => { disk.max_file_size = 0 })
    for (session, unsaved_count, resample_count) in [
      ("> LOST R 1\nERR down", 1, 0),
      ("> LOST R 1\nERR full", 1, 0),
      ("> OPEN R 2\nERR conflict", 0, 0),
      ("> SAMPLE R 1 9000 100 2300 2250 1117\nRESAMPLE point=1 min_core_mm=8100", 0, 1),
    ] {
      since = checkpoint()
      expect_session(session)
      lines = since.log_lines()
      expect lines.count(line => line.starts_with("error: can't save a report ")) == unsaved_count
      expect lines.count(line => line.starts_with("info: resample requested ")) == resample_count
    }
  })
}

// ## After a restart

test "a saved sample isn't called unrecorded after a restart on a disk that's still full" {
  with_server(() => {
    _ = send("ann", "OPEN rose 2027-01-07 1")
    _ = send("ann", point_1_sample)
    set_disk_fault(:full)
    expect_session("> OPEN A 1\nERR full")

    restart(each(Restart.stop, :crash))
    close("ann")
    for (repeat, reply) in [
      (point_1_sample, one_point_completed),
      ("OPEN rose 2027-01-07 1", "COMPLETE {one_point_results}"),
      ("RECOUNT rose 2027-01-07 1 1", "COMPLETE {one_point_results}"),
      ("CORRECT rose 2027-01-07 1 1 1500 1420 2780 2250 1117", one_point_completed),
    ] {
      seen = without_advice(send("ann", repeat))
      expect seen == reply or seen == "ERR down"
    }

    expect_session("""
      > OPEN R 5
      ERR conflict
      > LOST R 1
      ERR settled
      > OPEN A 1
      ERR full
      """)
  })
}

test "a sample that's read back but was never synced isn't acknowledged until there's room" {
  with_server(() => {
    _ = send("ann", "OPEN rose 2027-01-07 1")

    // The sample is written, but its sync fails, and so does every try at undoing it.
    scenarios.main_host().edit_disk(disk => { disk.failing_changes = [1] + List.filled(100, 0) })
    expect send("ann", point_1_sample).starts_with("ERR down ")
    kill()
    scenarios.main_host().edit_disk(disk => disk.failing_changes.clear())
    set_disk_fault(:full)
    start([])
    expect send("office", "FINISHED 0") == one_point_listed
    since = checkpoint()
    expect send("ann again", point_1_sample).starts_with("ERR down ")
    expect since.was_logged("can't save a report")

    set_disk_fault(:ok)
    wait(1m)
    expect send("ann again", point_1_sample) == one_point_completed
    restart(:power_cut)
    expect send("office again", "FINISHED 0") == one_point_listed
  })
}

// ## With random reports

test "on a full disk, only a report that has something new to save is refused" {
  with_server(() => simulate(only: [], () => {
    var expected = Model()
    earlier = [Step.open(visits[0], 3)] + List.filled_by(8, _ => random_step())
    expect_model_replies(edit expected, "ann", earlier)

    set_disk_fault(:full, optional: true)
    for step in earlier + List.filled_by(4, _ => random_step()) {
      var with_room = copy expected
      reply = with_room.handle(step)
      expect send_step("ann", step) == if with_room == expected { reply } else { "ERR full" }
    }
  }))
}

// Makes random changes and fills the disk. Then it sends each acknowledged line again, and some new
// ones. If `may_be_unsure`, ERR down will do in place of an acknowledgment.
fn expect_only_new_reports_are_full(may_be_unsure: Bool, fill_disk: fn()) {
  var expected = Model()
  acknowledged = make_changes(edit expected, 8, now => now.random_change_or_recount())
  fill_disk()

  for step in acknowledged + List.filled_by(6, _ => expected.random_change_or_recount()) {
    var with_room = copy expected
    reply = with_room.handle(step)
    seen = send_step("ann", step)
    if with_room != expected {
      expect seen == "ERR full" and not acknowledged.has(step)
    } else if may_be_unsure and not reply.starts_with("ERR ") {
      expect seen == reply or seen == "ERR down"
    } else {
      expect seen == reply
    }
  }
}

test "after any restart on a full disk, only a report with something new to save gets ERR full" {
  with_server(() => simulate(only: [], () => expect_only_new_reports_are_full(true, () => {
    set_disk_fault(:full)
    if Sim.below(2) == 0 { expect_session("> OPEN utah 2027-01-07 1\nERR full") }
    for _ in 0..1 + Sim.below(2) { restart(Restart.all[Sim.below(3)]) }
    close("ann")
  })))
}

// The store then turns every change away, as it does if it has no room at startup.
test "if the disk is too full to undo a failed write, what's saved is still acknowledged" {
  with_server(() => simulate(only: [], () => expect_only_new_reports_are_full(false, () => {
    scenarios.main_host().edit_disk(disk => { disk.max_file_size = 0 })
    expect_session("> OPEN utah 2027-01-07 1\nERR down")
  })))
}
