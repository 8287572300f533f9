// An acknowledged report is kept through a crash, a power failure, and a slow or failing disk.
import tasks
import server/scenarios { checkpoint, close, send_sigterm, set_disk_fault, wait, write_bytes }
import ../main { with_server }
import ../model { Model, Step, visits }
import ./helpers {
  expect_model_replies, one_point_completed, one_point_listed, one_point_results, point_1_sample,
  restart, send, send_step, without_advice,
}

with scenarios

test "samples, resample requests and finished courses survive a power failure" {
  with_server(() => {
    _ = send("ann", "OPEN rose 2027-01-07 1")
    _ = send("ann", point_1_sample)
    _ = send("ann", "OPEN alta 2027-01-07 3")
    _ = send("ann", "LOST alta 2027-01-07 1")
    _ = send("ann", "SAMPLE alta 2027-01-07 2 9000 100 2300 2250 1117")

    restart(:power_cut)
    expect send("office", "FINISHED 0") == one_point_listed
    expect send("bo", "STATUS alta 2027-01-07") == "OK unsampled=3 resample=2"
  })
}

test "the earliest and latest dates are read back after a restart" {
  with_server(() => {
    date = each("0000-01-01", "1969-12-31", "9999-12-31")
    _ = send("ann", "OPEN rose {date} 1")
    _ = send("ann", "SAMPLE rose {date} 1 1500 1420 2780 2250 1117")
    restart(:power_cut)
    expect send("office", "FINISHED 0")
      == "OK count=1\nnumber=1 course=rose date={date} {one_point_results}"
  })
}

test "the office doesn't see a course until it's on disk, and a shutdown waits for it" {
  with_server(() => {
    _ = send("ann", "OPEN rose 2027-01-07 1")
    set_disk_fault(:slow(1s))
    (reply, _) = tasks.all(
      () => send("ann", point_1_sample),
      () => {
        wait(100ms)
        expect send("office", "FINISHED 0") == "OK count=0"
        send_sigterm()
      },
    )
    expect reply == one_point_completed
  })
}

test "a report is still saved and logged if its crew is cut off during the save" {
  with_server(() => {
    _ = send("ann", "OPEN rose 2027-01-07 1")
    since = checkpoint()
    set_disk_fault(:slow(1s))
    expect write_bytes("ann", "{point_1_sample}\n", 100ms).bytes().is_empty()
    close("ann")
    expect send("office", "STATUS rose 2027-01-07") == "OK unsampled=1 resample=-"

    wait(10s)
    expect send("office", "FINISHED 0") == one_point_listed
    expect since.was_logged("course complete")
  })
}

// ## Every fault in turn

// Expects the reply to a report that met a fault to be true. `seen` is what some queries got
// afterward, and `unsaved` and `saved` are what they'd get without the report and with it.
fn expect_true_reply(reply: Str, acknowledged: Str, seen: [Text], unsaved: [Text], saved: [Text]) {
  match without_advice(reply)[..] {
    "ERR full" => expect seen == unsaved
    "ERR down" | "" => expect seen == unsaved or seen == saved
    else => expect reply == acknowledged and seen == saved
  }
}

// This runs many times, each with a different fault inside `simulate`: a crash, a power loss, a
// full disk or a failed sync, at each write and sync in turn.
test "whatever fails, an acknowledged sample is kept, and sending it again lists the course once" {
  with_server(() => {
    _ = send("ann", "OPEN rose 2027-01-07 1")
    reply = simulate(() => send("ann", point_1_sample))

    // A report whose connection broke may still be on its way to the disk, and could otherwise land
    // between the two queries.
    if reply.is_empty() { wait(10s) }

    seen = ["STATUS rose 2027-01-07", "FINISHED 0"].map(query => send("office", query))
    unsaved: List<Text> = ["OK unsampled=1 resample=-", "OK count=0"]
    saved: List<Text> = ["COMPLETE {one_point_results}", one_point_listed]
    expect_true_reply(reply, one_point_completed, seen, unsaved, saved)

    expect send("ann again", point_1_sample) == one_point_completed
    restart(:power_cut)
    expect send("office again", "FINISHED 0") == one_point_listed
  })
}

// A repeat writes nothing, so it mustn't be acknowledged on the strength of a save that failed.
test "whatever fails, a sample that's acknowledged at its second try is kept" {
  with_server(() => {
    _ = send("ann", "OPEN rose 2027-01-07 1")
    replies = simulate(() => ["ann", "ann again"].map(crew => send(crew, point_1_sample)))
    restart(:power_cut)
    if replies.has(one_point_completed) { expect send("office", "FINISHED 0") == one_point_listed }
  })
}

// The three reports wait in line, so a fault can come before, during or after each one's save.
test "whatever fails while three crews report at once, each acknowledged report is kept" {
  with_server(() => {
    // Each is a course, a report to it, the reply, and the course's status afterward.
    owed = "OK unsampled=- resample=1"
    all_lost = "COMPLETE depth_mm=- water_mm=- density_kg_m3=- valid=0 lost=1"
    cases: [(Str, Str, Str, Str)] = [
      ("rose", point_1_sample, one_point_completed, "COMPLETE {one_point_results}"),
      ("alta", "LOST alta 2027-01-07 1", all_lost, all_lost),
      (
        "utah",
        "SAMPLE utah 2027-01-07 1 9000 100 2300 2250 1117",
        "RESAMPLE point=1 min_core_mm=8100",
        owed,
      ),
    ]

    for (course, _, _, _) in cases { _ = send("lead", "OPEN {course} 2027-01-07 1") }
    replies = simulate(() => tasks.map(cases, ((course, report, _, _)) => send(course, report)))
    restart(:power_cut)

    for index, (course, report, acknowledged, status) in cases {
      seen = send("office", "STATUS {course} 2027-01-07")
      unsaved: List<Text> = ["OK unsampled=1 resample=-"]
      expect_true_reply(replies[index], acknowledged, [seen], unsaved, [status])
      expect send("office", report) == acknowledged
    }

    pulled = send("office", "FINISHED 0")
    expect pulled.starts_with("OK count=2\n")
    expect pulled.count("course=rose ") == 1 and pulled.count("course=alta ") == 1
  })
}

test "whatever fails, a correction and its row are saved together or not at all" {
  with_server(() => {
    _ = send("ann", "OPEN rose 2027-01-07 1")
    _ = send("ann", point_1_sample)
    correction = "CORRECT rose 2027-01-07 1 1 1500 1240 2780 2250 1117"
    acknowledged = "RESAMPLE point=1 min_core_mm=1350"
    reply = simulate(() => send("ann", correction))
    restart(:power_cut)

    queries = ["STATUS rose 2027-01-07", "HISTORY rose 2027-01-07 1", "FINISHED 0"]
    first_version = "point=1 version=1 state=valid depth_mm=1500 core_mm=1420 weight_g=2780 tare_g=2250 area_mm2=1117 water_mm=474.5 density_kg_m3=316"
    first_row = "number=1 course=rose date=2027-01-07 {one_point_results}"
    unsaved: List<Text> = [
      "COMPLETE {one_point_results}",
      "OK count=1\n{first_version}",
      one_point_listed,
    ]
    saved: List<Text> = [
      "OK unsampled=- resample=1",
      "OK count=2\n{first_version}\npoint=1 version=2 state=resample",
      "OK count=2\n{first_row}\nnumber=2 course=rose date=2027-01-07 state=withdrawn replaces=1",
    ]

    seen = queries.map(query => send("office", query))
    expect_true_reply(reply, acknowledged, seen, unsaved, saved)

    expect send("ann again", correction) == acknowledged
    expect queries.map(query => send("office", query)) == saved
  })
}

test "whatever fails, STATUS, POINTS and the office's last row go by one number of points" {
  with_server(() => {
    var before = Model()
    finishing = [Step.open(visits[0], 2), :lost(visits[0], 1), :lost(visits[0], 2)]
    expect_model_replies(edit before, "ann", finishing)

    recount: Step = :recount(visits[0], 2, each(1, 3))
    var after = copy before
    acknowledged = after.handle(recount)
    reply = simulate(() => send_step("ann", recount))
    restart(:power_cut)

    queries: [Step] = [:status(visits[0]), :points(visits[0]), :history(visits[0], 2), :finished(0)]
    unsaved = queries.map(query => before.handle(query))
    saved = queries.map(query => after.handle(query))
    seen = queries.map(query => send_step("office", query))
    expect_true_reply(reply, acknowledged, seen, unsaved, saved)

    expect send_step("ann again", recount) == acknowledged
    expect queries.map(query => send_step("office", query)) == saved
  })
}
