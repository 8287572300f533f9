// The task that owns every survey's points and resample requests. It takes the crews' reports one
// at a time, in the order that they arrive. It acknowledges one once it's saved, or, if the store
// has no room, once it's sure that the report changes nothing in what's already on disk.
import error
import logging
import tasks
import server/mailbox
import server/rules
import server/saved_state
import ./logbook { Logbook }
import ./protocol { Report }
import ./rejection { Rejection }
import ./state { database, Outcome, State }

// The store fails with HTTP's "Insufficient Storage" when the disk or the memory is full.
const no_room_status = 507

pub type Answer = accepted(Outcome) | rejected(Rejection)

pub shared port Reports = mailbox.Mailbox<Report, Answer>

// Runs the owner until it's canceled.
pub fn serve() {
  var log = Logbook(database.state())

  // What was read at startup may never have been synced. The store accepts no report until it is.
  var is_synced = false
  mailbox.serve(Reports, report => {
    earlier = database.state().amendment_for(report)
    answer = handle(report, is_synced)
    outcome = if answer is :accepted(acknowledged) { some(acknowledged) } else { none }
    if outcome is not none { is_synced = true }

    log.record(database.state(), report, outcome, earlier)
    answer
  })
}

// Hands a report to the owner, and waits until it's on disk.
pub fn submit(report: Report) -> Outcome fails Rejection {
  match mailbox.call(Reports, report) catch _ { fail Rejection.down } {
    :accepted(outcome) => outcome
    :rejected(reason) => fail reason
  }
}

fn handle(report: Report, is_synced: Bool) -> Answer {
  // A report is acknowledged only once the store has saved it, or if it changes nothing in a state
  // that's been synced, and with that outcome.
  claim if result is :accepted(acknowledged) {
    (any save(saved) returned outcome { saved == report and outcome == acknowledged })
      or (is_synced
        and any State.outcome_if_unchanged(_, tried) returned outcome {
          tried == report and outcome == acknowledged
        })
  }

  // It's isolated so that a panic fails this report, and not every crew's.
  outcome = tasks.isolated(() => save_or_recall(report, is_synced)) catch e {
    match e {
      Rejection(reason) => return :rejected(reason)
      tasks.StopReport(stop) => {
        logging.error("a report was stopped", [("why", "{stop}")])
        return :rejected(:down)
      }
    }
  }

  :accepted(outcome)
}

// A store with no room may turn a change away without running it, even one that needs no room. Such
// a report is then tried on the saved state, which gives a refusal its own reason, and a repeat its
// outcome.
fn save_or_recall(report: Report, is_synced: Bool) -> Outcome fails Rejection {
  save(report) catch error.Error(failure) {
    var reason = Rejection.down
    if failure.status == no_room_status {
      match database.state().outcome_if_unchanged(report) {
        some(outcome) if is_synced => return outcome
        some(_) => {}  // It's recorded, but a power failure might yet lose it.
        none => reason = :full
      }
    }

    logging.error("can't save a report", [("why", "{failure}")])
    fail reason
  }
}

fn save(report: Report) -> Outcome {
  claim if succeeds {
    last saved_state.Database<State>.change<Outcome> returned saved and saved == result
  }

  database.change(rules.no_caller(), (draft, _) => draft.apply(report))
}
