// The task that owns every survey's points and resample requests. It takes the crews' reports in
// the order that they arrive, and saves each one before it answers or looks at the next.
import error
import logging
import tasks
import server/mailbox
import server/rules
import server/saved_state
import ./logbook { Logbook }
import ./protocol { Report }
import ./rejection { Rejection }
import ./state { database, Outcome, State }

pub type Answer = accepted(Outcome) | rejected(Rejection)

pub shared port Reports = mailbox.Mailbox<Report, Answer>

// Runs the owner until it's canceled.
pub fn serve() {
  var log = Logbook(database.state())

  // What was read at startup may never have been synced. The store accepts no report until it is.
  var is_synced = false
  mailbox.serve(Reports, report => {
    before = database.state()  // It's held through the save, for the log to compare with.
    answer = handle(report, is_synced)
    outcome = if answer is :accepted(acknowledged) { some(acknowledged) } else { none }
    if outcome is not none { is_synced = true }

    log.record(report, outcome, before, database.state())
    answer
  })
}

// Hands a report to the owner, and waits until it's on disk.
pub fn submit(report: Report) -> Outcome fails Rejection {
  match mailbox.call(Reports, report) catch _ { fail Rejection.down } {
    :accepted(outcome) => outcome
    :rejected(reason) => fail reason
  }
}

fn handle(report: Report, is_synced: Bool) -> Answer {
  // A report is acknowledged only once the store has saved it, or if it changes nothing in a state
  // that's been synced, and with that outcome.
  claim if result is :accepted(acknowledged) {
    (any save(saved) returned outcome { saved == report and outcome == acknowledged })
      or (is_synced
        and any State.outcome_if_unchanged(_, tried) returned outcome {
          tried == report and outcome == acknowledged
        })
  }

  // It's isolated so that a panic fails this report, and not every crew's.
  outcome = tasks.isolated(() => save_or_recall(report, is_synced)) catch e {
    match e {
      Rejection(reason) => return :rejected(reason)
      tasks.StopReport(stop) => {
        logging.error("a report was stopped", [("why", "{stop}")])
        return :rejected(:down)
      }
    }
  }

  :accepted(outcome)
}

fn save_or_recall(report: Report, is_synced: Bool) -> Outcome fails Rejection {
  save(report) catch error.Error(failure) {
    if failure.status != 507 { fail log_unsaved(failure, :down) }

    // A store with no room may turn a change away without running it, even one that needs none.
    outcome = database.state().outcome_if_unchanged(report) else fail log_unsaved(failure, :full)
    if not is_synced { fail log_unsaved(failure, :down) }
    outcome
  }
}

fn log_unsaved(failure: error.Error, reason: Rejection) -> Rejection {
  logging.error("can't save a report", [("why", "{failure}")])
  reason
}

fn save(report: Report) -> Outcome {
  claim if succeeds {
    last saved_state.Database<State>.change<Outcome> returned saved and saved == result
  }

  database.change(rules.no_caller(), (draft, _) => draft.apply(report))
}
