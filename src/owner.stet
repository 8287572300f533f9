// The task that owns every survey's points and resample requests. It takes the crews' reports in
// the order that they arrive, and saves each one before it answers or looks at the next.
import error
import logging
import tasks
import server/mailbox
import server/rules
import server/saved_state
import ./protocol { Report }
import ./rejection { Rejection }
import ./replies
import ./state { database, Row, Outcome, State }
import ./survey { SurveyId }

pub type Answer = accepted(Outcome) | rejected(Rejection)

pub shared port Reports = mailbox.Mailbox<Report, Answer>

// Runs the owner until it's canceled.
pub fn serve() {
  var logged_count = database.state().row_count()

  // What was read at startup may never have been synced. The store accepts no report until it is.
  var is_synced = false
  mailbox.serve(Reports, report => {
    // Corrections, recounts and rows go by what's saved, and not by the answer, so a repeat isn't
    // logged again.
    old_version = corrected_version(report)
    old_count = recounted_size(report)
    answer = handle(report, is_synced)
    if answer is :accepted(_) { is_synced = true }

    if corrected_version(report) is some((point, version)) and old_version != (point, version) {
      log_correction(report.id, point, version)
    }

    if old_count is some(from) and recounted_size(report) is some(to) and to != from {
      log_recount(report.id, from, to)
    }

    if answer is :accepted(:resample(point, _)) { log_resample(report.id, point) }

    news = database.state().rows_after(logged_count) catch _ { panic("no row is ever removed") }

    for row in news {
      log_row(row)
      logged_count = row.number
    }

    answer
  })
}

// Hands a report to the owner, and waits until it's on disk.
pub fn submit(report: Report) -> Outcome fails Rejection {
  match mailbox.call(Reports, report) catch _ { fail Rejection.down } {
    :accepted(outcome) => outcome
    :rejected(reason) => fail reason
  }
}

fn handle(report: Report, is_synced: Bool) -> Answer {
  // A report is acknowledged only once the store has saved it, or if it changes nothing in a state
  // that's been synced, and with that outcome.
  claim if result is :accepted(acknowledged) {
    (any save(saved) returned outcome { saved == report and outcome == acknowledged })
      or (is_synced
        and any State.outcome_if_unchanged(_, tried) returned outcome {
          tried == report and outcome == acknowledged
        })
  }

  // It's isolated so that a panic fails this report, and not every crew's.
  outcome = tasks.isolated(() => save_or_recall(report, is_synced)) catch e {
    match e {
      Rejection(reason) => return :rejected(reason)
      tasks.StopReport(stop) => {
        logging.error("a report was stopped", [("why", "{stop}")])
        return :rejected(:down)
      }
    }
  }

  :accepted(outcome)
}

fn save_or_recall(report: Report, is_synced: Bool) -> Outcome fails Rejection {
  save(report) catch error.Error(failure) {
    if failure.status != 507 { fail log_unsaved(failure, :down) }

    // A store with no room may turn a change away without running it, even one that needs none.
    outcome = database.state().outcome_if_unchanged(report) else fail log_unsaved(failure, :full)
    if not is_synced { fail log_unsaved(failure, :down) }
    outcome
  }
}

fn log_unsaved(failure: error.Error, reason: Rejection) -> Rejection {
  logging.error("can't save a report", [("why", "{failure}")])
  reason
}

fn save(report: Report) -> Outcome {
  claim if succeeds {
    last saved_state.Database<State>.change<Outcome> returned saved and saved == result
  }

  database.change(rules.no_caller(), (draft, _) => draft.apply(report))
}

// If the report is a correction, returns its point and the version that's saved there.
fn corrected_version(report: Report) -> (Int, Int)? {
  :correct(point, _, _) = report.action else return none
  (point, try database.state().version(report.id, point))
}

// If the report is a recount, returns the number of points that's saved for its survey.
fn recounted_size(report: Report) -> Int? {
  if report.action is :recount(..) { database.state().point_count(report.id) } else { none }
}

fn log_correction(id: SurveyId, point: Int, version: Int) {
  logging.log(:info, "point corrected", fields_of(id), numbers: [
    ("point", point),
    ("version", version),
  ])
}

fn log_recount(id: SurveyId, from: Int, to: Int) {
  logging.log(:info, "survey recounted", fields_of(id), numbers: [("old", from), ("new", to)])
}

fn log_resample(id: SurveyId, point: Int) {
  logging.log(:info, "resample requested", fields_of(id), numbers: [("point", point)])
}

fn log_row(row: Row) {
  var numbers: List<(LogLine, Int)> = [("number", row.number)]
  if row.body.replaces is some(previous) { numbers.push(("replaces", previous)) }

  summary =
    row.body.results else return logging.log(:info, "course withdrawn", fields_of(row.id), numbers)
  results: (LogLine, LogLine) = ("results", "{replies.of_summary(summary)}")
  logging.log(:info, "course complete", fields_of(row.id) + [results], numbers)
}

fn fields_of(id: SurveyId) -> List<(LogLine, LogLine)> {
  [("course", "{id.course}"), ("date", "{id.date}")]
}
