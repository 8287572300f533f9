// What the log says of the crews' reports.
import logging
import ./protocol { Report }
import ./replies
import ./state { Amendment, Outcome, Row, State }
import ./survey { SurveyId }

// It counts the rows that it has logged, so that it doesn't miss one whose save ended only after
// its report was given up on.
pub type Logbook { logged_rows: Size }

// The rows that are already there were an earlier run's to log.
pub fn Logbook.new(state: State) -> Logbook { Logbook { logged_rows: state.row_count() } }

// Logs what came of a report. `outcome` is none if it was refused, and `earlier` is what
// `amendment_for` gave before it was handled.
pub fn Logbook.record(
  edit self,
  state: State,
  report: Report,
  outcome: Outcome?,
  earlier: Amendment?,
) {
  // Changes go by what's saved, so a repeat doesn't log them again.
  if state.amendment_for(report) is some(amendment) and amendment != earlier {
    log_amendment(report.id, amendment)
  }

  // This goes by what the crew was told, so a repeat does.
  if outcome is some(:resample(point, _)) {
    log_survey("resample requested", report.id, [("point", point)])
  }

  rows = state.rows_after(@logged_rows) catch _ { panic("no row is ever removed") }
  for row in rows { log_row(row) }
  @logged_rows += rows.size
}

fn log_amendment(id: SurveyId, amendment: Amendment) {
  match amendment {
    :corrected(point, version) =>
      log_survey("point corrected", id, [("point", point), ("version", version)])
    :recounted(from, to) => log_survey("survey recounted", id, [("old", from), ("new", to)])
  }
}

fn log_row(row: Row) {
  var numbers: List<(LogLine, Int)> = [("number", row.number)]
  if row.body.replaces is some(previous) { numbers.push(("replaces", previous)) }

  summary = row.body.results else return log_survey("course withdrawn", row.id, numbers)
  log_survey("course complete", row.id, numbers, [("results", "{replies.of_summary(summary)}")])
}

fn log_survey(
  message: LogLine,
  id: SurveyId,
  numbers: [(LogLine, Int)],
  texts: [(LogLine, LogLine)] = [],
) {
  var fields: List<(LogLine, LogLine)> = [("course", "{id.course}"), ("date", "{id.date}")]
  fields.extend(texts)
  logging.log(:info, message, fields, numbers)
}
