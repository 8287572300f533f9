// What the log says of the crews' reports.
import logging
import ./protocol { Report }
import ./replies
import ./state { Amendment, Outcome, Row, State }
import ./survey { SurveyId }

// It counts the rows that it has logged, so that it doesn't miss one whose save ended only after
// its report was given up on.
pub type Logbook { logged_rows: Size }

// The rows that are already there were an earlier run's to log.
pub fn Logbook.new(state: State) -> Logbook { Logbook { logged_rows: state.row_count() } }

// Logs what came of a report. `outcome` is none if it was refused, and `before` and `after` are
// what was saved on either side of it.
pub fn Logbook.record(edit self, report: Report, outcome: Outcome?, before: State, after: State) {
  for event in @events(report, outcome, before, after) { log(event) }
  @logged_rows = after.row_count()
}

type Event = amended(SurveyId, Amendment) | resample_requested(SurveyId, point: Int) | listed(Row)

// Changes go by what's saved, so a repeat doesn't log them again. A resample request goes by what
// the crew was told, so a repeat does.
fn Logbook.events(
  self,
  report: Report,
  outcome: Outcome?,
  before: State,
  after: State,
) -> List<Event> {
  var events = List<Event>()
  if after.amendment_since(before, report) is some(made) { events.push(:amended(report.id, made)) }
  if outcome is some(:resample(point, _)) { events.push(:resample_requested(report.id, point)) }

  rows = after.rows_after(@logged_rows) catch _ { panic("no row is ever removed") }
  for row in rows { events.push(:listed(row)) }
  events
}

fn log(event: Event) {
  match event {
    :amended(id, :corrected(point, version)) =>
      log_survey("point corrected", id, [("point", point), ("version", version)])
    :amended(id, :recounted(from, to)) =>
      log_survey("survey recounted", id, [("old", from), ("new", to)])
    :resample_requested(id, point) => log_survey("resample requested", id, [("point", point)])
    :listed(row) => log_row(row)
  }
}

fn log_row(row: Row) {
  var numbers: List<(LogLine, Int)> = [("number", row.number)]
  if row.body.replaces is some(previous) { numbers.push(("replaces", previous)) }

  summary = row.body.results else return log_survey("course withdrawn", row.id, numbers)
  log_survey("course complete", row.id, numbers, [("results", "{replies.of_summary(summary)}")])
}

fn log_survey(
  message: LogLine,
  id: SurveyId,
  numbers: [(LogLine, Int)],
  texts: [(LogLine, LogLine)] = [],
) {
  var fields: List<(LogLine, LogLine)> = [("course", "{id.course}"), ("date", "{id.date}")]
  fields.extend(texts)
  logging.log(:info, message, fields, numbers)
}
