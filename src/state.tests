import time

fn id_of(course: Str) -> SurveyId {
  SurveyId { course, date: time.Date { year: 2027, month: 1, day: 7 } }
}

fn tell(edit state: State, line: Str) {
  :report(report) = protocol.parse(line) else panic("that's a query")
  _ = state.apply(report)
}

test "finished surveys come 100 at a time" {
  var state = State {}
  for course in 1..=101 {
    tell(edit state, "OPEN {course} 2027-01-07 1")
    tell(edit state, "LOST {course} 2027-01-07 1")
  }

  expect state.finished_after(0).map(row => row.number) == List.filled_by(100, i => i + 1)
  expect state.finished_after(100).map(row => row.id) == [id_of("101")]
}
