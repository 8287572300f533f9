import time

fn id_of(course: Str) -> SurveyId {
  SurveyId { course, date: time.Date { year: 2027, month: 1, day: 7 } }
}

fn tell(edit state: State, line: Str) {
  :report(report) = protocol.parse(line) else panic("that's a query")
  _ = state.apply(report)
}

test "the office's rows come 100 at a time" {
  var state = State {}
  for course in 1..=101 {
    tell(edit state, "OPEN {course} 2027-01-07 1")
    tell(edit state, "LOST {course} 2027-01-07 1")
  }

  expect state.rows_after(0).map(row => row.number) == List.filled_by(100, i => i + 1)
  expect state.rows_after(100).map(row => row.id) == [id_of("101")]
}

test "a page may end between a row and the one that replaces it" {
  var state = State {}
  tell(edit state, "OPEN rose 2027-01-07 1")
  tell(edit state, "LOST rose 2027-01-07 1")
  for version in 1..=100 {
    tell(edit state, "CORRECT rose 2027-01-07 1 {version} 0 0 {version} {version} 1117")
  }

  expect state.rows_after(0).size == 100
  expect state.rows_after(100).map(row => (row.number, row.body.replaces)) == [(101, some(100))]
}

test "every short core forces a resample" (measured: reading.Measurements) {
  reading.Measurements { depth, core, weight, tare, cutter_area } = measured
  if 10 * core >= 9 * depth { return }

  var state = State {}
  tell(edit state, "OPEN rose 2027-01-07 1")
  tell(edit state, "SAMPLE rose 2027-01-07 1 {depth} {core} {weight} {tare} {cutter_area}")
  expect state.progress(id_of("rose")) == :open([], [1])
}

const bare_ground = reading.Measurements { depth: 0, core: 0, weight: 9, tare: 9, cutter_area: 1 }

// Returns whether the rules allow an edit to a State in which alta is finished and rose is half
// done, with one correction.
fn is_allowed(make_edit: fn(edit State) fails Rejection) -> Bool {
  var before = State {}
  for line in [
    "OPEN alta 2027-01-07 1",
    "LOST alta 2027-01-07 1",
    "OPEN rose 2027-01-07 2",
    "SAMPLE rose 2027-01-07 1 1500 1420 2780 2250 1117",
    "CORRECT rose 2027-01-07 1 1 LOST",
  ] {
    tell(edit before, line)
  }

  allows(before, make_edit)
}

fn allows(before: State, make_edit: fn(edit State) fails Rejection) -> Bool {
  var after = copy before, tx = saved_state.fake_tx("", Moment.epoch())
  make_edit(edit after)
  saved_state.run_rules(before, after, edit tx)
  tx.broken_rule is none
}

test "the store refuses to undo a settled point" {
  expect not is_allowed(state => state.surveys.put(id_of("rose"), Survey(2)))
  expect not is_allowed(state => state.surveys.remove(id_of("rose")))
}

test "the store refuses to forget or rewrite a point's history" {
  var corrected = Survey(2)
  _ = corrected.sample(1, bare_ground, [])
  expect not is_allowed(state => state.surveys.put(id_of("rose"), corrected))
  expect is_allowed(state => state.save_point(id_of("rose"), 1, corrected))

  expect not is_allowed(state => state.replaced_points.remove((id_of("rose"), 1, 1)))
  expect not is_allowed(state => state.replaced_points.put((id_of("rose"), 1, 1), :needs_resample))
}

test "the store refuses a recount that changes a point" {
  var longer = Survey(3)
  longer.mark_lost(1, [])
  expect is_allowed(state => state.surveys.put(id_of("rose"), longer))

  longer.mark_lost(2, [])
  expect not is_allowed(state => state.surveys.put(id_of("rose"), longer))
}

test "the store refuses a recount that forgets the point that it drops" {
  var before = State {}
  for line in ["OPEN rose 2027-01-07 2", "LOST rose 2027-01-07 2"] { tell(edit before, line) }
  expect allows(before, state => tell(edit state, "RECOUNT rose 2027-01-07 2 1"))
  expect not allows(before, state => state.surveys.put(id_of("rose"), Survey(1)))
}

test "the store refuses to list a survey too soon, twice or not at all" {
  expect is_allowed(state => tell(edit state, "LOST rose 2027-01-07 2"))
  expect not is_allowed(state => state.row_surveys.insert(2, id_of("rose")))
  expect not is_allowed(state => state.row_surveys.insert(2, id_of("alta")))
  expect not is_allowed(state => state.row_surveys.remove(1))
  expect not is_allowed(state => {
    _ = state.act_on(Report { id: id_of("rose"), action: :mark_lost(2) })
  })
}

test "the store refuses to correct a finished survey without a new row, or to change its old one" {
  correction = Report { id: id_of("alta"), action: :correct(1, 1, :sample(bare_ground)) }
  expect is_allowed(state => { _ = state.apply(correction) })
  expect not is_allowed(state => { _ = state.act_on(correction) })
  expect not is_allowed(state => {
    _ = state.act_on(correction)
    state.row_surveys.insert(2, id_of("alta"))
  })
}

test "the store refuses to skip a number, where the office would stop pulling" {
  for number in [2, 3] {
    is_saved = is_allowed(state => {
      _ = state.act_on(Report { id: id_of("rose"), action: :mark_lost(2) })
      state.row_surveys.insert(number, id_of("rose"))
    })

    expect is_saved == (number == 2)
  }
}
