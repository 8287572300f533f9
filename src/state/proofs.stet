// Rules that take more than one call to state. Each function is named for what it shows, and its
// claims are proved for every state and report. The server calls none of them.
part of state

// ## The list and the histories start out sound, and stay so

pub proof fn new_state_is_sound() {
  claim State {}.list_is_sound() and State {}.histories_are_whole()
}

// Builds from before corrections were proved to list each complete survey once, with no gaps.
pub proof fn old_data_is_sound(state: State) {
  require state.replaced_points.size() == 0 and state.row_bodies.size() == 0
  require every number: Size {
    (state.row_surveys.row(number) is not none) == (1 <= number <= state.row_surveys.size())
      and if state.row_surveys.row(number) is some(id) { state.is_complete(id) }
  }

  require every id: SurveyId {
    if state.is_complete(id) {
      any number: Size { state.row_surveys.row(number) == id }
    }
  }

  require every first: Size, second: Size {
    if state.row_surveys.row(first) is some(id) and state.row_surveys.row(second) == id {
      first == second
    }
  }

  claim state.list_is_sound() and state.histories_are_whole()
}

proof fn list_stays_sound(before: State, after: State, id: SurveyId) {
  require before.list_is_sound() and after.tells_office(before, id)
  require every other: SurveyId {
    if other != id { after.surveys.row(other) == before.surveys.row(other) }
  }

  claim after.list_is_sound() and after.keeps_rows_of(before)

  if not after.owes_row(before, id) { return }

  spec added = after.row_surveys.size()
  prove after.row_surveys.row(added) == id and before.row_surveys.row(added) is none
  prove after.spec_row_body(added, id).results == after.spec_results(id)

  prove after.keeps_rows_of(before)

  // The new row takes no other survey's place as its last.
  prove every number: Size {
    if after.row_surveys.row(number) is some(other)
        and other != id
        and after.is_last_row(number, other) {
      before.is_last_row(number, other)
    }
  }
}

proof fn versions_are_kept(before: State, after: State) {
  require after.archives_changes(before)
  claim after.keeps_versions_of(before)
}

proof fn histories_stay_whole(before: State, after: State) {
  require after.archives_changes(before)
  claim if before.histories_are_whole() { after.histories_are_whole() }
}

// Each change to a point is its next version, except for a short core before its first.
pub proof fn versions_count_changes(
  before: State,
  after: State,
  id: SurveyId,
  number: PointNumber,
) {
  require before.histories_are_whole() and after.archives_changes(before)

  spec was = before.spec_version(id, number)
  spec now = after.point_at(id, number)
  spec is_uncounted = was == 0 and now is some(:unsampled | :needs_resample)
  claim after.spec_version(id, number)
    == if now == before.point_at(id, number) or is_uncounted { was } else { was + 1 }
}

// ## Repeats

// A crew whose reply was lost sends its report again. It's accepted, it changes nothing, and the
// crew gets the answer that it missed.
pub fn repeat_gets_the_same_answer(edit state: State, report: Report) -> ProofOnly<Bool> {
  claim succeeds and result

  first = state.apply(report) catch _ { return proof_only(true) }
  spec between = state
  prove state.accepts(report)
  second = state.apply(report)
  prove state.surveys.row(report.id) == between.surveys.row(report.id)
  proof_only(second == first and identical(state, between))
}

// **Late repeats.** An accepted report has been taken, it stays taken whatever other reports come,
// and sending it then changes nothing. This function and the next two say those in turn.
pub fn accepted_report_is_taken(edit state: State, report: Report) {
  claim if succeeds { state.has_taken(report) }

  _ = state.apply(report)
  if report.action is :sample(number, _) | :mark_lost(number) {
    // This is the version that holds what was sent.
    version = state.replaced_count(report.id, number) + 1
    prove if state.spec_version(report.id, number) > 0 {
      state.held(report.id, number, version) == state.point_at(report.id, number)
    }
  }
}

pub fn taken_report_stays_taken(edit state: State, report: Report, other: Report) {
  proved require state.has_taken(report)
  claim state.has_taken(report)

  _ = state.apply(other)
}

pub fn taken_report_changes_nothing(edit state: State, report: Report) {
  proved require state.has_taken(report)
  claim identical(state, old state)

  // So on a full disk it's never found to have something to save, which is what gets ERR full.
  claim if succeeds { (old state).outcome_if_unchanged(report) is not none }

  if report.action is :sample(number, _) | :mark_lost(number) {
    replaced = state.replaced_versions(report.id, number)
    prove every version: Size {
      if state.held(report.id, number, version) is some(point) {
        state.point_at(report.id, number) == point or replaced.get(version - 1) == point
      }
    }
  }

  _ = state.apply(report)
}

// Whether the state bears the mark of this report, so that it would know a repeat.
spec fn State.has_taken(self, report: Report) -> Bool {
  match report.action {
    :open(_) => @point_at(report.id, 1) is not none
    :sample(number, measured) if measured.is_short() =>
      @point_at(report.id, number) is some(:needs_resample | :valid(_) | :lost)
    :sample(number, measured) => @has_held(report.id, number, :sample(measured))
    :mark_lost(number) => @has_held(report.id, number, :lost)
    :correct(number, version, observation) => {
      named = version else return false
      current = @point_at(report.id, number) else return false
      latest = @spec_version(report.id, number)
      1 <= named <= latest and (named < latest or current.records(observation))
    }
    :recount(from, to) => from == to or @recounts.row((report.id, from, to)) is not none
  }
}

spec fn State.has_held(self, id: SurveyId, number: PointNumber, sent: Observation) -> Bool {
  any version: Size {
    @held(id, number, version) is some(point) and point.records(sent)
  }
}

// ## What the crews and the office can rely on

// A course that owes a resample can only be finished by a report on that very point.
pub fn owed_resample_keeps_survey_open(edit state: State, report: Report, owed: PointNumber) {
  proved require state.surveys.row(report.id) is some(saved)
    and saved.points.get(owed - 1) is some(:needs_resample)
  claim if state.is_complete(report.id) {
    report.action is :sample(number, _) | :mark_lost(number) | :correct(number, _, _)
      and number == owed
  }

  _ = state.apply(report)
}

// The office pulls as README.md says, from 0 until a page is empty.
pub fn pulling_gets_every_row_once(state: State) -> List<Row> {
  proved require state.list_is_sound()
  claim terminates

  // It misses no complete survey.
  claim succeeds and every id: SurveyId {
    if state.is_complete(id) {
      any row in result { row.id == id }
    }
  }

  // It gets every row once, in order.
  claim succeeds and result.size == state.row_surveys.size() and every index, row in result {
    row.number == index + 1
      and state.row_surveys.row(index + 1) == row.id
      and row.body == state.spec_row_body(row.number, row.id)
  }

  var pulled = List<Row>()
  loop {
    decreases state.row_surveys.size() - pulled.size
    invariant every index, row in pulled {
      row.number == index + 1
        and state.row_surveys.row(index + 1) == row.id
        and row.body == state.spec_row_body(row.number, row.id)
    }

    page = state.rows_after(pulled.last()?.number else 0)
    if page.is_empty() { return pulled }
    pulled.append(page)
  }
}

// STATUS, POINTS and a survey's last row all go by one number of points.
pub fn views_agree_on_point_count(state: State, id: SurveyId, last_row: Size) -> ProofOnly<Bool> {
  proved require state.list_is_sound()
  proved require state.row_surveys.row(last_row) == id and state.is_last_row(last_row, id)
  claim if succeeds { result }

  points = state.points(id)
  filed = state.row_at(last_row).body.results
  status = state.progress(id)
  proof_only(
    match status {
      :complete(summary) => filed == summary and summary.valid + summary.lost == points.size
      :open(unsampled, to_resample) => filed is none
        and (every number in unsampled + to_resample { 1 <= number <= points.size })
        and every row in points {
          row.point.is_settled() or unsampled.has(row.number) or to_resample.has(row.number)
        }
    }
  )
}

// ## No request panics

// A claim on `apply` says nothing about a call that panics, so this rules those out. The
// exceptions are the store's own checks on an index and on a key's prefix.
pub fn report_never_panics(edit state: State, report: Report) {
  proved require state.list_is_sound() and state.histories_are_whole()

  // The next number is a Size. Memory ends first.
  proved require state.row_surveys.size() < 1 << 56
  claim never panics except [
    store.panic_row_is_left_out,
    store.panic_key_has_wrong_type,
    store.panic_index_is_not_built,
    store.panic_too_many_rows,
    store.RawIndexes.check_has_all_entries,
    store.Range.bounds,
  ]

  _ = state.apply(report)
}

// No cursor makes a pull panic.
pub fn pull_never_panics(state: State, cursor: Size) {
  proved require state.list_is_sound()
  claim never panics

  _ = state.rows_after(cursor)
}

// Nor does reading any point's history.
pub fn history_never_panics(state: State, id: SurveyId, number: PointNumber) {
  proved require state.histories_are_whole()
  claim never panics except [store.Range.bounds]

  _ = state.history(id, number)
}
