// Rules that take more than one call to state. Each function plays a crew or the office, and its
// claims are proved for every state and report. The server calls none of them.
part of state

pub proof fn new_state_lists_each_once() { claim State {}.lists_each_once() }

// A claim on `apply` says nothing about a call that panics, so this rules those out.
pub fn send_once(edit state: State, report: Report) {
  proved require state.lists_each_once()
  proved require state.finished.size() < 1 << 56  // The next number is a Size. Memory ends first.
  claim never panics

  _ = state.apply(report)
}

// A crew whose reply was lost sends its report again. It's accepted, it changes nothing, and the
// crew gets the answer that it missed.
pub fn send_twice(edit state: State, report: Report) -> ProofOnly<Bool> {
  claim succeeds and result

  first = state.apply(report) catch _ { return proof_only(true) }
  spec between = state
  second = state.apply(report)
  proof_only(
    second == first
      and identical(state.finished, between.finished)
      and every id: SurveyId { state.surveys.row(id) == between.surveys.row(id) }
  )
}

// The office pulls as README.md says, from 0 until a page is empty.
pub fn pull_all(state: State) -> List<Finished> {
  proved require state.lists_each_once()
  claim terminates

  // It misses no complete survey.
  claim succeeds and every id: SurveyId {
    if state.is_complete(id) {
      any row in result { row.id == id }
    }
  }

  // It gets every row once, in order.
  claim succeeds and result.size == state.finished.size() and every index, row in result {
    row.number == index + 1
      and state.finished.row(index + 1) == row.id
      and row.entry == state.entry(row.number, row.id)
  }

  var pulled = List<Finished>()
  loop {
    decreases state.finished.size() - pulled.size
    invariant pulled.size <= state.finished.size()
    invariant every index, row in pulled {
      row.number == index + 1
        and state.finished.row(index + 1) == row.id
        and row.entry == state.entry(row.number, row.id)
    }

    page = state.finished_after(pulled.last()?.number else 0)
    if page.is_empty() { return pulled }
    pulled.append(page)
  }
}

// No cursor makes a pull panic.
pub fn pull_once(state: State, cursor: Size) {
  proved require state.lists_each_once()
  claim never panics

  _ = state.finished_after(cursor)
}
