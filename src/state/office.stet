// The office's list, which FINISHED reads. A survey gets a row when it first finishes, and another
// for each later change that leaves it complete or reopens it. No row changes once it's listed.
part of state

const page_size = 100

pub data Row { number: Size, id: SurveyId, body: RowBody }

// A row with no results withdraws its survey. `replaces` is that survey's previous row.
pub data RowBody { results: Summary?, replaces: Size? }

data RowIndexes { survey: store.Index<SurveyId> }

RowIndexes is store.Indexes<Size, SurveyId> {
  fn add_keys(edit self, _number: Size, id: SurveyId) { @survey.add(id) }
}

// ## Reading rows

pub fn State.row_count(self) -> Size { @row_surveys.size() }

// Returns the next page of the office's rows, which is empty once the caller has them all.
pub fn State.rows_after(self, cursor: Size) -> List<Row> {
  claim succeeds == (cursor <= @row_surveys.size())
  claim if succeeds { result.size == min(@row_surveys.size() - cursor, 100) }

  // The page goes on from the cursor, and each row on it says what the list does.
  claim if succeeds {
    every index, row in result {
      row.number == cursor + 1 + index
        and @row_surveys.row(row.number) == row.id
        and row.body == @spec_row_body(row.number, row.id)
    }
  }

  // An office that's ahead of this server would skip rows without knowing it.
  if cursor > @row_surveys.size() { fail Rejection.cursor }

  List.filled_by(min(@row_surveys.size() - cursor, page_size), i => @row_at(cursor + 1 + i))
}

fn State.row_at(self, number: Size) -> Row {
  id = @row_surveys.get(number) else panic("the office's list has no gaps")
  Row { number, id, body: @row_body(number, id) }
}

// What the row with this number says, given the survey that it's for.
fn State.row_body(self, number: Size, id: SurveyId) -> RowBody {
  claim result == @spec_row_body(number, id)

  @row_bodies.get(number) else RowBody { results: @surveys.get(id)?.results(), replaces: none }
}

spec fn State.spec_row_body(self, number: Size, id: SurveyId) -> RowBody {
  @row_bodies.row(number) else RowBody { results: @spec_results(id), replaces: none }
}

spec fn State.spec_results(self, id: SurveyId) -> Summary? {
  saved = try @surveys.row(id)
  if not (saved.results() returns _) { return none }
  saved.results()
}

// Returns none if the survey has never finished.
fn State.last_row_number(self, id: SurveyId) -> Size? {
  claim if result is some(number) { @row_surveys.row(number) == id }
  claim every other: Size {
    if @row_surveys.row(other) == id { result is some(number) and other <= number }
  }

  @row_surveys.all_with_key(it => it.survey, id).reversed().limit(1).keys().first()
}

spec fn State.is_last_row(self, number: Size, id: SurveyId) -> Bool {
  every other: Size {
    if @row_surveys.row(other) == id { other <= number }
  }
}

// ## Adding a row

// The office hears of any change that leaves a survey complete, or reopens it.
fn State.owes_row(self, before: State, id: SurveyId) -> Bool {
  (@is_complete(id) or before.is_complete(id)) and @surveys.get(id) != before.surveys.get(id)
}

fn State.add_row(edit self, id: SurveyId, old_results: Summary?, results: Summary?) {
  claim if (old @row_bodies).row(@row_surveys.size()) is none {
    @adds_row(old self, id, old_results, results)
  }

  claim identical(@surveys, old @surveys) and identical(@replaced_points, old @replaced_points)
  claim identical(@recounts, old @recounts)

  number = @row_surveys.size() + 1
  if @last_row_number(id) is some(previous) {
    // The survey's first row can no longer be read from it.
    if not @row_bodies.has(previous) {
      @row_bodies.insert(previous, RowBody { results: old_results, replaces: none })
    }

    @row_bodies.insert(number, RowBody { results, replaces: previous })
  }

  @row_surveys.insert(number, id)
}

// The new row has the next number. If the survey was already listed, it has `results` and names the
// row that was its last, which goes on saying what it did.
spec fn State.adds_row(
  self,
  before: State,
  id: SurveyId,
  old_results: Summary?,
  results: Summary?,
) -> Bool {
  added = before.row_surveys.size() + 1
  previous = @row_bodies.row(@row_surveys.size())?.replaces
  names_last_row = match previous {
    some(number) => before.row_surveys.row(number) == id and before.is_last_row(number, id)
    none => every number: Size { before.row_surveys.row(number) != id }
  }

  @row_surveys.size() == added and names_last_row and every number: Size {
    was = before.row_bodies.row(number)
    @row_surveys.row(number)
        == (if number == added { some(id) } else { before.row_surveys.row(number) })
      and @row_bodies.row(number)
        == if previous is not none and number == added {
          some(RowBody { results, replaces: previous })
        } else if previous == number and was is none {
          some(RowBody { results: old_results, replaces: none })
        } else {
          was
        }
  }
}

// A change that the office has to hear of adds a row, and no other touches the list.
spec fn State.tells_office(self, before: State, id: SurveyId) -> Bool {
  if @owes_row(before, id) {
    @adds_row(before, id, before.spec_results(id), @spec_results(id))
  } else {
    identical(@row_surveys, before.row_surveys) and identical(@row_bodies, before.row_bodies)
  }
}

// ## What every change keeps true

// **The office's list.** A new server starts out this way, and so does data from before
// corrections. The rules above say that every change keeps it so.
spec fn State.list_is_sound(self) -> Bool {
  has_no_gaps = every number: Size {
    (@row_surveys.row(number) is not none) == (1 <= number <= @row_surveys.size())
      and if @row_bodies.row(number) is not none { @row_surveys.row(number) is not none }
  }

  lists_every_complete_survey = every id: SurveyId {
    if @is_complete(id) {
      any number: Size { @row_surveys.row(number) == id }
    }
  }

  // A row that's read from its survey is that survey's only one, and doesn't withdraw it.
  saves_the_other_rows = every number: Size {
    if @row_surveys.row(number) is some(id) and @row_bodies.row(number) is none {
      @is_complete(id) and every other: Size {
        if @row_surveys.row(other) == id { other == number }
      }
    }
  }

  last_rows_are_current = every number: Size {
    if @row_surveys.row(number) is some(id) and @is_last_row(number, id) {
      @spec_row_body(number, id).results == @spec_results(id)
    }
  }

  has_no_gaps and lists_every_complete_survey and saves_the_other_rows and last_rows_are_current
}

// **Rows.** Each one that was listed is for the same survey, and says what it did.
spec fn State.keeps_rows_of(self, before: State) -> Bool {
  every number: Size {
    if before.row_surveys.row(number) is some(id) {
      @row_surveys.row(number) == id
        and @spec_row_body(number, id) == before.spec_row_body(number, id)
    }
  }
}
