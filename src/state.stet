// The tables that the server saves, and a survey's progress in them. The parts in state/ have the
// rest, each with its own spec.
//
// A name that begins with `spec_` says for the claims what some code works out. The two are written
// apart on purpose, so that one slip can't change both.
part state/reports, state/versions, state/office, state/rules, state/proofs

import server/saved_state
import server/store
import ./protocol { Action, Report }
import ./reading
import ./rejection { Rejection }
import ./survey {
  Observation, Point, PointCount, PointNumber, Progress, Summary, Survey, SurveyId, Verdict,
}

pub type State {
  surveys: store.Table<SurveyId, Survey> = store.Table(),

  // Every version of a point but its current one, by survey, point and version. They're kept apart
  // from the survey, which is written whole, so that a long history doesn't slow its reports.
  replaced_points: store.Table<(SurveyId, PointNumber, Size), Point> = store.Table(),

  // Each recount that has changed a number, by survey, old number and new number. A survey's are
  // numbered from 1. They're all kept, since any of them may be sent again, however late.
  recounts: store.Table<(SurveyId, PointCount, PointCount), Size> = store.Table(),

  // Which survey each of the office's rows is for, numbered from 1 in the order that they were
  // added. The office pulls by that number, so it can't miss a survey that's reported late with an
  // earlier date.
  row_surveys: store.Table<Size, SurveyId, store.InMemory, RowIndexes> = store.Table(),

  // What each row says, once its survey has more than one. Until then the survey is just as it was
  // listed, so its row is read from it. That's how data from before corrections keeps its rows.
  row_bodies: store.Table<Size, RowBody> = store.Table(),
}

// These two tables are saved under their first names.
pub State is store.Tables {
  row_surveys as "finished"
  row_bodies as "entries"
}

pub const database = saved_state.Database<State>.new()

fn State.is_complete(self, id: SurveyId) -> Bool {
  claim result == (@surveys.row(id) is some(saved) and saved.is_complete())

  @surveys.get(id) is some(found) and found.is_complete()
}

pub fn State.progress(self, id: SurveyId) -> Progress {
  claim succeeds == (@surveys.row(id) is not none)
  claim if succeeds {
    @surveys.row(id) is some(saved) and result == saved.progress()
  }

  found = @surveys.get(id) else fail Rejection.missing
  found.progress()
}
