// The saved surveys, what each report does to them, and the rules that every change has to follow.
import server/saved_state
import server/store
import ./protocol { Report }
import ./reading
import ./rejection { Rejection }
import ./survey { PointCount, PointNumber, Progress, Summary, Survey, SurveyId }

const page_size = 100

pub type State {
  surveys: store.Table<SurveyId, Survey> = store.Table(),

  // The complete surveys, numbered from 1 in the order that they finished. The office pulls by that
  // number, so it can't miss a survey that's reported late with an earlier date.
  finished: store.Table<Size, SurveyId> = store.Table(),
}

pub State is store.Tables

pub const database = saved_state.Database<State>.new()

pub State is saved_state.Stored {
  // This runs after every change, and nothing is saved if a rule is broken.
  fn rules(before: State, after: State, edit tx: saved_state.Tx) {
    points_are_kept = after.surveys.all_changes(before.surveys, (_, earlier, later) => {
      old_survey = earlier else return true
      later is some(new_survey) and new_survey.keeps_settled_points_of(old_survey)
    })

    tx.guard_rule("a valid or lost point is never changed or removed", points_are_kept)

    list_is_fixed = after.finished.all_old_rows(before.finished, _ => false)
    tx.guard_rule("a finished survey keeps its number", list_is_fixed)

    added = after.finished.all().after(before.finished.size()).values()
    each_is_listed = after.surveys.all_changes(before.surveys, (id, _, _) => {
      added.count(listed => listed == id) == if after.finished_since(before, id) { 1 } else { 0 }
    })

    none_is_extra = added.size == after.finished.size() - before.finished.size()
      and added.all(id => after.finished_since(before, id))
    tx.guard_rule("a survey is listed once, as it completes", each_is_listed and none_is_extra)
  }
}

fn State.finished_since(self, before: State, id: SurveyId) -> Bool {
  @is_complete(id) and not before.is_complete(id)
}

// ## Reports

// What the crew is told about a report that was accepted.
pub type Outcome =
  | noted(Progress)
  | sampled(water: reading.Tenths, progress: Progress)
  | resample(point: PointNumber, shortest_core: reading.Millimetres)

// Sending a report twice does no harm, so a crew whose reply was lost can send it again.
pub fn State.apply(edit self, report: Report) -> Outcome {
  was_complete = @is_complete(report.id)
  outcome = @act_on(report)
  if @is_complete(report.id) and not was_complete {
    @finished.insert(@finished.size() + 1, report.id)
  }

  outcome
}

fn State.act_on(edit self, report: Report) -> Outcome {
  match report.action {
    :open(count) => :noted(@open(report.id, count))
    :sample(number, sampled) => {
      edit found = @surveys.get_to_edit(report.id) else fail Rejection.missing
      match found.sample(number, sampled) {
        :valid => :sampled(sampled.water(), found.progress())
        :resample => :resample(number, sampled.shortest_valid_core())
      }
    }
    :mark_lost(number) => {
      edit found = @surveys.get_to_edit(report.id) else fail Rejection.missing
      found.mark_lost(number)
      :noted(found.progress())
    }
  }
}

// Starts a survey, or joins one that another crew has started.
fn State.open(edit self, id: SurveyId, count: PointCount) -> Progress {
  if not @surveys.has(id) { @surveys.insert(id, Survey(count)) }
  found = @surveys.get(id) else panic("the survey was just inserted")
  if found.points.size != count { fail Rejection.conflict }
  found.progress()
}

// ## Queries

fn State.is_complete(self, id: SurveyId) -> Bool {
  @surveys.get(id) is some(found) and found.is_complete()
}

pub fn State.progress(self, id: SurveyId) -> Progress {
  found = @surveys.get(id) else fail Rejection.missing
  found.progress()
}

pub data Finished { number: Size, id: SurveyId, summary: Summary }

pub fn State.finished_count(self) -> Size { @finished.size() }

// Returns the next page of finished surveys, which is empty once the caller has them all.
pub fn State.finished_after(self, cursor: Size) -> List<Finished> {
  // An office that's ahead of this server would skip surveys without knowing it.
  if cursor > @finished.size() { fail Rejection.cursor }

  @finished.all().after(cursor).limit(page_size).to_list().map(((number, id)) => {
    :complete(summary) = @progress(id) else panic("only complete surveys are listed")
    Finished { number, id, summary }
  })
}
