// What each report does to the saved state, and what its crew is told.
part of state

// What the crew is told about a report that was accepted.
pub type Outcome =
  | noted(Progress)
  | sampled(water: reading.Tenths, progress: Progress)
  | resample(point: PointNumber, shortest_core: reading.Millimetres)

// Sending a report twice does no harm, so a crew whose reply was lost can send it again. It's
// inline, like `history`, so that proofs.stet can show that it doesn't panic.
pub inline fn State.apply(edit self, report: Report) -> Outcome {
  spec earlier = (old @surveys).row(report.id)

  claim succeeds == (old self).accepts(report)
  claim if succeeds {
    @surveys.row(report.id) is some(later)
      and is_recorded(report.action, earlier, later)
      and is_answered(report.action, later, result)
  }

  // A report never reaches another course, or the same course on another date.
  claim every other: SurveyId {
    if other.course != report.id.course or other.date != report.id.date {
      @surveys.row(other) == (old @surveys).row(other)
    }
  }

  // Only a correction or a recount changes results that the office may have filed.
  claim if (old self).is_complete(report.id) and report.action is not :correct(..) | :recount(..) {
    @surveys.row(report.id) == earlier
  }

  // A refused report changes nothing.
  claim if fails { @surveys.row(report.id) == earlier }

  // A report that leaves its survey as it was writes nothing, so it needs no room on the disk.
  claim if @surveys.row(report.id) == earlier { identical(self, old self) }

  claim if (old self).list_is_sound() { @tells_office(old self, report.id) }
  claim if (old self).list_is_sound() { @list_is_sound() and @keeps_rows_of(old self) } by {
    list_stays_sound(old self, self, report.id)
  }

  claim @archives_changes(old self)
  claim @keeps_versions_of(old self) by { versions_are_kept(old self, self) }
  claim if (old self).histories_are_whole() { @histories_are_whole() } by {
    histories_stay_whole(old self, self)
  }

  // No crew undoes another's work unseen.
  claim every number: PointNumber {
    if (old self).point_at(report.id, number) is some(point)
        and point.is_settled()
        and @point_at(report.id, number) != point {
      report.action is :correct(_, version, _)
        and version is some(named)
        and named == (old self).spec_version(report.id, number)
    }
  }

  // **Recounts.** The number of points changes only by a recount that names it, which changes no
  // point that the survey has both before and after.
  claim if earlier is some(was)
      and @surveys.row(report.id) is some(now)
      and now.points.size != was.points.size {
    report.action is :recount(from, _)
      and from == was.points.size
      and every index in 0..min(was.points.size, now.points.size) {
        now.points[index] == was.points[index]
      }
  }

  claim @notes_recount(old self, report.id)

  before = @surveys.get(report.id)
  outcome = @act_on(report)
  prove if (old self).list_is_sound() {
    every number: Size {
      if number > @row_surveys.size() {
        @row_surveys.row(number) is none and @row_bodies.row(number) is none
      }
    }
  }

  if before is some(was)
      and @surveys.get(report.id) is some(now)
      and (was.is_complete() or now.is_complete())
      and now != was {
    @add_row(report.id, was.results(), now.results())
  }

  outcome
}

// Answers a report without saving it, or returns none if it has something to save. It's inline for
// proofs.stet too.
pub inline fn State.outcome_if_unchanged(self, report: Report) -> Outcome? {
  claim succeeds == @accepts(report)
  claim if succeeds and result is some(outcome) {
    @surveys.row(report.id) is some(saved)
      and is_recorded(report.action, saved, saved)
      and is_answered(report.action, saved, outcome)
  }

  var draft = copy self

  // allow(lost-edit): it's a dry run.
  outcome = draft.apply(report)
  if draft.surveys.get(report.id) == @surveys.get(report.id) { outcome } else { none }
}

fn State.act_on(edit self, report: Report) -> Outcome {
  claim @surveys.differs_only_at(old @surveys, report.id)
  claim identical(@row_surveys, old @row_surveys) and identical(@row_bodies, old @row_bodies)
  claim @archives_changes(old self)
  claim @notes_recount(old self, report.id)

  match report.action {
    :open(count) => :noted(@open(report.id, count))
    :sample(number, measured) => {
      var found = @surveys.get(report.id) else fail Rejection.missing
      verdict = found.sample(number, measured, @replaced_versions(report.id, number))
      @save_point(report.id, number, found)
      outcome_of(verdict, number, found)
    }
    :mark_lost(number) => {
      var found = @surveys.get(report.id) else fail Rejection.missing
      found.mark_lost(number, @replaced_versions(report.id, number))
      @save_point(report.id, number, found)
      :noted(found.progress())
    }
    :correct(number, version, observation) => {
      var found = @surveys.get(report.id) else fail Rejection.missing
      verdict = found.correct(number, version, observation, @replaced_count(report.id, number))
      @save_point(report.id, number, found)
      outcome_of(verdict, number, found)
    }
    :recount(from, to) => :noted(@recount(report.id, from, to))
  }
}

fn outcome_of(verdict: Verdict, number: PointNumber, later: Survey) -> Outcome {
  match verdict {
    :valid(kept) => :sampled(kept.water(), later.progress())
    :resample(shortest_core) => :resample(number, shortest_core)
    :lost => :noted(later.progress())
  }
}

// Starts a survey, or joins one that another crew has started.
fn State.open(edit self, id: SurveyId, count: PointCount) -> Progress {
  if not @surveys.has(id) { @surveys.insert(id, Survey(count)) }
  found = @surveys.get(id) else panic("the survey was just inserted")
  if found.points.size != count { fail Rejection.conflict }
  found.progress()
}

fn State.recount(edit self, id: SurveyId, from: PointCount, to: PointCount) -> Progress {
  var found = @surveys.get(id) else fail Rejection.missing
  latest = @recounts.count_under(id)
  earlier = @recounts.get((id, from, to))
  if found.points.size == to and (from == to or earlier == latest) { return found.progress() }

  // The survey may be back at `from`, and a late repeat mustn't undo the recounts that took it
  // there.
  if found.points.size != from or earlier is not none { fail Rejection.conflict }

  found.recount(to)
  @surveys.put(id, found)
  @recounts.insert((id, from, to), latest + 1)
  found.progress()
}

// A change to what a crew had reported earlier. `version` is the point's new one.
pub type Amendment =
  | corrected(point: PointNumber, version: Int)
  | recounted(from: PointCount, to: PointCount)

// For a correction, returns the latest that's saved at its point. For a recount, returns that very
// one if it's saved. So handling the report changes the answer just when it amends something.
pub fn State.amendment_for(self, report: Report) -> Amendment? {
  match report.action {
    :correct(point, _, _) => {
      replaced = @replaced_count(report.id, point)
      if replaced > 0 { :corrected(point, replaced + 1) } else { none }
    }
    :recount(from, to) if @recounts.has((report.id, from, to)) => :recounted(from, to)
    :recount(..) | :open(_) | :sample(..) | :mark_lost(_) => none
  }
}

// ## The spec of a report

spec fn State.accepts(self, report: Report) -> Bool {
  found = @surveys.row(report.id) else return report.action is :open(_)
  match report.action {
    :open(count) => found.points.size == count
    :sample(number, measured) =>
      found.allows_sample(number, measured, @replaced_versions(report.id, number))
    :mark_lost(number) => found.allows_lost(number, @replaced_versions(report.id, number))
    :correct(number, version, observation) =>
      found.allows_correction(number, version, observation, @spec_replaced_count(report.id, number))
    :recount(from, to) => match @recounts.row((report.id, from, to)) {
      some(number) =>
        found.points.size == to and (from == to or number == @recounts.count_in(:under(report.id)))
      none => found.points.size == from and found.allows_recount(to)
    }
  }
}

// `earlier` is the survey that the report names, or none if it hasn't been opened.
spec fn is_recorded(action: Action, earlier: Survey?, later: Survey) -> Bool {
  found = earlier
    else return action is :open(count)
      and later.points.size == count
      and later.points.all(point => point is :unsampled)
      and later.dropped.is_empty()

  match action {
    :open(_) => later == found
    :sample(number, measured) => later.records(found, number, :sample(measured))
    :mark_lost(number) => later.is_changed_only_at(found, number, :lost)
    :correct(number, _, observation) => later.records(found, number, observation)
    :recount(_, to) if to == found.points.size => later == found
    :recount(_, to) => later.is_recount_of(found, to)
  }
}

// A short core gets a request to resample that point. Any other report gets the survey's progress
// as the report left it, and a valid sample gets its own water equivalent too.
spec fn is_answered(action: Action, later: Survey, outcome: Outcome) -> Bool {
  (number, measured) = match action {
    :sample(point, sent) | :correct(point, _, :sample(sent)) => (point, sent)
    else => return outcome is :noted(progress) and progress == later.progress()
  }

  if 100 * measured.core < 90 * measured.depth {
    outcome is :resample(point, shortest_core)
      and point == number
      and 100 * (shortest_core - 1) < 90 * measured.depth <= 100 * shortest_core
  } else {
    outcome is :sampled(water, progress)
      and reading.rounds_half_up(
        (measured.weight - measured.tare) * 10_000,
        measured.cutter_area,
        water,
      )
      and progress == later.progress()
  }
}

// A change to a survey's number of points is kept as its next recount. Nothing else is, and none is
// forgotten.
spec fn State.notes_recount(self, before: State, id: SurveyId) -> Bool {
  was = before.surveys.row(id) else return identical(@recounts, before.recounts)
  now = @surveys.row(id) else return false
  if now.points.size == was.points.size { return identical(@recounts, before.recounts) }

  key = (id, was.points.size, now.points.size)
  @recounts.differs_only_at(before.recounts, key)
    and before.recounts.row(key) is none
    and @recounts.row(key) is some(number)
    and number == before.recounts.count_in(:under(id)) + 1
    and number == @recounts.count_in(:under(id))
}
