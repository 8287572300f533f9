// Each point's versions, which POINTS and HISTORY read. The current one is in the survey, and those
// that it replaced are in `replaced_points`.
part of state

// What a point held at one of its versions.
pub data PointVersion { number: PointNumber, version: Size, point: Point }

// ## Reading versions

// Returns each point's current version, in order.
pub fn State.points(self, id: SurveyId) -> List<PointVersion> {
  claim succeeds == (@surveys.row(id) is not none)
  claim if succeeds {
    @surveys.row(id) is some(saved)
      and result.size == saved.points.size
      and every index, row in result {
        row.number == index + 1
          and row.point == saved.points[index]
          and row.version == @spec_version(id, row.number)
      }
  }

  found = @surveys.get(id) else fail Rejection.missing
  List.filled_by(found.points.size, index => {
    point = found.points[index]
    PointVersion {
      number: index + 1,
      version: point.version(@replaced_count(id, index + 1)),
      point,
    }
  })
}

// Returns a point's versions, from 1. A dropped point keeps any that it had.
pub inline fn State.history(self, id: SurveyId, number: PointNumber) -> List<PointVersion> {
  claim succeeds
    == (@surveys.row(id) is some(saved)
      and (number <= saved.points.size or @spec_version(id, number) > 0))
  claim if succeeds {
    result.size == @spec_version(id, number) and every index, row in result {
      row.number == number
        and row.version == index + 1
        and @held(id, number, row.version) == row.point
    }
  }

  found = @surveys.get(id) else fail Rejection.missing
  current = found.kept_point(number)
  var points = @replaced_versions(id, number)
  if current.version(points.size) > 0 { points.push(current) }
  if points.is_empty() and number > found.points.size { fail Rejection.point }
  List.filled_by(points.size, index => PointVersion {
    number,
    version: index + 1,
    point: points[index],
  })
}

fn State.replaced_count(self, id: SurveyId, number: PointNumber) -> Size {
  claim result == @spec_replaced_count(id, number) and result <= 1 << 50

  @replaced_points.count_under((id, number))
}

spec fn State.spec_replaced_count(self, id: SurveyId, number: PointNumber) -> Int {
  @replaced_points.count_in(:under((id, number)))
}

fn State.replaced_versions(self, id: SurveyId, number: PointNumber) -> List<Point> {
  claim result.size == @spec_replaced_count(id, number)
  claim every index, point in result { @replaced_points.row((id, number, index + 1)) == point }

  List.filled_by(@replaced_count(id, number), index => {
    prove if @histories_are_whole() { @replaced_points.row((id, number, index + 1)) is not none }
    @replaced_points.get((id, number, index + 1)) else panic("a point's history has no gaps")
  })
}

spec fn State.spec_version(self, id: SurveyId, number: PointNumber) -> Int {
  point = @point_at(id, number) else return 0
  replaced = @spec_replaced_count(id, number)
  if replaced > 0 or point is :valid(_) | :lost { replaced + 1 } else { 0 }
}

// This has dropped points too, so the rules on versions cover them.
spec fn State.point_at(self, id: SurveyId, number: PointNumber) -> Point? {
  saved = try @surveys.row(id)
  saved.kept_point(number)
}

// What a point holds at this version, if it has one.
spec fn State.held(self, id: SurveyId, number: PointNumber, version: Size) -> Point? {
  if version < 1 or version > @spec_version(id, number) { return none }
  if version == @spec_version(id, number) { return @point_at(id, number) }
  @replaced_points.row((id, number, version))
}

// ## Adding a version

// Saves a survey in which only this point may have changed, and keeps the version that it replaces.
fn State.save_point(edit self, id: SurveyId, number: PointNumber, later: Survey) {
  proved require @surveys.row(id) is some(saved)
    and later.points.get(number - 1) is some(point)
    and point is not :unsampled
    and later.is_changed_only_at(saved, number, point)
  claim succeeds and @archives_changes(old self)

  earlier = @surveys.get(id) else panic("the survey was just read")
  if earlier == later { return }  // The store saves any row that's put, even if it's as it was.

  replaced = earlier.point(number)
  version = replaced.version(@replaced_count(id, number))
  if version > 0 { @replaced_points.insert((id, number, version), replaced) }
  @surveys.put(id, later)
}

// A point that changes puts its version, if it has one, at the end of its history. No other history
// changes, and no point is removed or goes back to unsampled.
spec fn State.archives_changes(self, before: State) -> Bool {
  every id: SurveyId, number: PointNumber {
    was = before.point_at(id, number)
    latest = before.spec_version(id, number)
    is_changed = was is not none and @point_at(id, number) != was
    is_replaced = is_changed and latest > 0
    (if is_changed {
      @point_at(id, number) is some(:needs_resample | :valid(_) | :lost)
    })
      and @spec_replaced_count(id, number)
        == before.spec_replaced_count(id, number) + (if is_replaced { 1 } else { 0 })
      and every version: Size {
        @replaced_points.row((id, number, version))
          == if is_replaced and version == latest {
            was
          } else {
            before.replaced_points.row((id, number, version))
          }
      }
  }
}

// ## What every change keeps true

// **Histories.** A point's replaced versions are numbered from 1, with no gaps.
spec fn State.histories_are_whole(self) -> Bool {
  every id: SurveyId, number: PointNumber, version: Size {
    (@replaced_points.row((id, number, version)) is not none)
        == (1 <= version <= @spec_replaced_count(id, number))
      and if @spec_replaced_count(id, number) > 0 {
        @point_at(id, number) is some(:needs_resample | :valid(_) | :lost)
      }
  }
}

// Each version that a point had is still there, under the same number.
spec fn State.keeps_versions_of(self, before: State) -> Bool {
  every id: SurveyId, number: PointNumber, version: Size {
    if before.held(id, number, version) is some(point) { @held(id, number, version) == point }
  }
}
