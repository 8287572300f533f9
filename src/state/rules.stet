// The rules that every change to the saved state has to follow, whichever code makes it.
part of state

pub State is saved_state.Stored {
  // This runs after every change, and nothing is saved if a rule is broken.
  fn rules(before: State, after: State, edit tx: saved_state.Tx) {
    points_are_kept = after.surveys.all_changes(before.surveys, (id, earlier, later) => {
      old_survey = earlier else return true
      later is some(new_survey) and after.keeps_points(before, id, old_survey, new_survey)
    })

    history_is_fixed = after.replaced_points.all_old_rows(before.replaced_points, _ => false)
    kept_points =
      tx.keeps_rule("every version of a point is kept", points_are_kept and history_is_fixed)
    proved require kept_points

    list_is_fixed = after.row_surveys.all_old_rows(before.row_surveys, _ => false)
      and after.row_bodies.all_old_rows(before.row_bodies, _ => false)
      and after.surveys.all_changes(before.surveys, (id, _, _) => {
        number = before.last_row_number(id) else return true
        after.row_body(number, id) == before.row_body(number, id)
      })

    kept_rows = tx.keeps_rule("a row never changes once it's listed", list_is_fixed)
    proved require kept_rows

    // Reading the new rows by number also finds a gap in the numbers, as a row that's none.
    old_size = before.row_surveys.size()
    added = List.filled_by(
      max(after.row_surveys.size() - old_size, 0),
      i => after.row_surveys.get(old_size + 1 + i),
    )
    each_is_listed = after.surveys.all_changes(before.surveys, (id, _, _) => {
      added.count(listed => listed == id) == if after.owes_row(before, id) { 1 } else { 0 }
    })

    none_is_extra = after.row_surveys.size() >= old_size
      and added.all(listed => listed is some(id) and after.owes_row(before, id))
    kept_list =
      tx.keeps_rule("a survey gets one row as its results change", each_is_listed and none_is_extra)
    proved require kept_list

    if not tx.skips_proof {
      proved require if before.list_is_sound() {
        after.list_is_sound() and after.keeps_rows_of(before)
      }

      proved require if before.histories_are_whole() { after.histories_are_whole() }
      proved require after.keeps_versions_of(before)
      proved require after.adds_no_light_sample_to(before)
      proved require after.adds_no_wide_sample_to(before)
      proved require after.drops_no_work_of(before)
    }
  }
}

// Whether each point that had a version is as it was, or else has that version in its history. That
// goes for a dropped point too, and a recount has to leave them all as they were.
fn State.keeps_points(self, before: State, id: SurveyId, earlier: Survey, later: Survey) -> Bool {
  claim result == every number: PointNumber {
    point = earlier.kept_point(number)
    replaced = before.spec_replaced_count(id, number)
    if number <= earlier.points.size + earlier.dropped.size and later.kept_point(number) != point {
      later.points.size == earlier.points.size
        and if replaced > 0 or point is :valid(_) | :lost {
          Size.of(replaced + 1) is some(version)
            and @replaced_points.row((id, number, version)) == point
        }
    }
  }

  for number in 1..=earlier.points.size + earlier.dropped.size {
    point = earlier.kept_point(number)
    if later.kept_point(number) == point { continue }
    if later.points.size != earlier.points.size { return false }
    version = point.version(before.replaced_count(id, number))
    if version > 0 and @replaced_points.get((id, number, version)) != point { return false }
  }

  true
}

// **Light samples.** No point in snow of 300 mm or more becomes valid at under 20 kg/m3. This is a
// rule for changes and not a claim on Survey, since saved data may hold such a sample.
spec fn State.adds_no_light_sample_to(self, before: State) -> Bool {
  every id: SurveyId, number: PointNumber {
    if @point_at(id, number) is some(:valid(kept)) and not kept.measured.are_dense_enough() {
      before.point_at(id, number) == @point_at(id, number)
    }
  }
}

// **Cutter areas.** No point becomes valid with an area over 10,000 mm2. Saved data may hold one
// too.
spec fn State.adds_no_wide_sample_to(self, before: State) -> Bool {
  every id: SurveyId, number: PointNumber {
    if @point_at(id, number) is some(:valid(kept)) and kept.measured.cutter_area > 10_000 {
      before.point_at(id, number) == @point_at(id, number)
    }
  }
}

// **Crews' work.** A point that's valid or waiting for a resample stays in its survey. So only a
// report on that very point can take its sample out of the averages, or let the crew off a
// resample.
spec fn State.drops_no_work_of(self, before: State) -> Bool {
  every id: SurveyId, number: PointNumber {
    if before.surveys.row(id) is some(was)
        and was.points.get(number - 1) is some(:valid(_) | :needs_resample) {
      @surveys.row(id) is some(now) and number <= now.points.size
    }
  }
}
