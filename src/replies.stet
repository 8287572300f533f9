// The words of each reply. A reply's first word says what kind it is, and the rest is NAME=VALUE.
import ./reading { Density, Measurements, Tenths }
import ./rejection { Rejection }
import ./state { Outcome, PointVersion, Row }
import ./survey { Point, Progress, Summary }

pub fn of_outcome(outcome: Outcome) -> Text {
  match outcome {
    :noted(progress) => of_progress(progress)
    :sampled(water, progress) => "{of_progress(progress)} point_water_mm={millimetres(water)}"
    :resample(point, shortest_core) => "RESAMPLE point={point} min_core_mm={shortest_core}"
  }
}

pub fn of_progress(progress: Progress) -> Text {
  match progress {
    :open(unsampled, to_resample) =>
      "OK unsampled={point_list(unsampled)} resample={point_list(to_resample)}"
    :complete(summary) => "COMPLETE {of_summary(summary)}"
  }
}

// This reply and the next have more than one line. Their first says how many follow.
pub fn of_points(rows: [PointVersion]) -> Text {
  var reply = "OK count={rows.size}"
  for PointVersion { number, version, point } in rows {
    reply.add("\npoint={number} version={version} {of_point(point)}")
  }

  reply
}

pub fn of_rows(page: [Row]) -> Text {
  var reply = "OK count={page.size}"
  for Row { number, id, body } in page {
    reply.add("\nnumber={number} course={id.course} date={id.date} ")
    reply.add(if body.results is some(summary) { of_summary(summary) } else { "state=withdrawn" })
    if body.replaces is some(previous) { reply.add(" replaces={previous}") }
  }

  reply
}

fn of_point(point: Point) -> Text {
  match point {
    :unsampled => "state=unsampled"
    :needs_resample => "state=resample"
    :lost => "state=lost"
    :valid(kept) => {
      Measurements { depth, core, weight, tare, cutter_area } = kept.measured
      "state=valid depth_mm={depth} core_mm={core} weight_g={weight} tare_g={tare} "
        + "area_mm2={cutter_area} water_mm={millimetres(kept.water())} "
        + "density_kg_m3={density_or_dash(kept.density())}"
    }
  }
}

// A figure that doesn't exist is a dash, so that it can't be taken for zero.
pub fn of_summary(summary: Summary) -> Text {
  counts = "valid={summary.valid} lost={summary.lost}"
  averages = summary.averages else return "depth_mm=- water_mm=- density_kg_m3=- {counts}"
  (depth, water) = (millimetres(averages.depth), millimetres(averages.water))
  "depth_mm={depth} water_mm={water} density_kg_m3={density_or_dash(averages.density)} {counts}"
}

pub fn of_rejection(reason: Rejection) -> Text { "ERR {reason.name} {reason.advice}" }

fn point_list(numbers: [Int]) -> Text {
  if numbers.is_empty() { "-" } else { numbers.map(number => "{number}").join(",") }
}

fn density_or_dash(density: Density?) -> Text {
  if density is some(known) { "{known}" } else { "-" }
}

fn millimetres(tenths: Tenths) -> Text { "{tenths / 10}.{tenths % 10}" }
