// The words of each reply. A reply's first word says what kind it is, and the rest is NAME=VALUE.
import ./reading { Tenths }
import ./rejection { Rejection }
import ./state { Outcome }
import ./survey { Progress }

pub fn of_outcome(outcome: Outcome) -> Text {
  match outcome {
    :noted(progress) => of_progress(progress)
    :sampled(water, progress) => "{of_progress(progress)} point_water_mm={millimetres(water)}"
    :resample(point, shortest_core) => "RESAMPLE point={point} min_core_mm={shortest_core}"
  }
}

fn of_progress(progress: Progress) -> Text {
  match progress {
    :open(unsampled, to_resample) =>
      "OK unsampled={point_list(unsampled)} resample={point_list(to_resample)}"
  }
}

pub fn of_rejection(reason: Rejection) -> Text { "ERR {reason.name} {reason.advice}" }

fn point_list(numbers: [Int]) -> Text {
  if numbers.is_empty() { "-" } else { numbers.map(number => "{number}").join(",") }
}

fn millimetres(tenths: Tenths) -> Text { "{tenths / 10}.{tenths % 10}" }
