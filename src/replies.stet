// The words of each reply. A reply's first word says what kind it is, and the rest is NAME=VALUE.
import ./rejection { Rejection }
import ./state { Outcome }
import ./survey { Progress }

pub fn of_outcome(outcome: Outcome) -> Text {
  match outcome {
    :noted(progress) => of_progress(progress)
  }
}

fn of_progress(progress: Progress) -> Text {
  match progress {
    :open(unsampled) => "OK unsampled={point_list(unsampled)}"
  }
}

pub fn of_rejection(reason: Rejection) -> Text { "ERR {reason.name} {reason.advice}" }

fn point_list(numbers: [Int]) -> Text {
  if numbers.is_empty() { "-" } else { numbers.map(number => "{number}").join(",") }
}
