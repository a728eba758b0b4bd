// Wording that several views share.
import ./scores { Score }
import ./tally { Flow, Tally }

pub fn reading_name(night: Tally, index: Size) -> Text {
  closure = night.closures.get(index - 1) else return "Starting flow"
  "After valve {closure.valve}"
}

pub fn return_name(index: Size) -> Str {
  if index == 0 { "Closing flow" } else { "Return flow" }
}

pub fn change(drop: Flow) -> Text {
  if drop > 0 { "Down {drop}" } else if drop < 0 { "Rose {drop.abs()}" } else { "No change" }
}

pub fn figure(number: Int) -> Text { number.with_commas().replace("-", "−") }

pub fn flow_figure(flow: Flow) -> Text { "{flow}".replace("-", "−") }

// Several stretches go by the one that's nearest the meter, which is listed last.
pub fn place(score: Score) -> Text {
  claim if score.stretches is [only] { result == only.street }

  if score.is_the_rest() { return "{score.stretches.size} stretches not cut off" }
  match score.stretches.reversed() {
    [] => "Already cut off"
    [only] => only.street
    [nearest, other] => "{nearest.street} and {other.street}"
    [nearest, ..] => "{nearest.street} and {score.stretches.size - 1} beyond it"
  }
}
