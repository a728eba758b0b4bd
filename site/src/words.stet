// Wording that several views share.
import ./tally { Flow, Tally }

pub fn reading_name(night: Tally, index: Size) -> Text {
  closure = night.closures.get(index - 1) else return "Starting flow"
  "After valve {closure.valve}"
}

pub fn change(drop: Flow) -> Text {
  if drop > 0 { "Down {drop}" } else if drop < 0 { "Rose {drop.abs()}" } else { "No change" }
}
