// Where she is in the night's work, and which valve comes next.
import ./district { Valve }
import ./tally { Tally }

pub type Stage =
  | unstarted
  | shutting
  | waiting(Valve)
  // This valve was shut before the one before it had its reading.
  | too_soon(Valve)
  | reopening
  | finished

pub fn stage_of(night: Tally, chose_to_reopen: Bool) -> Stage {
  // A valve is reopened with no question in this stage, so she has to have begun it herself.
  claim if result == :reopening {
    chose_to_reopen or any closure in night.closures { closure.reopened_at is not none }
  }

  claim if result == :finished { tally.shut_count(night) == 0 }

  // Whatever was saved, she's asked for a reading only if the test will take it.
  claim if result is :unstarted | :waiting(_) { night.is_stepping() and night.needs_reading() }

  if night.is_finished() { return :finished }
  if not night.is_started() { return :unstarted }
  if chose_to_reopen or not night.is_stepping() { return :reopening }
  latest = night.closures.last() else return :shutting
  if night.closures.size > night.readings.size { return :too_soon(latest.valve) }
  if night.needs_reading() { :waiting(latest.valve) } else { :shutting }
}

// Valves are shut from the far end, and reopened in the opposite order to how they were shut.
pub fn next_valve(night: Tally, stage: Stage) -> Valve? {
  shut = night.shut_valves()
  match stage {
    :shutting =>
      district.valves.first_where(valve => district.stretch_behind(valve).has_water(shut))
    :reopening => shut.last()
    else => none
  }
}

pub type Position = open | shut | reopened

pub fn position_of(night: Tally, valve: Valve) -> Position {
  claim (result == :shut) == night.shut_valves().has(valve)

  step = night.step_of(valve) else return :open
  if night.closures[step].is_shut() { :shut } else { :reopened }
}
