import time
import ./district { Valve }
import ./tally { Reading, Tally }

pub fn two_am() -> Moment {
  time.parse("2027-01-08T02:00:00Z") else panic("that's a time")
}

// Returns a test in which these valves have been shut, each with the reading that followed it.
pub fn stepped(start: Reading, steps: [(Valve, Reading)]) -> Tally {
  var night = Tally()
  expect night.record(start)
  for (valve, reading) in steps {
    expect night.shut(valve, two_am())
    expect night.record(reading)
  }

  night
}

// Generated steps may name a valve twice, so this skips one that's already shut.
pub fn stepped_without_repeats(start: Reading, steps: [(Valve, Reading)]) -> Tally {
  var night = stepped(start, [])
  for (valve, reading) in steps {
    if night.shut(valve, two_am()) { expect night.record(reading) }
  }

  night
}

// Takes these steps and return flows, reopens any valves that are left, and finishes.
pub fn finished(start: Reading, steps: [(Valve, Reading)], returns: [Reading?]) -> Tally {
  var night = walked_back(stepped_without_repeats(start, steps), returns)
  for valve in night.shut_valves() { expect night.reopen(valve, two_am()) }
  expect night.finish(two_am())
  night
}

// High Street has the largest drop, but Quarry Close loses far more for its length.
pub fn whole_night() -> Tally {
  stepped(4.20, [
    (1, 4.10), (2, 3.30), (3, 3.15), (4, 2.95), (5, 2.85), (6, 2.60), (7, 2.37), (8, 0.05),
  ])
}

// Quarry Close loses 1,409 L/h, and Larkfield 175.
pub fn short_night() -> Tally { stepped(2.69, [(1, 2.45), (2, 1.00)]) }

// Reopens a valve for each flow, from the last that was shut. A flow of none is skipped.
pub fn walked_back(take night: Tally, flows: [Reading?]) -> Tally {
  for flow in flows {
    valve = night.shut_valves().last() else break
    expect night.reopen(valve, two_am())
    if flow is some(taken) { expect night.record_return(night.shut_valves().size, taken) }
  }

  night
}

// Its banner has a long name, large figures and every warning.
pub fn troubled_night() -> Tally {
  night = stepped(999.99, [
    (7, 900.00), (2, 800.00), (1, 700.00), (4, 600.00), (3, 590.00), (5, 999.99), (8, 0.00),
  ])
  walked_back(night, [500.00, 500.00, 500.00, 500.00, 500.00, 500.00, 500.00])
}

// Valve 1 is shut ten minutes before this midnight, and the rest happens on the day that follows.
pub fn night_across(midnight: Moment) -> Tally {
  var night = stepped(2.69, [])
  expect night.shut(1, midnight - 10m) and night.record(2.45)
  expect night.shut(2, midnight + 5m) and night.record(999.99)
  expect night.reopen(2, midnight + 20m) and night.reopen(1, midnight + 23h + 55m)
  expect night.finish(midnight + 23h + 55m)
  night
}
