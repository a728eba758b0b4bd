// The record of one step test. It holds only what the technician entered, and scores.stet works
// out the rest.
import json { Json }
import ./district { Valve }

// Cubic metres an hour, as exact as the meter shows them.
pub type Flow = Decimal(2)

// The inlet meter has five digits.
pub type Reading = Flow where 0 <= it <= 999.99

// What one home is expected to use at night, in litres an hour.
pub type HomeUse = Decimal(1)
pub type Allowance = HomeUse where 0 <= it <= 9.9

pub data Closure is Json { valve: Valve, shut_at: Moment, reopened_at: Moment? = none }

pub fn Closure.is_shut(self) -> Bool { @reopened_at is none }

// The first reading is the starting flow. Closure i comes between readings i and i + 1.
pub type Tally {
  pub readonly readings: List<Reading> = [],
  pub readonly closures: List<Closure> = [],
  pub readonly finished_at: Moment? = none,
  pub readonly allowance: Allowance = 1.7,
  // What the meter showed on the way back, by the index of the reading with the same valves shut.
  pub readonly return_flows: Map<Size, Reading> = Map(),
}
  // The starting flow comes before any valve, and every other reading follows one.
  claim @closures.size == 0 or @readings.size > 0
  claim @readings.size <= @closures.size + 1
  // No valve is counted twice.
  // allow(slow-guard): There are only eight valves.
  claim every later in 0..@closures.size {
    every earlier in 0..later { @closures[earlier].valve != @closures[later].valve }
  }
  // A finished test has left no valve shut.
  claim if @finished_at is not none {
    every closure in @closures { closure.reopened_at is not none }
  }
  // A return flow has a reading, and the valve that was shut next has been reopened.
  claim every index, _ in @return_flows {
    index < @readings.size and index < @closures.size and @closures[index].reopened_at is not none
  }

pub Tally is Json

pub fn Tally.new() -> Tally { Tally {} }

pub fn Tally.is_started(self) -> Bool { not @readings.is_empty() }

pub fn Tally.is_finished(self) -> Bool { @finished_at is not none }

pub fn Tally.needs_reading(self) -> Bool { @readings.size == @closures.size }

// Once a valve is open again, the meter no longer shows the effect of one step alone.
pub fn Tally.is_stepping(self) -> Bool {
  not @is_finished() and @closures.all(closure => closure.is_shut())
}

pub fn Tally.step_of(self, valve: Valve) -> Size? {
  @closures.find_where(closure => closure.valve == valve)
}

pub fn Tally.shut_valves(self) -> List<Valve> {
  claim result.size == shut_count(self)
  claim every valve: Valve { result.has(valve) == is_shut(self, valve) }

  @closures.filter(closure => closure.is_shut()).map(closure => closure.valve)
}

pub spec fn shut_count(tally: Tally) -> Int {
  tally.closures.count(closure => closure.reopened_at is none)
}

pub spec fn is_shut(tally: Tally, valve: Valve) -> Bool {
  any closure in tally.closures { closure.valve == valve and closure.reopened_at is none }
}

// Whether a valve was shut when the reading with this index was taken.
pub spec fn was_shut_for(tally: Tally, index: Size, valve: Valve) -> Bool {
  any step, closure in tally.closures { step < index and closure.valve == valve }
}

pub fn Tally.closing_flow(self) -> Reading? { @return_flows.get(0) }

// Returns the index of the reading whose return flow is due.
pub fn Tally.due_return(self) -> Size? {
  claim every index: Size { (result == index) == is_return_due(self, index) }

  index = try @closures.find_where(closure => not closure.is_shut())
  if @is_finished() or @closures[index..].any(closure => closure.is_shut()) { return none }
  if index < @readings.size and not @return_flows.has(index) { index } else { none }
}

pub spec fn is_return_due(tally: Tally, index: Size) -> Bool {
  index < tally.readings.size
    and tally.finished_at is none
    and (any closure in tally.closures { closure.reopened_at is not none })
    and (every valve: Valve { is_shut(tally, valve) == was_shut_for(tally, index, valve) })
    and not tally.return_flows.has(index)
}

// The return flows that stay if a valve joins the count. One that's new to the test costs only the
// closing flow, whose index is 0.
pub fn Tally.returns_kept_with(self, valve: Valve) -> Map<Size, Reading> {
  last_to_go = @step_of(valve) else 0
  var kept = @return_flows
  kept.retain((index, _) => index > last_to_go)
  kept
}

// The same steps in the same order, but for when one valve was reopened.
spec fn with_reopening(closures: [Closure], valve: Valve, reopened_at: Moment?) -> [Closure] {
  closures.map(closure => if closure.valve == valve {
    Closure { ..closure, reopened_at }
  } else {
    closure
  })
}

// Each change below returns false, and leaves the tally alone, if it isn't allowed just now.

// A valve counts as shut from the moment it's tapped, even if it can never have a reading. If the
// test had finished, it no longer has.
pub fn Tally.shut(edit self, valve: Valve, now: Moment) -> Bool {
  claim result == old (@is_started() and @step_of(valve) is none)
  claim if result {
    is_shut(self, valve) and shut_count(self) == old shut_count(self) + 1
  }

  claim every other: Valve {
    other == valve or is_shut(self, other) == is_shut(old self, other)
  }

  claim result or identical(self, old self)
  claim if result {
    @closures == old @closures + [Closure { valve, shut_at: now }]
  }

  claim @readings == old @readings and @allowance == old @allowance

  // Only the closing flow is discarded.
  claim every index: Size {
    @return_flows.get(index)
      == if result and index == 0 { none } else { (old @return_flows).get(index) }
  }

  if not @is_started() or @step_of(valve) is not none { return false }
  @return_flows = @returns_kept_with(valve)
  @finished_at = none
  @closures.push(Closure { valve, shut_at: now })
  true
}

// A reading is kept as it was given, whether it falls or rises.
pub fn Tally.record(edit self, reading: Reading) -> Bool {
  claim result == old (@is_stepping() and @needs_reading())
  claim if result { @readings == old @readings + [reading] } else { identical(self, old self) }
  claim identical(self, Tally { ..old self, readings: @readings })

  // No reading is taken while the meter shows the work of two valves at once.
  claim if result { shut_count(self) == @closures.size == @readings.size - 1 }

  if not @is_stepping() or not @needs_reading() { return false }
  @readings.push(reading)
  true
}

pub fn Tally.correct(edit self, index: Size, reading: Reading) -> Bool {
  claim result == (index < @readings.size)
  claim @readings.size == old @readings.size
  claim every i in 0..@readings.size {
    @readings[i] == if i == index { reading } else { (old @readings)[i] }
  }

  claim identical(self, Tally { ..old self, readings: @readings })

  if index >= @readings.size { return false }
  @readings[index] = reading
  true
}

pub fn Tally.record_return(edit self, index: Size, flow: Reading) -> Bool {
  claim result == old is_return_due(self, index)
  claim if result { is_with_return(self, old self, index, flow) } else { identical(self, old self) }

  if @due_return() != index { return false }
  @return_flows[index] = flow
  true
}

pub fn Tally.correct_return(edit self, index: Size, flow: Reading) -> Bool {
  claim result == old @return_flows.has(index)
  claim if result { is_with_return(self, old self, index, flow) } else { identical(self, old self) }

  if not @return_flows.has(index) { return false }
  @return_flows[index] = flow
  true
}

// Whether the only difference between two tallies is that the first has this return flow.
pub spec fn is_with_return(changed: Tally, tally: Tally, index: Size, flow: Reading) -> Bool {
  changed.readings == tally.readings
    and changed.closures == tally.closures
    and changed.finished_at == tally.finished_at
    and changed.allowance == tally.allowance
    and changed.return_flows.get(index) == flow
    and every other: Size {
      other == index or changed.return_flows.get(other) == tally.return_flows.get(other)
    }
}

// Forgets the latest step and its reading, for a valve that was tapped by mistake.
pub fn Tally.take_back(edit self, valve: Valve) -> Bool {
  claim result == old (@is_stepping() and @closures.last()?.valve == valve)
  claim if result { @closures == old @closures[..@closures.size - 1] }
  claim if result {
    @readings == old @readings[..min(@closures.size, @readings.size)]
  }

  claim result or identical(self, old self)
  claim identical(self, Tally { ..old self, readings: @readings, closures: @closures })

  if not @is_stepping() or @closures.last()?.valve != valve { return false }
  @readings.truncate(@closures.size)
  @closures.truncate(@closures.size - 1)
  true
}

// A shut valve can always be reopened, in any order, even while it's waiting for its reading.
pub fn Tally.reopen(edit self, valve: Valve, now: Moment) -> Bool {
  claim result == old is_shut(self, valve)
  claim every other: Valve {
    is_shut(self, other) == (other != valve and is_shut(old self, other))
  }

  claim if result {
    shut_count(self) == old shut_count(self) - 1
  } else {
    identical(self, old self)
  }

  claim if result { @closures == with_reopening(old @closures, valve, now) }
  claim identical(self, Tally { ..old self, closures: @closures })

  step = @step_of(valve) else return false
  if not @closures[step].is_shut() { return false }
  @closures[step].reopened_at = now
  true
}

// Undoes a mistaken "reopened". If the test had finished, it no longer has.
pub fn Tally.mark_still_shut(edit self, valve: Valve) -> Bool {
  claim result == old (@step_of(valve) is not none and not is_shut(self, valve))
  claim if result {
    is_shut(self, valve) and shut_count(self) == old shut_count(self) + 1
  }

  claim every other: Valve {
    other == valve or is_shut(self, other) == is_shut(old self, other)
  }

  claim result or identical(self, old self)
  claim if result { @closures == with_reopening(old @closures, valve, none) }
  claim @readings == old @readings and @allowance == old @allowance

  // A return flow is discarded exactly if it was taken without this valve in the count.
  claim every index: Size {
    @return_flows.get(index)
      == if result and not was_shut_for(old self, index, valve) {
        none
      } else {
        (old @return_flows).get(index)
      }
  }

  step = @step_of(valve) else return false
  if @closures[step].is_shut() { return false }
  @return_flows = @returns_kept_with(valve)
  @finished_at = none
  @closures[step].reopened_at = none
  true
}

pub fn Tally.finish(edit self, now: Moment) -> Bool {
  claim result == old (not @is_finished() and shut_count(self) == 0)
  claim if result { @finished_at == now } else { identical(self, old self) }
  claim identical(self, Tally { ..old self, finished_at: @finished_at })

  if @is_finished() or @closures.any(closure => closure.is_shut()) { return false }
  @finished_at = now
  true
}

pub fn Tally.set_allowance(edit self, allowance: Allowance) {
  claim identical(self, Tally { ..old self, allowance })

  @allowance = allowance
}

// The harm to rule out is that she drives away while a home has no water.
pub proof fn nobody_is_left_dry(tally: Tally, stretch: district.Stretch) {
  claim if tally.is_finished() { stretch.has_water(tally.shut_valves()) }
}
