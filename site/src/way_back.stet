// Checks each drop against the flow that came back when its valve was reopened.
import ./district { Valve }
import ./scores { Score, is_at_dry_valve, least_loss, litres_of }
import ./tally { Reading, Tally }

// How far the closing flow has to be from the start to get a warning, in litres an hour.
const least_gap = 200

// What a row lost on the way back, in litres an hour.
pub fn return_loss(night: Tally, row: Score) -> Int? {
  spec is_last_drop = row.step + 2 == night.readings.size
  claim (result is not none)
    == (row.valve is not none
      and not is_at_dry_valve(row)
      and night.return_flows.has(row.step)
      and (night.return_flows.has(row.step + 1) or is_last_drop))
  claim if result is some(loss) and night.return_flows.get(row.step) is some(open) {
    shut = night.return_flows.get(row.step + 1) else night.readings[row.step + 1]
    loss + row.home_use() == (open.units - shut.units) * 10
  }

  if row.valve is none or row.is_at_dry_valve() { return none }
  flow_open = try night.return_flows.get(row.step)

  // The way back begins at the latest reading, so that stands in for its own return flow.
  stand_in: Reading? = if row.step + 2 == night.readings.size {
    night.readings.last()
  } else {
    none
  }

  flow_shut = night.return_flows.get(row.step + 1) else try stand_in
  litres_of(flow_open - flow_shut) - row.home_use()
}

pub fn is_doubtful(night: Tally, row: Score) -> Bool {
  claim result == (row.loss() >= 100 and return_loss(night, row) is some(loss) and loss < 100)

  back = return_loss(night, row) else return false
  back < least_loss <= row.loss()
}

// Returns the valves of the doubtful rows, in number order.
pub fn doubtful_valves(night: Tally) -> List<Valve> {
  claim every valve: Valve {
    result.has(valve)
      == any row in scores.all_scores(night) { row.valve == valve and is_doubtful(night, row) }
  }

  claim every i in 1..result.size { result[i - 1] < result[i] }

  rows = scores.all_scores(night)
  district.valves.filter(valve => rows.any(row => row.valve == valve and is_doubtful(night, row)))
}

// Returns how many L/h the closing flow is above the start, if it's far enough off to warn of.
pub fn closing_gap(night: Tally) -> Int? {
  claim if night.return_flows.get(0) is some(closing) {
    litres = (closing.units - night.readings[0].units) * 10
    if -200 < litres < 200 { result is none } else { result == litres }
  } else {
    result is none
  }

  closing = try night.closing_flow()
  gap = litres_of(closing - night.readings[0])
  if gap.abs() >= least_gap { gap } else { none }
}

// The banner, the report and the header all go by this, so that none gives an all-clear alone.
pub fn may_be_dry(night: Tally) -> Bool {
  claim result
    == (night.return_flows.get(0) is some(closing) and night.readings[0] - closing >= 0.20)

  closing_gap(night) is some(gap) and gap < 0
}
