// Shares the starting flow out among the stretches, and ranks them.
import ./district { Stretch, Valve }
import ./tally { Allowance, Closure, Flow, Reading, Tally }

// The least loss that's worth a walk, in litres an hour.
pub const least_loss = 100

// There's a score for each reading. Most hold the drop from that reading to the next, and the last
// holds the latest reading itself, which feeds whatever hasn't been cut off.
pub data Score {
  key step: Size,
  // The valve that caused the drop. The last score has none.
  valve: Valve?,
  flow: Flow,
  // A valve that's shut out of order may cut off several stretches, or none.
  stretches: List<Stretch>,
  allowance: Allowance,
}

pub fn Score.has_risen(self) -> Bool { @flow < 0 }

// The rest is the row of several stretches that are still on supply, which more valves could
// divide.
pub fn Score.is_the_rest(self) -> Bool { @valve is none and @stretches.size > 1 }

// A dry valve had no water when it was shut, so it cut nothing off, and its score has no row.
pub fn Score.is_at_dry_valve(self) -> Bool { @stretches.is_empty() }

// Claims use these two in place of the methods above, so that one slip can't change both.
pub spec fn is_the_rest(row: Score) -> Bool { row.valve is none and row.stretches.size > 1 }

pub spec fn is_at_dry_valve(score: Score) -> Bool { score.stretches.is_empty() }

pub fn Score.metres(self) -> Int { @stretches.sum(stretch => stretch.metres) }

pub fn Score.homes(self) -> Int { @stretches.sum(stretch => stretch.homes) }

// Returns a flow in litres an hour.
pub fn litres_of(flow: Flow) -> Int {
  // A flow counts hundredths of a cubic metre, and a cubic metre is 1,000 litres.
  claim result * 100 == flow.units * 1000

  flow.units * 10
}

// This and the next two are in litres an hour.
pub fn Score.litres(self) -> Int {
  claim result * 100 == @flow.units * 1000

  litres_of(@flow)
}

pub fn Score.home_use(self) -> Int {
  // Every home gets the allowance, which counts tenths of a litre.
  claim is_nearest(result, @stretches.sum(stretch => stretch.homes) * @allowance.units, 10)

  (@homes() * @allowance.units + 5) / 10
}

pub fn Score.loss(self) -> Int {
  claim result + @home_use() == @litres()

  @litres() - @home_use()
}

// A loss never rounds down to 0, where it could rank behind a stretch that loses nothing.
pub fn Score.loss_per_km(self) -> Int {
  spec metres = @stretches.sum(stretch => stretch.metres)
  claim if not is_at_dry_valve(self) {
    if 0 < @loss() * 1000 < metres {
      result == 1
    } else {
      is_nearest(result, @loss() * 1000, metres)
    }
  }

  claim (result > 0) == (@loss() > 0 and not is_at_dry_valve(self))

  if @metres() == 0 { return 0 }
  nearest = (@loss() * 1000 + @metres() / 2).floor_div(@metres())
  if @loss() > 0 { max(nearest, 1) } else { nearest }
}

// Whether `figure` is the whole number that's nearest to a fraction. A half goes up.
spec fn is_nearest(figure: Int, numerator: Int, denominator: Int) -> Bool {
  -denominator < 2 * (figure * denominator - numerator) <= denominator
}

// Returns the stretches behind a valve that still have water. With no valve, that's all that do.
fn supplied_through(valve: Valve?, already_shut: [Closure]) -> List<Stretch> {
  claim every stretch: Stretch { result.count_of(stretch) <= 1 }
  claim every stretch: Stretch {
    is_behind = if valve is some(through) { stretch.route.has(through) } else { true }
    result.has(stretch)
      == (is_behind and every closure in already_shut { not stretch.route.has(closure.valve) })
  }

  shut = already_shut.map(closure => closure.valve)
  supplied = Stretch.all.filter(stretch => stretch.has_water(shut))
  through = valve else return supplied
  supplied.filter(stretch => stretch.route.has(through))
}

pub fn score_at(night: Tally, step: Size) -> Score {
  require step < night.readings.size
  claim if step + 1 < night.readings.size {
    result.flow == night.readings[step] - night.readings[step + 1]
  } else {
    result.flow == night.readings[step]
  }

  claim result.has_risen()
    == (step + 1 < night.readings.size and night.readings[step + 1] > night.readings[step])

  claim result.step == step and result.allowance == night.allowance
  claim if step + 1 < night.readings.size {
    result.valve == night.closures[step].valve
  } else {
    result.valve is none
  }

  // A drop goes to every stretch that its valve cut off, once each, and to no other.
  claim every stretch: Stretch {
    result.stretches.has(stretch) == is_scored_at(night, step, stretch)
  }

  claim every stretch: Stretch { result.stretches.count_of(stretch) <= 1 }

  is_last = step + 1 == night.readings.size
  flow_after: Flow = if is_last { 0 } else { night.readings[step + 1] }
  valve: Valve? = if is_last { none } else { night.closures[step].valve }
  Score {
    step,
    valve,
    flow: night.readings[step] - flow_after,
    stretches: supplied_through(valve, night.closures[..step]),
    allowance: night.allowance,
  }
}

// A stretch is scored at the last reading that it had water for.
spec fn is_scored_at(night: Tally, step: Int, stretch: Stretch) -> Bool {
  had_water(night, step, stretch)
    and (step + 1 == night.readings.size or not had_water(night, step + 1, stretch))
}

spec fn had_water(night: Tally, reading: Int, stretch: Stretch) -> Bool {
  every earlier in 0..reading { not stretch.route.has(night.closures[earlier].valve) }
}

pub fn all_scores(night: Tally) -> List<Score> {
  claim result.size == night.readings.size
  claim every step in 0..result.size { result[step] == score_at(night, step) }

  List.filled_by(night.readings.size, step => score_at(night, step))
}

// A rise counts as a drop below zero, so the total still balances.
pub fn total_drop(night: Tally) -> Flow {
  claim if night.readings.last() is some(latest) { result + latest == night.readings[0] }
  claim if night.is_started() {
    result == all_scores(night)[..night.readings.size - 1].sum(score => score.flow)
  }

  var total: Flow = 0
  for reading in 1..night.readings.size { total += score_at(night, reading - 1).flow }
  total
}

// Returns the scores that have some pipe to their name, with the worst first.
pub fn ranking(night: Tally) -> List<Score> {
  claim is_permutation(result, all_scores(night).filter(score => not is_at_dry_valve(score)))
  claim every i in 1..result.size { result[i - 1].loss_per_km() >= result[i].loss_per_km() }
  claim every i in 1..result.size {
    if result[i - 1].loss_per_km() == result[i].loss_per_km() {
      result[i - 1].step <= result[i].step
    }
  }

  var ranked = all_scores(night).filter(score => not score.is_at_dry_valve())
  ranked.sort_by(score => (-score.loss_per_km(), score.step))
  ranked
}

pub proof fn the_worst_is_ranked_first(night: Tally, score: Score) {
  require all_scores(night).has(score)
  claim if not is_at_dry_valve(score) {
    ranking(night).first() is some(worst) and worst.loss_per_km() >= score.loss_per_km()
  }

  prove is_at_dry_valve(score) or ranking(night).has(score)
}

pub proof fn each_stretch_is_ranked_once(night: Tally, stretch: Stretch) {
  require night.is_started()
  claim ranking(night).count(score => score.stretches.has(stretch)) == 1

  is_scored_once_dry(night, night.readings.size, stretch)
}

// The first scores hold a stretch once if it's dry by then, or if they're all the scores.
proof fn is_scored_once_dry(night: Tally, steps: Size, stretch: Stretch) {
  require night.is_started() and steps <= night.readings.size
  claim all_scores(night)[..steps].count(score => score.stretches.has(stretch))
    == if steps < night.readings.size and had_water(night, steps, stretch) { 0 } else { 1 }

  if steps > 0 { is_scored_once_dry(night, steps - 1, stretch) }
}

pub proof fn a_correction_changes_only_its_neighbors(
  night: Tally,
  index: Size,
  reading: Reading,
  step: Size,
) {
  require step < night.readings.size and step != index and step != index - 1
  claim score_at(corrected(night, index, reading), step) == score_at(night, step)
}

spec fn corrected(night: Tally, index: Size, reading: Reading) -> Tally {
  var changed = night
  _ = changed.correct(index, reading)
  changed
}

// One harm is to send her to a street that had no water to lose.
pub proof fn a_dry_stretch_is_never_blamed(
  night: Tally,
  earlier: Size,
  step: Size,
  stretch: Stretch,
) {
  require earlier < step < night.readings.size
  require stretch.route.has(night.closures[earlier].valve)
  claim not score_at(night, step).stretches.has(stretch)
}

// Another is to blame a street that the valve doesn't feed.
pub proof fn a_drop_stays_behind_its_valve(night: Tally, step: Size, stretch: Stretch) {
  require step + 1 < night.readings.size and score_at(night, step).stretches.has(stretch)
  claim stretch.route.has(night.closures[step].valve)
}

// Only a reading or the allowance moves a score. Working the valves never does.
pub proof fn working_the_valves_changes_no_score(
  night: Tally,
  work: ValveWork,
  valve: Valve,
  now: Moment,
  step: Size,
) {
  require step < night.readings.size
  claim score_at(worked(night, work, valve, now), step) == score_at(night, step)

  the_same_steps_score_the_same(night, worked(night, work, valve, now), step)
}

// Nor does taking or correcting a return flow.
pub proof fn a_return_flow_changes_no_score(
  changed: Tally,
  night: Tally,
  index: Size,
  flow: Reading,
) {
  require tally.is_with_return(changed, night, index, flow)
  claim all_scores(changed) == all_scores(night)
  claim ranking(changed) == ranking(night)
}

proof fn the_same_steps_score_the_same(night: Tally, other: Tally, step: Size) {
  require step < night.readings.size
  require other.readings == night.readings and other.allowance == night.allowance
  require every at in 0..night.readings.size - 1 {
    other.closures[at].valve == night.closures[at].valve
  }

  claim score_at(other, step) == score_at(night, step)

  prove other.closures[..step].map(closure => closure.valve)
    == night.closures[..step].map(closure => closure.valve)
}

pub type ValveWork = shut | reopen | mark_still_shut | finish

fn worked(night: Tally, work: ValveWork, valve: Valve, now: Moment) -> Tally {
  var changed = night
  match work {
    :shut => _ = changed.shut(valve, now)
    :reopen => _ = changed.reopen(valve, now)
    :mark_still_shut => _ = changed.mark_still_shut(valve)
    :finish => _ = changed.finish(now)
  }

  changed
}
