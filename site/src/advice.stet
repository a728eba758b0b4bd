// Turns the ranking into the one thing that she needs to know, which is where to listen.
import ./district { Valve }
import ./scores { Score }
import ./tally { Tally }

// The least loss that's worth a walk, in litres an hour.
pub const least_loss = 100

pub type Advice =
  | too_early
  | no_loss
  | small_losses
  | listen(Score)
  // The mains that are still on lose more, taken together, than any that has been cut off.
  | not_cut_off(Score)
  // More stopped at a valve that should have been dry than any row loses.
  | unexplained(Score)

pub fn advise(night: Tally) -> Advice {
  claim (result is :too_early) == (night.readings.size < 2)
  claim (result is :no_loss) == (night.readings.size >= 2 and not is_losing_water(night))
  claim (result is :small_losses)
    == (night.readings.size >= 2 and is_losing_water(night) and not is_worth_a_walk(night))

  claim if result is :listen(score) | :not_cut_off(score) {
    scores.ranking(night).first_where(row => row.loss() >= 100) == score
      and (result is :not_cut_off(_)) == (score.valve is none and score.stretches.size > 1)
  }

  claim if result is :unexplained(score) {
    scores.all_scores(night).has(score)
      and score.litres() >= 100
      and every row in scores.ranking(night) { row.loss() < score.litres() }
  }

  // She's never sent to a street whose flow rose, or whose homes explain all of its drop.
  claim if result is :listen(score) { not score.has_risen() and score.litres() > score.home_use() }

  if night.readings.size < 2 { return :too_early }
  if unexplained_fall(night) is some(fall) { return :unexplained(fall) }
  if scores.ranking(night).first_where(row => row.loss() >= least_loss) is some(worst) {
    return if worst.is_untested() { :not_cut_off(worst) } else { :listen(worst) }
  }

  if scores.all_scores(night).any(score => score.loss() > 0) { :small_losses } else { :no_loss }
}

// Returns the largest fall at a dry valve, if it's worth a walk and more than any row loses.
fn unexplained_fall(night: Tally) -> Score? {
  strays = scores.all_scores(night).filter(score => score.stretches.is_empty())
  fall = try strays.max_by(stray => stray.litres())
  outweighs_rows = scores.ranking(night).all(row => row.loss() < fall.litres())
  if fall.litres() >= least_loss and outweighs_rows { fall } else { none }
}

pub spec fn is_losing_water(night: Tally) -> Bool {
  any score in scores.all_scores(night) { score.litres() > score.home_use() }
}

// A dry valve has no homes to allow for, so all of a fall there counts, here and above.
pub spec fn is_worth_a_walk(night: Tally) -> Bool {
  any score in scores.all_scores(night) { score.loss() >= 100 }
}

// The harm is that she cuts off the only leak, and isn't sent to it.
pub proof fn a_lone_leak_is_found(night: Tally, step: Size) {
  require step + 1 < night.readings.size

  spec leak = scores.score_at(night, step)

  require not leak.stretches.is_empty() and leak.loss() >= 100
  require every other in scores.all_scores(night) {
    if other.stretches.is_empty() {
      other.litres() <= leak.loss()
    } else {
      other.step == step or other.loss() < 100
    }
  }

  claim advise(night) == :listen(leak)
}

// Another is that she acts on the ranking, though it has missed more water than any row loses.
pub proof fn a_large_stray_fall_comes_first(night: Tally, step: Size) {
  require step + 1 < night.readings.size

  spec fall = scores.score_at(night, step)

  require fall.stretches.is_empty() and fall.litres() >= 100
  require every row in scores.ranking(night) { row.loss() < fall.litres() }

  claim advise(night) is :unexplained(named) and named.litres() >= fall.litres()
}

// Another is that she's told that there's no leak, though more went in than the homes could use.
pub proof fn no_loss_means_the_homes_use_it_all(night: Tally) {
  require advise(night) is :no_loss
  claim night.readings[0].units * 10 <= scores.all_scores(night).sum(score => score.home_use())

  the_homes_use_each_drop(night, night.readings.size)
}

proof fn the_homes_use_each_drop(night: Tally, steps: Size) {
  require night.is_started() and steps <= night.readings.size and not is_losing_water(night)

  spec left = if steps < night.readings.size { night.readings[steps].units } else { 0 }
  claim (night.readings[0].units - left) * 10
    <= scores.all_scores(night)[..steps].sum(score => score.home_use())

  if steps > 0 { the_homes_use_each_drop(night, steps - 1) }
}

// Whatever made a reading rise may have stopped by the next one, which would swell that drop.
pub fn follows_a_rise(night: Tally, score: Score) -> Bool {
  require score.step < night.readings.size
  claim result == (score.step > 0 and night.readings[score.step] > night.readings[score.step - 1])

  score.step > 0 and scores.score_at(night, score.step - 1).has_risen()
}

// Shutting a valve that has no water shouldn't move the meter. If it did, a reading is wrong or an
// earlier valve is letting water by, and the ranking has missed that flow.
pub fn valve_with_stray_drop(night: Tally) -> Valve? {
  spec strays =
    scores.all_scores(night).filter(score => score.stretches.is_empty() and score.flow != 0)
  claim (result is none) == strays.is_empty()
  claim if result is some(valve) {
    any score in strays { score.valve == valve }
  }

  scores.all_scores(night)
    .first_where(score => score.stretches.is_empty() and score.flow != 0)?.valve
}
