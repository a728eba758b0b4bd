// Turns the ranking into the one thing that she needs to know, which is where to listen.
import ./scores { Score, is_at_dry_valve, is_the_rest, least_loss }
import ./tally { Tally }
import ./way_back { is_doubtful }

// The first of these that applies is given.
pub type Advice =
  | too_early
  // More stopped at a valve that should have been dry than any row loses.
  | unexplained(Score)
  // The rest is worse than the worst street so far.
  | rest_is_worse(rest: Score, so_far: Score?)
  | listen(Score)
  // A drop that was worth a walk didn't come back when its valve was reopened.
  | doubtful(Score)
  | small_losses
  | no_loss

pub fn advise(night: Tally) -> Advice {
  spec is_scored = night.readings.size >= 2
  claim (result is :too_early) == not is_scored
  claim (result is :unexplained(_)) == (is_scored and unexplained_fall(night) is not none)
  claim (result is :rest_is_worse(_, _))
    == (is_scored and unexplained_fall(night) is none and is_the_rest_worse(night))
  claim (result is :doubtful(_))
    == (is_scored
      and unexplained_fall(night) is none
      and not is_the_rest_worse(night)
      and worst_street(night) is none
      and worst_doubtful(night) is not none)
  claim (result is :small_losses)
    == (is_scored and is_losing_water(night) and not is_worth_a_walk(night))
  claim (result is :no_loss) == (is_scored and not is_losing_water(night))

  claim match result {
    :unexplained(fall) => unexplained_fall(night) == fall
    :rest_is_worse(rest, so_far) =>
      scores.all_scores(night).has(rest) and is_the_rest(rest) and worst_street(night) == so_far
    :listen(street) => worst_street(night) == street
    :doubtful(row) => worst_doubtful(night) == row
    else => true
  }

  // She's never sent to a street whose flow rose, or whose homes explain all of its drop.
  claim if result is :listen(score) { not score.has_risen() and score.litres() > score.home_use() }

  if night.readings.size < 2 { return :too_early }
  if unexplained_fall(night) is some(fall) { return :unexplained(fall) }

  so_far = worst_street(night)
  rest = scores.score_at(night, night.readings.size - 1)

  // Only the last score can be the rest, so on a tie it ranks below the street.
  prove every score in scores.all_scores(night) {
    score == rest or (score.valve is not none and score.step < rest.step)
  }

  prove if so_far is some(street) { scores.all_scores(night).has(street) }
  if rest.is_the_rest() and rest.loss() >= least_loss {
    street = so_far else return :rest_is_worse(rest, none)
    if rest.loss_per_km() > street.loss_per_km() or rest.loss() > street.loss() {
      return :rest_is_worse(rest, street)
    }
  }

  if so_far is some(street) { return :listen(street) }
  if worst_doubtful(night) is some(row) { return :doubtful(row) }

  // No row loses 100 L/h, so a fall of that much would have been unexplained.
  prove every score in scores.all_scores(night) { is_at_dry_valve(score) or score.loss() < 100 }

  prove every score in scores.all_scores(night) { score.loss() < 100 }
  if scores.all_scores(night).any(score => score.loss() > 0) { :small_losses } else { :no_loss }
}

// Returns the largest fall at a dry valve, if it's worth a walk and more than any row loses.
fn unexplained_fall(night: Tally) -> Score? {
  claim (result is not none) == any fall in scores.all_scores(night) {
    is_at_dry_valve(fall)
      and fall.litres() >= 100
      and every row in scores.ranking(night) { row.loss() < fall.litres() }
  }

  claim if result is some(fall) { scores.all_scores(night).has(fall) and is_at_dry_valve(fall) }

  claim every other in scores.all_scores(night) {
    if result is some(fall) and is_at_dry_valve(other) {
      other.litres() < fall.litres()
        or (other.litres() == fall.litres() and other.step >= fall.step)
    }
  }

  at_dry_valves = scores.all_scores(night).filter(score => score.is_at_dry_valve())
  fall = try at_dry_valves.max_by(score => score.litres())
  outweighs_rows = scores.ranking(night).all(row => row.loss() < fall.litres())
  if fall.litres() >= least_loss and outweighs_rows { fall } else { none }
}

// Returns the highest row that's worth a walk, leaving out the rest and any that are doubtful.
fn worst_street(night: Tally) -> Score? {
  claim if result is some(street) {
    scores.ranking(night).has(street)
      and not is_the_rest(street)
      and street.loss() >= 100
      and not is_doubtful(night, street)
  }

  claim every row in scores.all_scores(night) {
    if not is_at_dry_valve(row)
        and not is_the_rest(row)
        and row.loss() >= 100
        and not is_doubtful(night, row) {
      result is some(street) and not ranks_above(row, street)
    }
  }

  highest_row(
    night,
    row => not row.is_the_rest() and row.loss() >= least_loss and not is_doubtful(night, row),
  )
}

fn worst_doubtful(night: Tally) -> Score? {
  claim if result is some(worst) {
    scores.ranking(night).has(worst) and is_doubtful(night, worst)
  }

  claim every row in scores.all_scores(night) {
    if is_doubtful(night, row) { result is some(worst) and not ranks_above(row, worst) }
  }

  highest_row(night, row => is_doubtful(night, row))
}

fn highest_row(night: Tally, is_wanted: pure fn(Score) -> Bool) -> Score? {
  claim if result is some(highest) { scores.ranking(night).has(highest) and is_wanted(highest) }
  claim every row in scores.ranking(night) {
    if is_wanted(row) { result is some(highest) and not ranks_above(row, highest) }
  }

  ranked = scores.ranking(night)

  // The first is the highest only if any two rows are in order, and the ranking's own claims
  // compare just neighbors.
  prove every lower in 0..ranked.size {
    every higher in 0..=lower { not ranks_above(ranked[lower], ranked[higher]) }
  }

  ranked.first_where(is_wanted)
}

spec fn ranks_above(row: Score, other: Score) -> Bool {
  row.loss_per_km() > other.loss_per_km()
    or (row.loss_per_km() == other.loss_per_km() and row.step < other.step)
}

spec fn is_the_rest_worse(night: Tally) -> Bool {
  any rest in scores.all_scores(night) {
    is_the_rest(rest)
      and rest.loss() >= 100
      and if worst_street(night) is some(street) {
        ranks_above(rest, street) or rest.loss() > street.loss()
      }
  }
}

// In this and the next, all of a fall at a dry valve is a loss, since it has no homes to allow for.
pub spec fn is_losing_water(night: Tally) -> Bool {
  any score in scores.all_scores(night) { score.litres() > score.home_use() }
}

pub spec fn is_worth_a_walk(night: Tally) -> Bool {
  any score in scores.all_scores(night) { score.loss() >= 100 }
}

// The harm is that she cuts off the only leak, and isn't sent to it, though it isn't doubtful.
pub proof fn a_lone_leak_is_found(night: Tally, step: Size) {
  require step + 1 < night.readings.size

  spec leak = scores.score_at(night, step)

  require not is_at_dry_valve(leak) and leak.loss() >= 100 and not is_doubtful(night, leak)
  require every other in scores.all_scores(night) {
    if is_at_dry_valve(other) {
      other.litres() <= leak.loss()
    } else {
      other.step == step or other.loss() < 100
    }
  }

  claim advise(night) == :listen(leak)

  prove every row in scores.ranking(night) {
    scores.all_scores(night).has(row) and not is_at_dry_valve(row)
  }

  prove every row in scores.ranking(night) { row == leak or row.loss() < 100 }
  prove scores.all_scores(night)[step] == leak
  prove scores.ranking(night).has(leak)
  prove unexplained_fall(night) is none
  prove not is_the_rest_worse(night)
}

// Another is that she walks to a street for a trickle, or while more is lost in the rest.
pub proof fn no_walk_is_wasted(night: Tally) {
  claim if advise(night) is :listen(street) {
    street.loss() >= 100
      and every row in scores.ranking(night) { not is_the_rest(row) or row.loss() <= street.loss() }
  }
}

// Another is that she spends the night listening for a tap that a customer turned off.
pub proof fn no_doubtful_row_is_named(night: Tally) {
  claim if advise(night) is :listen(street) | :rest_is_worse(_, some(street)) {
    not is_doubtful(night, street)
      and if way_back.return_loss(night, street) is some(loss) { loss >= 100 }
  }
}

// Another is that she acts on the ranking, though it has missed more water than any row loses.
pub proof fn a_large_fall_at_a_dry_valve_comes_first(night: Tally, step: Size) {
  require step + 1 < night.readings.size

  spec fall = scores.score_at(night, step)

  require is_at_dry_valve(fall) and fall.litres() >= 100
  require every row in scores.ranking(night) { row.loss() < fall.litres() }

  claim advise(night) is :unexplained(named) and named.litres() >= fall.litres()
}

// Another is that she's told that there's no leak, though more went in than the homes could use.
pub proof fn no_loss_means_the_homes_use_it_all(night: Tally) {
  require advise(night) is :no_loss
  claim night.readings[0].units * 10 <= scores.all_scores(night).sum(score => score.home_use())

  the_homes_use_each_drop(night, night.readings.size)
}

proof fn the_homes_use_each_drop(night: Tally, steps: Size) {
  require night.is_started() and steps <= night.readings.size and not is_losing_water(night)

  spec left = if steps < night.readings.size { night.readings[steps].units } else { 0 }
  claim (night.readings[0].units - left) * 10
    <= scores.all_scores(night)[..steps].sum(score => score.home_use())

  if steps > 0 { the_homes_use_each_drop(night, steps - 1) }
}
