// Turns the ranking into the one thing that she needs to know, which is where to listen.
import ./district { Valve }
import ./scores { Score }
import ./tally { Tally }

pub type Advice =
  | too_early
  | no_loss
  | listen(Score)
  // The mains that are still on lose more, taken together, than any that has been cut off.
  | not_cut_off(Score)

pub fn advise(night: Tally) -> Advice {
  claim if result is :listen(score) { scores.ranking(night).first() == score }

  // She's never sent to a street whose flow rose, or whose homes explain all of its drop.
  claim if result is :listen(score) { not score.has_risen() and score.litres() > score.home_use() }

  if night.readings.size < 2 { return :too_early }
  worst = scores.ranking(night).first() else return :too_early
  if worst.loss() <= 0 { return :no_loss }
  if worst.is_untested() { :not_cut_off(worst) } else { :listen(worst) }
}

// Whatever made a reading rise may have stopped by the next one, which would swell that drop.
pub fn follows_a_rise(night: Tally, score: Score) -> Bool {
  score.step > 0 and scores.score_at(night, score.step - 1).has_risen()
}

// Shutting a valve that has no water shouldn't move the meter. If it did, a reading is wrong or an
// earlier valve is letting water by, and the ranking has missed that flow.
pub fn valve_with_stray_drop(night: Tally) -> Valve? {
  scores.all_scores(night)
    .first_where(score => score.stretches.is_empty() and score.flow != 0)?.valve
}
