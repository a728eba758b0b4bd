import ./district { Valve }
import ./examples { stepped }

// In both of these, 1 L/h is lost along more than 2 km, after a stretch that loses exactly nothing.
test "a tiny loss in the mains that are still on isn't rounded away" {
  var night = stepped(0.66, [(1, 0.62), (5, 0.57)])
  night.set_allowance(1.1)
  expect scores.all_scores(night).map(score => score.loss()) == [-2, 0, 1]
  expect scores.ranking(night)[0].step == 2 and advise(night) == :small_losses
}

test "a tiny loss that has been cut off isn't rounded away" {
  var night = stepped(0.78, [(3, 0.62), (8, 0.02)])
  night.set_allowance(1.3)
  expect scores.all_scores(night).map(score => score.loss()) == [0, 1, -1]
  expect scores.ranking(night)[0].step == 1 and advise(night) == :small_losses
}

test "the largest fall at a dry valve is named, or on a tie the one that was shut first" {
  later = stepped(2.00, [(3, 1.80), (2, 1.50), (1, 0.80)])
  expect advise(later) is :unexplained(largest) and largest.valve == 1
  tied = stepped(2.00, [(3, 1.80), (2, 1.30), (1, 0.80)])
  expect advise(tied) is :unexplained(earliest) and earliest.valve == 2
}

test "a fall at a dry valve has to be more than each row's loss" {
  var night = stepped(1.00, [(3, 0.50), (1, 0.00)])
  night.set_allowance(0)
  expect advise(night) == :listen(scores.score_at(night, 0))
  expect night.correct(0, 0.99)
  expect advise(night) == :unexplained(scores.score_at(night, 1))
}

test "a fall at a dry valve counts from 100 L/h" {
  expect advise(stepped(0.10, [(3, 0.10), (1, 0.00)])) is :unexplained(_)
  expect advise(stepped(0.10, [(3, 0.10), (1, 0.01)])) == :small_losses
  expect advise(stepped(0.10, [(3, 0.10), (1, 0.30)])) == :no_loss
}

test "the rest counts from 100 L/h" {
  var night = stepped(0.10, [(1, 0.10)])
  night.set_allowance(0)
  expect advise(night) is :rest_is_worse(_, _)
  expect night.correct(1, 0.09)
  expect advise(night) == :small_losses
}

// With no allowance, each row loses just its drop.
fn advise_without_homes(start: tally.Reading, steps: [(Valve, tally.Reading)]) -> Advice {
  var night = stepped(start, steps)
  night.set_allowance(0)
  advise(night)
}

test "the rest holds her back if it loses more than the street, but not if it loses the same" {
  expect advise_without_homes(0.41, [(1, 0.21)]) is :rest_is_worse(_, some(_))
  expect advise_without_homes(0.40, [(1, 0.20)]) is :listen(_)
}

// Valve 6 cuts off 2,660 m and leaves 1,490 m, so at 1.49 they both lose 1,000 L/h per km.
test "the rest holds her back if it loses less but ranks higher, and not on a tie" {
  expect advise_without_homes(4.15, [(6, 1.50)]) is :rest_is_worse(_, some(_))
  expect advise_without_homes(4.15, [(6, 1.49)]) is :listen(_)
}

test "one stretch that's still on supply is a street" {
  expect advise_without_homes(1.00, [(8, 0.90)]) is :listen(street)
    and street.stretches == [district.Stretch.tower_road]
}
