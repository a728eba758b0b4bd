import ./examples { stepped }

// In both of these, 1 L/h is lost along more than 2 km, after a stretch that loses exactly nothing.
test "a tiny loss in the mains that are still on isn't rounded away" {
  var night = stepped(0.66, [(1, 0.62), (5, 0.57)])
  night.set_allowance(1.1)
  expect scores.all_scores(night).map(score => score.loss()) == [-2, 0, 1]
  expect scores.ranking(night)[0].step == 2 and advise(night) == :small_losses
}

test "a tiny loss that has been cut off isn't rounded away" {
  var night = stepped(0.78, [(3, 0.62), (8, 0.02)])
  night.set_allowance(1.3)
  expect scores.all_scores(night).map(score => score.loss()) == [0, 1, -1]
  expect scores.ranking(night)[0].step == 1 and advise(night) == :small_losses
}

test "the largest fall at a dry valve is named, or on a tie the one that was shut first" {
  later = stepped(2.00, [(3, 1.80), (2, 1.50), (1, 0.80)])
  expect advise(later) is :unexplained(largest) and largest.valve == 1
  tied = stepped(2.00, [(3, 1.80), (2, 1.30), (1, 0.80)])
  expect advise(tied) is :unexplained(earliest) and earliest.valve == 2
}

test "a fall at a dry valve has to be more than each row's loss" {
  var night = stepped(1.00, [(3, 0.50), (1, 0.00)])
  night.set_allowance(0)
  expect advise(night) == :listen(scores.score_at(night, 0))
  expect night.correct(0, 0.99)
  expect advise(night) == :unexplained(scores.score_at(night, 1))
}

test "a fall at a dry valve counts from 100 L/h" {
  expect advise(stepped(0.10, [(3, 0.10), (1, 0.00)])) is :unexplained(_)
  expect advise(stepped(0.10, [(3, 0.10), (1, 0.01)])) == :small_losses
  expect advise(stepped(0.10, [(3, 0.10), (1, 0.30)])) == :no_loss
}

test "the rest counts from 100 L/h" {
  var night = stepped(0.10, [(1, 0.10)])
  night.set_allowance(0)
  expect advise(night) is :not_cut_off(_)
  expect night.correct(1, 0.09)
  expect advise(night) == :small_losses
}
