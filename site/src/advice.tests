import ./examples { stepped }

// In both of these, 1 L/h is lost along more than 2 km, after a stretch that loses exactly nothing.
test "a tiny loss in the mains that are still on isn't rounded away" {
  var night = stepped(0.66, [(1, 0.62), (5, 0.57)])
  night.set_allowance(1.1)
  expect scores.all_scores(night).map(score => score.loss()) == [-2, 0, 1]
  expect advise(night) == :not_cut_off(scores.score_at(night, 2))
}

test "a tiny loss that has been cut off isn't rounded away" {
  var night = stepped(0.78, [(3, 0.62), (8, 0.02)])
  night.set_allowance(1.3)
  expect scores.all_scores(night).map(score => score.loss()) == [0, 1, -1]
  expect advise(night) == :listen(scores.score_at(night, 1))
}
