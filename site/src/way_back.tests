import ./examples { short_night, stepped, two_am, walked_back }

fn return_losses(night: Tally) -> List<Int?> {
  scores.all_scores(night).map(score => return_loss(night, score))
}

test "a return loss needs the flows on both sides, and only the latest reading stands in" {
  expect return_losses(walked_back(short_night(), [2.43, 2.68])) == [185, 1389, none]
  expect return_losses(walked_back(short_night(), [2.43, none])) == [none, 1389, none]
  expect return_losses(walked_back(short_night(), [none, 2.68])) == [none, none, none]
}

test "the latest reading doesn't stand in once it has a return flow of its own" {
  var night = stepped(2.69, [(1, 2.45)])
  expect night.shut(2, two_am())
  expect return_losses(walked_back(night, [2.60, 2.69])) == [25, none]
  expect return_losses(walked_back(night, [none, 2.69])) == [175, none]
}

// Quarry Close's homes use 41 L/h at an allowance of 1.7, and Mill Lane's use 90 at 2.0.
test "a row is doubtful from a loss of 100 L/h, and below a return loss of 100" {
  cases: List<(Valve, tally.Allowance, Reading, Reading, Bool)> = [
    (2, 1.7, 1.14, 1.00, false),
    (5, 2.0, 1.19, 1.00, true),
    (2, 1.7, 2.00, 1.14, true),
    (5, 2.0, 2.00, 1.19, false),
  ]
  for (valve, allowance, start, closing, expected) in cases {
    var night = walked_back(stepped(start, [(valve, 1.00)]), [closing])
    night.set_allowance(allowance)
    expect is_doubtful(night, scores.score_at(night, 0)) == expected
  }
}

test "a dry valve has no row, and so no return loss" {
  night = walked_back(stepped(4.00, [(3, 3.00), (1, 2.00)]), [2.00, 3.00])
  expect return_losses(night) == [791, none, none]
}
