import ./examples { stepped, stepped_without_repeats, two_am, whole_night }

test "a drop is scored to the stretch that was cut off, less what its homes use" {
  score = score_at(whole_night(), 1)
  expect score.valve == 2 and score.stretches == [Stretch.quarry_close]
  expect (score.litres(), score.home_use(), score.loss()) == (800, 41, 759)
  expect score.loss_per_km() == 4217
}

test "stretches rank by loss for their length, and not by their drop" {
  expect ranking(whole_night()).map(score => (score.stretches[0], score.loss_per_km())) == [
    (Stretch.quarry_close, 4217), (:high_street, 2523), (:orchard_way, 163), (:church_street, 140),
    (:larkfield, 83), (:beacon_hill, 82), (:tower_road, 77), (:mill_lane, 58), (:wharf_side, 26),
  ]
}

test "a valve that's shut out of order is scored with all that it cuts off" {
  night = stepped(4.00, [(1, 3.90), (3, 3.00), (2, 3.00)])
  expect score_at(night, 1).stretches == [Stretch.quarry_close, :beacon_hill]
  expect (score_at(night, 1).metres(), score_at(night, 1).homes()) == (740, 85)
  expect score_at(night, 2).stretches.is_empty()
  expect ranking(night).map(score => score.step) == [1, 3, 0]
}

test "a valve that's waiting for its reading changes no score" {
  var night = stepped(4.00, [(1, 3.90)])
  before = all_scores(night)
  expect night.shut(2, two_am())
  expect all_scores(night) == before
}

test "a rise is kept as a drop below zero" {
  night = stepped(4.00, [(1, 4.30), (2, 4.30), (3, 3.50)])
  expect all_scores(night).map(score => score.has_risen()) == [true, false, false, false]
  expect score_at(night, 0).flow == -0.30
  expect total_drop(night) == 0.50
}

test "stretches that tie stay in the order that they were cut off" {
  var night = stepped(0.00, [(5, 0.00), (1, 0.00)])
  night.set_allowance(0)
  expect ranking(night).map(score => score.step) == [0, 1, 2]
}

expect ranking(Tally()).is_empty()

test "whatever she shuts, each stretch is ranked exactly once" (
  start: Reading,
  steps: List<(Valve, Reading)>,
) {
  ranked = ranking(stepped_without_repeats(start, steps)).flat_map(score => score.stretches)
  expect ranked.sorted_by(stretch => Int(stretch)) == Stretch.all
}
