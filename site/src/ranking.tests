import test_tabs { css }
import ./driving {
  banner_lines, enter, open_short_night, open_whole_night, open_with, reopen_and_finish, shown,
  step, tap, tap_valve,
}

with test_tabs

test "the ranking shows each stretch's loss for its length, and how it was worked out" {
  tab = open_whole_night()
  expect shown(tab, banner_lines)
    == ["Listen on Quarry Close", "Losing 759 L/h along 180 m of main."]
  tap(tab, "Ranking")
  expect shown(tab, ".score h3") == [
    "Quarry Close", "High Street", "Orchard Way", "Church Street", "Larkfield", "Beacon Hill",
    "Tower Road", "Mill Lane", "Wharf Side",
  ]
  expect shown(tab, ".score strong")
    == ["4,217", "2,523", "163", "140", "83", "82", "77", "58", "26"]
  expect shown(tab, ".rank")[..4] == ["1st", "2nd", "3rd", "4th"]
  expect shown(tab, ".working")[1] == "2,320 L/h, less 201 for 118 homes, over 840 m"
  expect tab.count(css(`.score:nth-child(2) .bar [style*="59%"]`)) == 1
}

test "the allowance decides what counts as a loss" {
  tab = open_with(["1.02", "0.95"])
  tap(tab, "Ranking")
  expect shown(tab, ".score strong") == ["12", "−1"]
  for _ in 0..3 { tab.click("Raise the allowance") }
  expect shown(tab, ".allowance p") == ["2.0 L/h allowed for each home"]
  expect shown(tab, ".score strong") == ["−14", "−47"]
  expect shown(tab, banner_lines)[0] == "No sign of a leak"
  for _ in 0..20 { tab.click("Lower the allowance") }
  expect tab.is_disabled("Lower the allowance")
  expect shown(tab, ".score h3, .score strong")
    == ["8 stretches not cut off", "255", "Larkfield", "167"]
}

test "the allowance stops at 9.9, and lasts until the next test" {
  tab = open_with(["2.69", "2.45", "1.00"])
  tap(tab, "Ranking")
  for _ in 17..99 { tab.click("Raise the allowance") }
  tab.reload()
  tap(tab, "Ranking")
  expect tab.is_disabled("Raise the allowance")
  expect shown(tab, banner_lines)
    == ["Listen on Quarry Close", "Losing 1,212 L/h along 180 m of main."]
  tap(tab, "Valves")
  reopen_and_finish(tab, [2, 1])
  tap(tab, "See the report")
  expect tab.has_text(css(".report"), "Each home was allowed 9.9 L/h.")
  tap(tab, "Close")
  tap(tab, "New test")
  tap(tab, "Start the test")
  enter(tab, "2.69")
  tap(tab, "Ranking")
  expect shown(tab, ".allowance strong") == ["1.7 L/h"]
}

test "a doubtful row is marked, and keeps its place and its loss" {
  tab = open_short_night()
  step(tab, 2, "1.05")
  step(tab, 1, "1.29")
  tap(tab, "Ranking")
  expect shown(tab, ".score :is(h3, strong, .return-loss)") == [
    "Quarry Close", "7,828", "Return loss 9 L/h Doubtful",
    "Larkfield", "417", "Return loss 175 L/h",
    "7 stretches not cut off", "24",
  ]
}

test "a row has no return loss if a flow beside it was never due" {
  tab = open_with(["2.69", "2.45", "1", "0.88"])
  tap(tab, "Start reopening")
  tap_valve(tab, 2)
  step(tab, 3, "2.44")
  step(tab, 1, "2.70")
  expect shown(tab, banner_lines)
    == ["Listen on Quarry Close", "Losing 1,409 L/h along 180 m of main."]
  tap(tab, "Ranking")
  expect shown(tab, ".score:has(.return-loss) h3, .return-loss")
    == ["Larkfield", "Return loss 195 L/h"]
}
