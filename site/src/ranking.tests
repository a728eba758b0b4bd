import test_tabs { css }
import ./driving {
  banner_lines, banner_sentences, open_short_night, open_whole_night, open_with, reopen_and_skip,
  shown, step, tap, tap_valve,
}

with test_tabs

test "the ranking shows each stretch's loss for its length, and how it was worked out" {
  tab = open_whole_night()
  expect shown(tab, banner_lines)
    == ["Listen on Quarry Close", "Losing 759 L/h along 180 m of main."]
  tap(tab, "Ranking")
  expect shown(tab, ".score h3") == [
    "Quarry Close", "High Street", "Orchard Way", "Church Street", "Larkfield", "Beacon Hill",
    "Tower Road", "Mill Lane", "Wharf Side",
  ]
  expect shown(tab, ".score strong")
    == ["4,217", "2,523", "163", "140", "83", "82", "77", "58", "26"]
  expect shown(tab, ".rank")[..4] == ["1st", "2nd", "3rd", "4th"]
  expect shown(tab, ".working")[1] == "2,320 L/h, less 201 for 118 homes, over 840 m"
  expect tab.count(css(`.score:nth-child(2) .bar [style*="59%"]`)) == 1
}

test "she isn't sent to listen while the mains that are still on lose more" {
  tab = open_with(["4.2", "4.1"])
  expect shown(tab, banner_lines)
    == ["The worst is still ahead", "3,145 L/h is lost in the 8 stretches not cut off."]
  tap(tab, "Start reopening")
  reopen_and_skip(tab, 1)
  expect shown(tab, banner_lines)[0] == "The worst wasn't reached"
}

test "stretches that one valve cut off together are named together" {
  tab = open_with(["4.2"])
  step(tab, 3, "1")
  expect shown(tab, banner_lines)
    == ["Listen on Beacon Hill and 2 beyond it", "Losing 2,991 L/h along 1,160 m of main."]
  step(tab, 5, "1")
  step(tab, 6, "0.5")
  tap(tab, "Ranking")
  expect shown(tab, ".score h3")[1] == "Church Street and Orchard Way"
}

test "a rise is flagged, and casts doubt on the drop after it" {
  tab = open_with(["1.7", "2.2", "1.5"])
  expect shown(tab, banner_lines) == [
    "Listen on Quarry Close",
    "Losing 659 L/h along 180 m of main.",
    "This follows a rise, so it may be overstated.",
  ]
  tap(tab, "Ranking")
  expect shown(tab, ".score:has(.flagged) :is(h3, strong)") == ["Larkfield", "−1,345"]
}

test "the allowance decides what counts as a loss" {
  tab = open_with(["1.02", "0.95"])
  tap(tab, "Ranking")
  expect shown(tab, ".score strong") == ["12", "−1"]
  for _ in 0..3 { tab.click("Raise the allowance") }
  expect shown(tab, ".allowance p") == ["2.0 L/h allowed for each home"]
  expect shown(tab, ".score strong") == ["−14", "−47"]
  expect shown(tab, banner_lines)[0] == "No sign of a leak"
  for _ in 0..20 { tab.click("Lower the allowance") }
  expect tab.is_disabled("Lower the allowance")
  expect shown(tab, ".score h3, .score strong")
    == ["8 stretches not cut off", "255", "Larkfield", "167"]
}

test "a leak that stops at a valve which should have been dry isn't called no leak" {
  tab = open_with(["4"])
  step(tab, 3, "3.9")
  step(tab, 1, "0.7")
  expect shown(tab, banner_lines) == [
    "A drop isn't explained",
    "3,200 L/h stopped at valve 1. Check the readings and the valves.",
    "The flow moved at valve 1, which should have been dry.",
  ]
}

test "a large fall at a dry valve comes before a street that loses less" {
  (after_5, after_3, fall) = each(("4.9", "4.7", "4,000"), ("4.7", "4.5", "3,800"))
  tab = open_with(["5"])
  step(tab, 5, after_5)
  step(tab, 3, after_3)
  step(tab, 1, "0.7")
  expect shown(tab, banner_lines) == [
    "A drop isn't explained",
    "{fall} L/h stopped at valve 1. Check the readings and the valves.",
    "The flow moved at valve 1, which should have been dry.",
  ]
}

const no_clear_leak: List<Text> = ["No clear leak", "Every loss is under 100 L/h."]

test "losses under 100 L/h show only in the ranking" {
  tab = open_with(["1.02", "0.96", "0.91", "0.81", "0.69", "0.61", "0.45", "0.23", "0.03"])
  expect shown(tab, banner_lines) == no_clear_leak and shown(tab, ".map .suspect").is_empty()
  tap(tab, "Ranking")
  expect shown(tab, ".score h3, .score strong")[..2] == ["Quarry Close", "50"]
  expect tab.count(css(".score.worst")) == 0
}

test "with no loss at all, there's no sign of a leak" {
  tab = open_with(["0.9", "0.85"])
  expect shown(tab, banner_lines) == ["No sign of a leak", "The homes' allowance covers the flow."]
}

test "a street that loses 100 L/h is worth the walk" {
  tab = open_with(["1.26"])
  step(tab, 5, "1.07")
  tap(tab, "Ranking")
  for _ in 0..3 { tab.click("Raise the allowance") }
  expect shown(tab, banner_lines) == ["Listen on Mill Lane", "Losing 100 L/h along 400 m of main."]
}

test "a street that loses 99 L/h isn't" {
  tab = open_with(["1"])
  step(tab, 2, "0.86")
  tap(tab, "Ranking")
  expect shown(tab, ".working")[0] == "140 L/h, less 41 for 24 homes, over 180 m"
  expect shown(tab, banner_lines) == no_clear_leak
}

test "the banner, the map and the chart pass over a first row that isn't worth the walk" {
  tab = open_with(["1.23", "1.04", "0.91"])
  expect shown(tab, banner_lines) == ["Listen on Larkfield", "Losing 125 L/h along 420 m of main."]
  expect shown(tab, ".map .suspect text") == ["Larkfield"]
  tap(tab, "Ranking")
  expect shown(tab, ".score h3, .score strong")[..2] == ["Quarry Close", "494"]
  expect shown(tab, ".score.worst h3") == ["Larkfield"]
  tap(tab, "Readings")
  expect shown(tab, ".staircase g:has(.worst) text") == ["V1"]
}

test "the banner waits while the rest loses more than a street that ranks above it" {
  tab = open_with(["2.69", "2.45"])
  expect shown(tab, banner_lines) == [
    "The worst is still ahead",
    "1,495 L/h is lost in the 8 stretches not cut off. So far: Larkfield, 175 L/h.",
  ]
  expect shown(tab, ".map .suspect").is_empty()
  tap(tab, "Ranking")
  expect shown(tab, ".score h3, .score strong")
    == ["Larkfield", "417", "8 stretches not cut off", "401"]
  expect tab.count(css(".score.worst")) == 0
  tap(tab, "Readings")
  expect tab.count(css(".staircase .worst")) == 0
  tap(tab, "Valves")
  step(tab, 2, "1")
  expect shown(tab, banner_lines)
    == ["Listen on Quarry Close", "Losing 1,409 L/h along 180 m of main."]
}

test "while the banner waits, the warning of a rise goes by the rest and not by the street" {
  tab = open_with(["2.6", "2.7", "2.45"])
  expect shown(tab, banner_sentences)
    == ["1,535 L/h is lost in the 7 stretches not cut off. So far: Quarry Close, 209 L/h."]
  step(tab, 3, "2.5")
  expect shown(tab, banner_sentences) == [
    "1,689 L/h is lost in the 6 stretches not cut off. So far: Quarry Close, 209 L/h.",
    "This follows a rise, so it may be overstated.",
  ]
}

test "a doubtful row is marked, and keeps its place and its loss" {
  tab = open_short_night()
  step(tab, 2, "1.05")
  step(tab, 1, "1.29")
  tap(tab, "Ranking")
  expect shown(tab, ".score :is(h3, strong, .return-loss)") == [
    "Quarry Close", "7,828", "Return loss 9 L/h Doubtful",
    "Larkfield", "417", "Return loss 175 L/h",
    "7 stretches not cut off", "24",
  ]
}

test "a row has no return loss if a flow beside it was never due" {
  tab = open_with(["2.69", "2.45", "1", "0.88"])
  tap(tab, "Start reopening")
  tap_valve(tab, 2)
  step(tab, 3, "2.44")
  step(tab, 1, "2.70")
  expect shown(tab, banner_lines)
    == ["Listen on Quarry Close", "Losing 1,409 L/h along 180 m of main."]
  tap(tab, "Ranking")
  expect shown(tab, ".score:has(.return-loss) h3, .return-loss")
    == ["Larkfield", "Return loss 195 L/h"]
}
