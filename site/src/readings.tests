import test_tabs { BrowserTab, css }
import ./driving {
  banner_lines, banner_warnings, enter, finish_short_night, headline, key_in, open_whole_night,
  open_with, reopen_and_finish, shown, shut_count, step, tap, tap_valve,
}

with test_tabs

// Returns the top and the height of one of the chart's blocks.
fn block(tab: BrowserTab, selector: Str) -> List<Text> {
  ["y", "height"].filter_map(name => tab.attribute(css(".staircase {selector}"), name))
}

test "a rise is kept and flagged, and the drops still balance" {
  tab = open_with(["4", "5", "2"])
  tap(tab, "Readings")
  expect shown(tab, "#reading-1 > *") == ["After valve 1", "5.00", "Larkfield", "Rose 1.00"]
  expect shown(tab, "#reading-2 > *") == ["After valve 2", "2.00", "Quarry Close", "Down 3.00"]
  expect shown(tab, ".flagged") == ["Rose 1.00"]
  expect shown(tab, ".balance dd") == ["2.00", "2.00", "4.00"]
}

test "a flow that stays at 0 is no change, and isn't flagged" {
  tab = open_with(["0"])
  tap_valve(tab, 1)
  key_in(tab, "0")
  expect shown(tab, ".preview") == ["No change"]
  tap(tab, "Save reading")
  tap(tab, "Readings")
  expect shown(tab, "#reading-1 small") == ["Larkfield", "No change"]
  expect tab.count(css(".flagged")) == 0 and shown(tab, ".balance dd") == ["0.00", "0.00", "0.00"]
  expect shown(tab, headline) == ["No sign of a leak"]
  tap(tab, "Ranking")
  expect shown(tab, ".score :is(h3, strong)")
    == ["Larkfield", "−155", "8 stretches not cut off", "−256"]
}

test "the chart draws each step to scale" {
  tab = open_with(["4", "5"])
  step(tab, 7, "1.5")
  tap(tab, "Readings")
  expect shown(tab, ".staircase text") == ["Start", "V1", "V7"]
  expect block(tab, "g:first-child .flow") == ["20", "80"]
  expect block(tab, "g:nth-child(2) .rise") == ["0", "20"]
  expect block(tab, "g:nth-child(3) .drop.worst") == ["0", "70"]
  expect block(tab, "g:nth-child(3) .flow") == ["70", "30"]
}

test "correcting a reading changes only the scores on either side of it" {
  tab = open_whole_night()
  tap(tab, "Readings")
  tap(tab, css("#reading-2"))
  expect tab.is_visible("Correcting 3.30 m³/h")
  enter(tab, "4.03")
  expect shown(tab, ".balance dd") == ["4.15", "0.05", "4.20"]
  tap(tab, "Ranking")
  expect shown(tab, ".score h3")[..4]
    == ["High Street", "Beacon Hill", "Orchard Way", "Quarry Close"]
  expect shown(tab, ".score strong")
    == ["2,523", "1,386", "163", "161", "140", "83", "77", "58", "26"]
}

test "a correction after the finish changes the banner and the report, and the test stays finished" {
  detail = "1,485 L/h is lost in the 7 stretches not cut off. So far: Larkfield, 175 L/h."
  tab = open_with(["2.69", "2.45", "1.00"])
  reopen_and_finish(tab, [2, 1])
  tap(tab, "Readings")
  tap(tab, css("#reading-2"))
  enter(tab, "2.40")
  tap(tab, "Valves")
  expect tab.is_visible("Finished, with every valve open")
  expect shown(tab, banner_lines) == ["The worst wasn't reached", detail]
  tap(tab, "See the report")
  expect shown(tab, ".report h2") == ["The worst wasn't reached"]
  expect tab.has_text(css(".report"), detail)
}

test "a correction that's abandoned changes nothing" {
  tab = open_with(["4.2", "4.1"])
  tap(tab, "Readings")
  tap(tab, css("#reading-1"))
  key_in(tab, "9")
  expect shown(tab, ".preview") == ["Rose 4.80"]
  tab.press("escape")
  expect shown(tab, ".reading strong") == ["4.20", "4.10"]
}

test "the starting flow can be corrected while a valve waits for its reading" {
  tab = open_with(["42", "4.1"])
  tap_valve(tab, 2)
  tap(tab, "Close the keypad")
  tap(tab, "Readings")
  tap(tab, css("#reading-0"))
  enter(tab, "4.2")
  expect shown(tab, ".reading strong") == ["4.20", "4.10"]
  tap(tab, "Valves")
  expect tab.is_visible("Valve 2 needs its reading")
}

test "the latest step can be taken back after its reading is saved" {
  tab = open_with(["4.2", "4.1", "3.3"])
  tap(tab, "Readings")
  tap(tab, "Take back valve 2")
  tap(tab, "It's open")
  expect shut_count(tab) == "1" and shown(tab, ".reading strong") == ["4.20", "4.10"]
}

test "a drop at a valve that had no water blames no street" {
  tab = open_with(["4.2"])
  step(tab, 3, "3.15")
  step(tab, 1, "3")
  tap(tab, "Readings")
  expect shown(tab, "#reading-2 small") == ["Already cut off", "Down 0.15"]
  expect tab.is_visible("The flow moved at valve 1, which should have been dry.")
}

test "a total of drops below zero has a minus sign" {
  tab = open_with(["4", "4.3"])
  tap(tab, "Readings")
  expect shown(tab, ".balance dd") == ["−0.30", "4.30", "4.00"]
}

test "a return flow is shown with its reading, and stays out of the chart and the balance" {
  tab = finish_short_night()
  expect tab.count(css(".flag, {banner_warnings}")) == 0
  tap(tab, "Readings")
  expect shown(tab, "#reading-0 + .return-flow") == ["Closing flow 2.68"]
  expect shown(tab, "#reading-1 + .return-flow") == ["Return flow 2.43"]
  expect shown(tab, ".balance dd") == ["1.69", "1.00", "2.69"]
  expect shown(tab, ".staircase text") == ["Start", "V1", "V2"]
}

test "a return flow can be corrected, and isn't flagged even if it's above its reading" {
  tab = finish_short_night()
  tap(tab, "Readings")
  tap(tab, css("#return-1"))
  expect shown(tab, ".heading :is(h2, p), .actions button")
    == ["Return flow", "Correcting 2.43 m³/h", "Save reading"]
  enter(tab, "999.99")
  tab.reload()
  expect tab.is_visible("Finished, with every valve open") and tab.count(css(".flag")) == 0
  tap(tab, "Readings")
  expect shown(tab, "li strong") == ["2.69", "2.68", "2.45", "999.99", "1.00"]
  expect tab.count(css(".flagged, .rise")) == 0
}
