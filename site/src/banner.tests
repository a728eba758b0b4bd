// What the banner says, and that the rest of the page goes by it.
import test_tabs { BrowserTab, css }
import ./district { Valve }
import ./driving {
  banner_lines, banner_sentences, banner_warnings, correct_return, enter, finish_short_night,
  headline, headline_and_detail, open_short_night, open_with, reopen_and_finish, reopen_and_skip,
  shown, shut_count, step, tap, tap_valve,
}
import ./examples { finished, troubled_night }
import ./planting { open_on_night }
import ./tally { Reading }

with test_tabs

// On the way out.

test "she isn't sent to listen while the mains that are still on lose more" {
  tab = open_with(["4.2", "4.1"])
  expect shown(tab, banner_lines)
    == ["The worst is still ahead", "3,145 L/h is lost in the 8 stretches not cut off."]
  tap(tab, "Start reopening")
  reopen_and_skip(tab, 1)
  expect shown(tab, banner_lines)[0] == "The worst wasn't reached"
}

test "stretches that one valve cut off together are named together" {
  tab = open_with(["4.2"])
  step(tab, 3, "1")
  expect shown(tab, banner_lines)
    == ["Listen on Beacon Hill and 2 beyond it", "Losing 2,991 L/h along 1,160 m of main."]
  step(tab, 5, "1")
  step(tab, 6, "0.5")
  tap(tab, "Ranking")
  expect shown(tab, ".score h3")[1] == "Church Street and Orchard Way"
}

test "a leak that stops at a valve which should have been dry isn't called no leak" {
  tab = open_with(["4"])
  step(tab, 3, "3.9")
  step(tab, 1, "0.7")
  expect shown(tab, banner_lines) == [
    "A drop isn't explained",
    "3,200 L/h stopped at valve 1. Check the readings and the valves.",
    "The flow moved at valve 1, which should have been dry.",
  ]
}

test "a large fall at a dry valve comes before a street that loses less" {
  (after_5, after_3, fall) = each(("4.9", "4.7", "4,000"), ("4.7", "4.5", "3,800"))
  tab = open_with(["5"])
  step(tab, 5, after_5)
  step(tab, 3, after_3)
  step(tab, 1, "0.7")
  expect shown(tab, banner_lines) == [
    "A drop isn't explained",
    "{fall} L/h stopped at valve 1. Check the readings and the valves.",
    "The flow moved at valve 1, which should have been dry.",
  ]
}

const no_clear_leak: List<Text> = ["No clear leak", "Every loss is under 100 L/h."]

test "losses under 100 L/h show only in the ranking" {
  tab = open_with(["1.02", "0.96", "0.91", "0.81", "0.69", "0.61", "0.45", "0.23", "0.03"])
  expect shown(tab, banner_lines) == no_clear_leak and shown(tab, ".map .suspect").is_empty()
  tap(tab, "Ranking")
  expect shown(tab, ".score h3, .score strong")[..2] == ["Quarry Close", "50"]
  expect tab.count(css(".score.worst")) == 0
}

test "with no loss at all, there's no sign of a leak" {
  tab = open_with(["0.9", "0.85"])
  expect shown(tab, banner_lines) == ["No sign of a leak", "The homes' allowance covers the flow."]
}

test "a street that loses 100 L/h is worth the walk" {
  tab = open_with(["1.26"])
  step(tab, 5, "1.07")
  tap(tab, "Ranking")
  for _ in 0..3 { tab.click("Raise the allowance") }
  expect shown(tab, banner_lines) == ["Listen on Mill Lane", "Losing 100 L/h along 400 m of main."]
}

test "a street that loses 99 L/h isn't" {
  tab = open_with(["1"])
  step(tab, 2, "0.86")
  tap(tab, "Ranking")
  expect shown(tab, ".working")[0] == "140 L/h, less 41 for 24 homes, over 180 m"
  expect shown(tab, banner_lines) == no_clear_leak
}

test "the banner, the map and the chart pass over a first row that isn't worth the walk" {
  tab = open_with(["1.23", "1.04", "0.91"])
  expect shown(tab, banner_lines) == ["Listen on Larkfield", "Losing 125 L/h along 420 m of main."]
  expect shown(tab, ".map .suspect text") == ["Larkfield"]
  tap(tab, "Ranking")
  expect shown(tab, ".score h3, .score strong")[..2] == ["Quarry Close", "494"]
  expect shown(tab, ".score.worst h3") == ["Larkfield"]
  tap(tab, "Readings")
  expect shown(tab, ".staircase g:has(.worst) text") == ["V1"]
}

test "the banner waits while the rest loses more than a street that ranks above it" {
  tab = open_with(["2.69", "2.45"])
  expect shown(tab, banner_lines) == [
    "The worst is still ahead",
    "1,495 L/h is lost in the 8 stretches not cut off. So far: Larkfield, 175 L/h.",
  ]
  expect shown(tab, ".map .suspect").is_empty()
  tap(tab, "Ranking")
  expect shown(tab, ".score h3, .score strong")
    == ["Larkfield", "417", "8 stretches not cut off", "401"]
  expect tab.count(css(".score.worst")) == 0
  tap(tab, "Readings")
  expect tab.count(css(".staircase .worst")) == 0
  tap(tab, "Valves")
  step(tab, 2, "1")
  expect shown(tab, banner_lines)
    == ["Listen on Quarry Close", "Losing 1,409 L/h along 180 m of main."]
}

test "the worst is still ahead after a valve that's shut too soon, until one is reopened" {
  tab = open_with(["2.69", "2.45"])
  tap_valve(tab, 2)
  tap(tab, "Close the keypad")
  tap_valve(tab, 3)
  tap(tab, "It's shut")
  expect shut_count(tab) == "3" and shown(tab, headline) == ["The worst is still ahead"]
  tap_valve(tab, 5)
  expect tab.is_visible("An earlier valve has no reading. If valve 5 is shut, it joins the count.")
  tap(tab, "It's open")
  tap(tab, "Start reopening")
  expect shown(tab, headline) == ["The worst is still ahead"]
  tap_valve(tab, 3)
  expect shut_count(tab) == "2" and shown(tab, headline) == ["The worst wasn't reached"]
}

// On the way back.

const quarry_close = "Losing 1,409 L/h along 180 m of main."
const confirmed = "{quarry_close} Confirmed: 1,389 L/h on the way back."

test "a drop that comes back is confirmed" {
  tab = open_short_night()
  step(tab, 2, "2.43")
  expect shown(tab, headline_and_detail) == ["Listen on Quarry Close", confirmed]
}

test "a street stays confirmed until its return flow is discarded" {
  (valve, answer) = each((1, "Still shut"), (5, "It's shut"))
  tab = finish_short_night()
  tap_valve(tab, valve)
  tap(tab, answer)
  expect shown(tab, banner_sentences) == [confirmed]
  tap(tab, "Readings")
  expect shown(tab, ".return-flow") == ["Return flow 2.43"]
  tap(tab, "Valves")
  step(tab, valve, "2.68")
  tap_valve(tab, 2)
  tap(tab, "Still shut")
  tap(tab, "Readings")
  expect shown(tab, banner_sentences) == [quarry_close] and shown(tab, ".return-flow").is_empty()
}

test "the banner, the map, the chart and Ranking pass over a doubtful row" {
  tab = open_short_night()
  step(tab, 2, "1.05")
  expect shown(tab, headline_and_detail)
    == ["Listen on Larkfield", "Losing 175 L/h along 420 m of main."]
  expect shown(tab, banner_warnings) == ["Too little came back at valve 2. Is it fully open?"]
  expect shown(tab, ".map .suspect text") == ["Larkfield"]
  tap(tab, "Ranking")
  expect shown(tab, ".score.worst h3") == ["Larkfield"]
  tap(tab, "Readings")
  expect shown(tab, ".staircase g:has(.worst) text") == ["V1"]
}

test "no street is marked once every drop is doubtful, and she can still finish" {
  tab = open_short_night()
  step(tab, 2, "1.05")
  step(tab, 1, "1.29")
  expect shown(tab, headline_and_detail)[1]
    == "Losing 175 L/h along 420 m of main. Confirmed: 175 L/h on the way back."
  still_dry = "The closing flow is 1,400 L/h below the start. A street may still be dry."
  expect shown(tab, banner_warnings)
    == ["Too little came back at valve 2. Is it fully open?", still_dry]
  correct_return(tab, 1, "1.14")
  expect shown(tab, headline_and_detail) == [
    "A drop didn't come back",
    "Quarry Close lost 1,409 L/h on the way out, and 99 on the way back.",
  ]
  expect shown(tab, banner_warnings)
    == ["Too little came back at valves 1 and 2. Are they fully open?", still_dry]
  for screen in ["Readings", "Ranking", "Valves"] {
    tap(tab, screen)
    expect tab.count(css(".suspect, .worst, .found")) == 0
  }

  tap(tab, "Finish the test")
  tap(tab, "New test")
  expect shown(tab, ".earlier span") == ["A drop didn't come back"]
}

// Mill Lane loses just 100 L/h, on the way out and on the way back.
fn open_mill_lane() -> BrowserTab {
  tab = open_with(["1.26"])
  step(tab, 5, "1.07")
  tap(tab, "Ranking")
  for _ in 0..3 { tab.click("Raise the allowance") }
  tap(tab, "Valves")
  tap(tab, "Start reopening")
  step(tab, 5, "1.26")
  tab
}

test "a return loss confirms a street from 100 L/h" {
  tab = open_mill_lane()
  expect shown(tab, banner_sentences)
    == ["Losing 100 L/h along 400 m of main. Confirmed: 100 L/h on the way back."]
  for (closing, back) in [("1.25", "90"), ("1.07", "−90")] {
    correct_return(tab, 0, closing)
    expect shown(tab, headline_and_detail) == [
      "A drop didn't come back",
      "Mill Lane lost 100 L/h on the way out, and {back} on the way back.",
    ]
  }
}

test "a street that was never cut off is neither confirmed nor doubted on the way back" {
  tower_road: List<Text> = ["Listen on Tower Road", "Losing 873 L/h along 300 m of main."]
  tab = open_with(["1.00"])
  step(tab, 8, "0.90")
  expect tab.is_visible("584 homes without water") and shown(tab, banner_lines) == tower_road
  tap(tab, "Start reopening")
  step(tab, 8, "1.00")
  expect shown(tab, banner_lines) == tower_road
  tap(tab, "Ranking")
  expect shown(tab, ".score :is(h3, strong, .return-loss)")
    == ["Tower Road", "2,910", "High Street and 7 beyond it", "−232", "Return loss −893 L/h"]
}

test "a doubtful row isn't the street so far" {
  tab = open_with(["2.69", "2.45"])
  tap_valve(tab, 2)
  tap(tab, "Close the keypad")
  tap_valve(tab, 2)
  tap(tab, "It's open")
  enter(tab, "2.60")
  step(tab, 1, "2.69")
  expect shown(tab, headline_and_detail)
    == ["The worst wasn't reached", "1,495 L/h is lost in the 8 stretches not cut off."]
  expect shown(tab, banner_warnings) == ["Too little came back at valve 1. Is it fully open?"]
  tap(tab, "Ranking")
  expect shown(tab, ".return-loss") == ["Return loss 25 L/h Doubtful"]
}

// Its warnings.

test "a rise is flagged, and casts doubt on the drop after it" {
  tab = open_with(["1.7", "2.2", "1.5"])
  expect shown(tab, banner_lines) == [
    "Listen on Quarry Close",
    "Losing 659 L/h along 180 m of main.",
    "This follows a rise, so it may be overstated.",
  ]
  tap(tab, "Ranking")
  expect shown(tab, ".score:has(.flagged) :is(h3, strong)") == ["Larkfield", "−1,345"]
}

test "while the banner waits, the warning of a rise goes by the rest and not by the street" {
  tab = open_with(["2.6", "2.7", "2.45"])
  expect shown(tab, banner_sentences)
    == ["1,535 L/h is lost in the 7 stretches not cut off. So far: Quarry Close, 209 L/h."]
  step(tab, 3, "2.5")
  expect shown(tab, banner_sentences) == [
    "1,689 L/h is lost in the 6 stretches not cut off. So far: Quarry Close, 209 L/h.",
    "This follows a rise, so it may be overstated.",
  ]
}

test "a drop that didn't come back gets the warning of a rise before it" {
  tab = open_with(["0.9", "1.5", "0.8"])
  tap(tab, "Start reopening")
  step(tab, 2, "0.85")
  expect shown(tab, headline_and_detail)[0] == "A drop didn't come back"
  expect shown(tab, banner_warnings)[0] == "This follows a rise, so it may be overstated."
}

test "a wobble at one dry valve doesn't hide a large fall at another" {
  both = "The flow moved at valves 1 and 2, which should have been dry."
  advised: List<Text> = [
    "Listen on Beacon Hill and 2 beyond it",
    "Losing 2,791 L/h along 1,160 m of main.",
  ]
  tab = open_with(["5"])
  for (valve, flow) in [(3, "2"), (1, "1.99"), (2, "0.8")] { step(tab, valve, flow) }
  expect shown(tab, banner_lines) == advised + [both]

  tap(tab, "Readings")
  one = "The flow moved at valve 2, which should have been dry."
  for (flow, warning) in [("2.01", both), ("2", one), ("1.99", both)] {
    tap(tab, css("#reading-2"))
    enter(tab, flow)
    expect shown(tab, banner_lines) == advised + [warning]
  }

  tap(tab, "Valves")
  reopen_and_finish(tab, [2, 1, 3])
  tap(tab, "See the report")
  tap(tab, "Copy as text")
  expect shown(tab, ".report h2") == [advised[0]]
  expect tab.has_text(css(".report"), "{advised[1]} {both}")
  expect (tab.copied() else "").contains("{advised[0]}. {advised[1]} {both}")
}

test "dry valves are named in number order, whether the flow rose or fell" {
  tab = open_with(["5"])
  for (valve, flow) in [(4, "2"), (3, "2.01"), (2, "2"), (1, "0.8")] { step(tab, valve, flow) }
  expect shown(tab, "{headline}, {banner_warnings}") == [
    "Listen on Orchard Way and 3 beyond it",
    "The flow moved at valves 1, 2 and 3, which should have been dry.",
  ]
}

// With only a few flows, the meter often stays where it was.
type FewFlows = Reading where it <= 0.03

test "whatever the night, the warning names just the dry valves where the flow moved" (
  start: FewFlows,
  steps: List<(Valve, FewFlows)>,
) {
  night = finished(start, steps.map(((valve, flow)) => (valve, Reading(flow))), [])
  var shut = List<Valve>(), moved = List<Valve>()
  for at, closure in night.closures {
    was_dry = district.stretch_behind(closure.valve).route.any(valve => shut.has(valve))
    if was_dry and night.readings[at + 1] != night.readings[at] { moved.push(closure.valve) }
    shut.push(closure.valve)
  }

  named = verdict.warnings(night)
    .filter(warning => warning.starts_with("The flow moved at"))
    .flat_map(warning => warning.bytes.filter_map(byte => byte.to_digit(10)))
  expect named.map(Int) == moved.sorted().map(Int)
}

test "the closing flow gets a warning from 200 L/h either side of the start" {
  tab = open_mill_lane()
  cases: List<(Text, Text?)> = [
    ("1.06", "The closing flow is 200 L/h below the start. A street may still be dry."),
    ("1.07", none),
    ("1.45", none),
    ("1.46", "The closing flow is 200 L/h above the start. Look for a burst."),
  ]
  for (closing, warning) in cases {
    correct_return(tab, 0, closing)
    expect shown(tab, banner_warnings).first_where(text => text.contains("closing")) == warning
  }
}

test "the closing flow gets its warning even if nothing was scored" {
  tab = open_with(["2.69"])
  tap_valve(tab, 1)
  tap(tab, "Close the keypad")
  tap(tab, "Start reopening")
  step(tab, 1, "2.45")
  expect shown(tab, headline_and_detail)[0] == "Nothing was scored"
  expect shown(tab, banner_warnings)
    == ["The closing flow is 240 L/h below the start. A street may still be dry."]
}

test "the warnings keep their order, and name the doubtful valves by number" {
  expect verdict.warnings(troubled_night()) == [
    "This follows a rise, so it may be overstated.",
    "The flow moved at valve 3, which should have been dry.",
    "Too little came back at valves 1, 2, 4 and 7. Are they fully open?",
    "The closing flow is 499,990 L/h below the start. A street may still be dry.",
  ]
}

// The rest of the page.

test "whatever was saved, the map, the chart, the report and the list follow the banner" (
  start: Reading,
  steps: List<(Valve, Reading)>,
  returns: List<Reading?>,
) {
  set_time_limit(120s)
  night = finished(start, steps, returns)
  var streets = List<Text>(), columns = List<Text>()
  if advice.advise(night) is :listen(row) {
    for stretch in row.stretches { streets.push(stretch.street) }
    if row.valve is some(valve) { columns.push("V{valve}") }
  }

  tab = open_on_night(night)
  in_banner = shown(tab, headline)
  sentences = shown(tab, banner_sentences).join(" ")
  expect in_banner[0].starts_with("Listen on") != streets.is_empty()
  expect shown(tab, ".map .suspect text") == streets
  tap(tab, "Readings")
  expect shown(tab, ".staircase g:has(.worst) text") == columns
  tap(tab, "Valves")
  tap(tab, "New test")
  if steps.is_empty() { return }

  expect shown(tab, ".earlier span") == in_banner
  tap(tab, css(".earlier"))
  expect shown(tab, ".report h2") == in_banner and tab.has_text(css(".report"), sentences)
}
