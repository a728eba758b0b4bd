// What the banner says on the way back. ranking.tests has what it says on the way out.
import test_tabs { BrowserTab, css }
import ./driving {
  banner_sentences, banner_warnings, correct_return, enter, finish_short_night, headline_and_detail,
  open_short_night, open_with, shown, step, tap, tap_valve,
}
import ./examples { troubled_night }

with test_tabs

const quarry_close = "Losing 1,409 L/h along 180 m of main."
const confirmed = "{quarry_close} Confirmed: 1,389 L/h on the way back."

test "a drop that comes back is confirmed" {
  tab = open_short_night()
  step(tab, 2, "2.43")
  expect shown(tab, headline_and_detail) == ["Listen on Quarry Close", confirmed]
}

test "a street stays confirmed until its return flow is discarded" {
  (valve, answer) = each((1, "Still shut"), (5, "It's shut"))
  tab = finish_short_night()
  tap_valve(tab, valve)
  tap(tab, answer)
  expect shown(tab, banner_sentences) == [confirmed]
  tap(tab, "Readings")
  expect shown(tab, ".return-flow") == ["Return flow 2.43"]
  tap(tab, "Valves")
  step(tab, valve, "2.68")
  tap_valve(tab, 2)
  tap(tab, "Still shut")
  tap(tab, "Readings")
  expect shown(tab, banner_sentences) == [quarry_close] and shown(tab, ".return-flow").is_empty()
}

test "the banner, the map, the chart and Ranking pass over a doubtful row" {
  tab = open_short_night()
  step(tab, 2, "1.05")
  expect shown(tab, headline_and_detail)
    == ["Listen on Larkfield", "Losing 175 L/h along 420 m of main."]
  expect shown(tab, banner_warnings) == ["Too little came back at valve 2. Is it fully open?"]
  expect shown(tab, ".map .suspect text") == ["Larkfield"]
  tap(tab, "Ranking")
  expect shown(tab, ".score.worst h3") == ["Larkfield"]
  tap(tab, "Readings")
  expect shown(tab, ".staircase g:has(.worst) text") == ["V1"]
}

test "no street is marked once every drop is doubtful, and she can still finish" {
  tab = open_short_night()
  step(tab, 2, "1.05")
  step(tab, 1, "1.29")
  expect shown(tab, headline_and_detail)[1]
    == "Losing 175 L/h along 420 m of main. Confirmed: 175 L/h on the way back."
  still_dry = "The closing flow is 1,400 L/h below the start. A street may still be dry."
  expect shown(tab, banner_warnings)
    == ["Too little came back at valve 2. Is it fully open?", still_dry]
  correct_return(tab, 1, "1.14")
  expect shown(tab, headline_and_detail) == [
    "A drop didn't come back",
    "Quarry Close lost 1,409 L/h on the way out, and 99 on the way back.",
  ]
  expect shown(tab, banner_warnings)
    == ["Too little came back at valves 1 and 2. Are they fully open?", still_dry]
  for screen in ["Readings", "Ranking", "Valves"] {
    tap(tab, screen)
    expect tab.count(css(".suspect, .worst, .found")) == 0
  }

  tap(tab, "Finish the test")
  tap(tab, "New test")
  expect shown(tab, ".earlier span") == ["A drop didn't come back"]
}

// Mill Lane loses just 100 L/h, on the way out and on the way back.
fn open_mill_lane() -> BrowserTab {
  tab = open_with(["1.26"])
  step(tab, 5, "1.07")
  tap(tab, "Ranking")
  for _ in 0..3 { tab.click("Raise the allowance") }
  tap(tab, "Valves")
  tap(tab, "Start reopening")
  step(tab, 5, "1.26")
  tab
}

test "a return loss confirms a street from 100 L/h" {
  tab = open_mill_lane()
  expect shown(tab, banner_sentences)
    == ["Losing 100 L/h along 400 m of main. Confirmed: 100 L/h on the way back."]
  for (closing, back) in [("1.25", "90"), ("1.07", "−90")] {
    correct_return(tab, 0, closing)
    expect shown(tab, headline_and_detail) == [
      "A drop didn't come back",
      "Mill Lane lost 100 L/h on the way out, and {back} on the way back.",
    ]
  }
}

test "the closing flow gets a warning from 200 L/h either side of the start" {
  tab = open_mill_lane()
  cases: List<(Text, Text?)> = [
    ("1.06", "The closing flow is 200 L/h below the start. A street may still be dry."),
    ("1.07", none),
    ("1.45", none),
    ("1.46", "The closing flow is 200 L/h above the start. Look for a burst."),
  ]
  for (closing, warning) in cases {
    correct_return(tab, 0, closing)
    expect shown(tab, banner_warnings).first_where(text => text.contains("closing")) == warning
  }
}

test "the closing flow gets its warning even if nothing was scored" {
  tab = open_with(["2.69"])
  tap_valve(tab, 1)
  tap(tab, "Close the keypad")
  tap(tab, "Start reopening")
  step(tab, 1, "2.45")
  expect shown(tab, headline_and_detail)[0] == "Nothing was scored"
  expect shown(tab, banner_warnings)
    == ["The closing flow is 240 L/h below the start. A street may still be dry."]
}

test "the warnings keep their order, and name the doubtful valves by number" {
  expect words.warnings(troubled_night()) == [
    "This follows a rise, so it may be overstated.",
    "The flow moved at valve 3, which should have been dry.",
    "Too little came back at valves 1, 2, 4 and 7. Are they fully open?",
    "The closing flow is 499,990 L/h below the start. A street may still be dry.",
  ]
}

test "a doubtful row isn't the street so far" {
  tab = open_with(["2.69", "2.45"])
  tap_valve(tab, 2)
  tap(tab, "Close the keypad")
  tap_valve(tab, 2)
  tap(tab, "It's open")
  enter(tab, "2.60")
  step(tab, 1, "2.69")
  expect shown(tab, headline_and_detail)
    == ["The worst wasn't reached", "1,495 L/h is lost in the 8 stretches not cut off."]
  expect shown(tab, banner_warnings) == ["Too little came back at valve 1. Is it fully open?"]
  tap(tab, "Ranking")
  expect shown(tab, ".return-loss") == ["Return loss 25 L/h Doubtful"]
}

test "a drop that didn't come back gets the warning of a rise before it" {
  tab = open_with(["0.9", "1.5", "0.8"])
  tap(tab, "Start reopening")
  step(tab, 2, "0.85")
  expect shown(tab, headline_and_detail)[0] == "A drop didn't come back"
  expect shown(tab, banner_warnings)[0] == "This follows a rise, so it may be overstated."
}
