import test_tabs { BrowserTab, css, open_tab, wait }
import ./driving { enter, open_with, shown, step, tap, tap_valve }

with test_tabs

test "the map shows which streets are dry, which valves are shut and where to listen" {
  tab = open_with(["2.2", "2.1", "1.3"])
  step(tab, 4, "0.95")
  expect shown(tab, ".map .dry text") == ["Larkfield", "Quarry Close", "Beacon Hill", "Orchard Way"]
  expect shown(tab, ".map .suspect text") == ["Quarry Close"]
  tap(tab, "Start reopening")
  tap_valve(tab, 4)
  expect shown(tab, ".map .dry text") == ["Larkfield", "Quarry Close"]
  expect shown(tab, ".marker.shut") == ["1", "2"] and shown(tab, ".marker.reopened") == ["4"]
}

test "a valve can be tapped on the map" {
  tab = open_with(["4.2"])
  tap(tab, css(".marker", text: "5"))
  enter(tab, "4.1")
  expect shown(tab, ".map .dry text") == ["Mill Lane"]
  tap(tab, "Start reopening")
  tap(tab, css(".marker", text: "5"))
  expect tab.is_visible("Have you reopened valve 5?")
}

// Presses a valve that has been shut and one that hasn't, and declines any question.
fn expect_presses_to_settle(tab: BrowserTab) {
  for valve in ["1", "8"] {
    tab.click(css(".marker", text: valve))
    expect tab.count(css(".settling")) == 1
    wait(1s)
    tab.press("escape")
    wait(10s)
  }
}

test "at any stage, taps are ignored for a moment after a valve is pressed" {
  tab = open_tab("/")
  expect_presses_to_settle(tab)
  tap(tab, "Start the test")
  enter(tab, "4.2")

  targets: List<Text> = [
    css("#valve-1"), "Close the keypad", "Start reopening", css("#valve-1"), "Skip",
    "Finish the test",
  ]
  for target in targets {
    tap(tab, target)
    expect_presses_to_settle(tab)
  }
}
