import test_tabs { css }
import ./driving { enter, open_with, shown, step, tap, tap_valve }

with test_tabs

test "the map shows which streets are dry, which valves are shut and where to listen" {
  tab = open_with(["2.2", "2.1", "1.3"])
  step(tab, 4, "0.95")
  expect shown(tab, ".map .dry text") == ["Larkfield", "Quarry Close", "Beacon Hill", "Orchard Way"]
  expect shown(tab, ".map .suspect text") == ["Quarry Close"]
  tap(tab, "Start reopening")
  tap_valve(tab, 4)
  expect shown(tab, ".map .dry text") == ["Larkfield", "Quarry Close"]
  expect shown(tab, ".marker.shut") == ["1", "2"] and shown(tab, ".marker.reopened") == ["4"]
}

test "a valve can be tapped on the map" {
  tab = open_with(["4.2"])
  tap(tab, css(".marker", text: "5"))
  enter(tab, "4.1")
  expect shown(tab, ".map .dry text") == ["Mill Lane"]
  tap(tab, "Start reopening")
  tap(tab, css(".marker", text: "5"))
  expect tab.is_visible("Have you reopened valve 5?")
}
