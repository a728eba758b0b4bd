// A save that can't be read, which loses the count.
import json
import test_tabs { css, wait }
import ./driving { enter, header_lines, open_with, scrap, shown, shut_count, tap }
import ./examples { stepped }
import ./notebook { Notebook }
import ./planting { open_on_text, reload_on }

with test_tabs

test "a saved test that can't be read doesn't pass for one with no valve shut" {
  tab = open_with(["4.2", "4.1"])
  reload_on(tab, "damaged")
  expect tab.has_text(css(".welcome [role=alert]"), "Check every valve by hand.")
}

const unknown_count: List<Text> = ["? valves shut", "Check every valve by hand."]

test "the count is unknown after a damaged save, until she says that every valve is open" {
  start = each("Practice run", "Start the test")
  tab = open_with(["4.2", "4.1"])
  reload_on(tab, each("damaged", ""))
  expect shown(tab, header_lines) == unknown_count
  tap(tab, start)
  tap(tab, "Not checked")
  tab.reload()
  expect shown(tab, header_lines) == unknown_count
  tap(tab, start)
  tap(tab, "All open")
  enter(tab, "4")
  expect shown(tab, header_lines) == ["0 valves shut", "Every home has water"]
}

test "scrapping the test that replaced a damaged save leaves the count known" {
  tab = open_on_text("damaged")
  tap(tab, "Start the test")
  tap(tab, "All open")
  enter(tab, "4")
  scrap(tab)
  expect shown(tab, header_lines) == ["0 valves shut", "Every home has water"]
}

test "one valve that's open again doesn't make the count known after a damaged save" {
  tab = open_on_text("damaged")
  tap(tab, css(".marker", text: "5"))
  expect tab.is_visible("Open valve 5 again") and shut_count(tab) == "?"
  tap(tab, "It's open")
  expect shown(tab, header_lines) == unknown_count
}

type StrayTap = Int where 0 <= it <= 3
type StrayTaps = List<StrayTap> where it.size <= 4

test "wherever a save with a shut valve is cut short, stray taps never get her an all-clear" (
  cut: Size,
  strays: StrayTaps,
) {
  whole = json.encode(Notebook { current: stepped(4.20, [(1, 4.10)]) })
  tab = open_on_text(whole.first_bytes(cut % whole.size))

  targets: List<Text> = ["Practice run", "Start the test", css(".marker", text: "1"), css("h1")]
  for stray in strays {
    tap(tab, targets[stray])
    tab.press("escape")
    wait(1s)
  }

  expect shown(tab, header_lines) == unknown_count
}
