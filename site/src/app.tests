import json
import test_tabs { css, wait }
import ./district { Valve }
import ./driving { enter, header_lines, open_with, scrap, shown, shut_count, step, tap, tap_valve }
import ./examples { finished, stepped, two_am }
import ./notebook { Notebook }
import ./planting { open_on_night, open_on_text, reload_on }
import ./tally { Reading, Tally }

with test_tabs

test "a reload keeps a valve that's waiting for its reading" {
  tab = open_with(["4.2", "4.1"])
  tap_valve(tab, 2)
  tab.reload()
  expect shut_count(tab) == "2"
  tap(tab, "Enter reading")
  expect tab.is_visible("After valve 2")
}

test "a phone on which an earlier build finished a blank test can begin another" {
  var blank = Tally()
  expect blank.finish(two_am())
  tab = open_on_night(blank)
  tap(tab, "New test")
  tap(tab, "Start the test")
  enter(tab, "4")
  expect tab.is_visible("Tap the valve you've just shut")
}

const unsaved = "This phone can't save. Write down the shut valves."

test "valves are still counted when the phone's storage is full, and she's warned throughout" {
  tab = open_with(["4.2"])
  expect shown(tab, "[role=alert]").is_empty()
  tab.set_storage_full(true)
  tap_valve(tab, 1)
  expect shown(tab, "[role=alert]") == [unsaved]
  always(
    () => tab.is_visible(unsaved),
    () => {
      enter(tab, "4.1")
      tab.hide()
      wait(10m)
      tab.show()
      step(tab, 2, "3.3")
    },
  )
  expect shut_count(tab) == "2"
}

test "a reload loses only what she was warned of" {
  tab = open_with(["4.2", "4.1"])
  tab.set_storage_full(true)
  tap_valve(tab, 2)
  expect shut_count(tab) == "2" and tab.is_visible(unsaved)
  tab.reload()
  expect shown(tab, ".valve.shut strong") == ["1"]
}

test "the browser asks before a reload, exactly while there's something unsaved" {
  has_room_again = each(false, true)
  tab = open_with(["4.2"])
  tab.set_storage_full(true)
  tap_valve(tab, 1)
  tab.set_storage_full(not has_room_again)
  enter(tab, "4.1")
  tab.reload()
  expect tab.browser_messages().has("Leave site?") != has_room_again
}

test "once there's room, the next change saves all that was missed, and the warning goes" {
  tab = open_with(["4.2", "4.1"])
  tab.set_storage_full(true)
  step(tab, 2, "3.3")
  tab.set_storage_full(false)
  tap_valve(tab, 3)
  expect not tab.is_visible(unsaved)
  tab.reload()
  expect shut_count(tab) == "3"
}

test "she's warned if the phone can't save that a test was scrapped" {
  tab = open_with(["4.2"])
  tab.set_storage_full(true)
  scrap(tab)
  expect tab.is_visible("Start the test") and tab.is_visible(unsaved)
  tab.reload()
  expect tab.browser_messages().has("Leave site?")
}

test "a saved test that can't be read doesn't pass for one with no valve shut" {
  tab = open_with(["4.2", "4.1"])
  reload_on(tab, "damaged")
  expect tab.has_text(css(".welcome [role=alert]"), "Check every valve by hand.")
}

const unknown_count: List<Text> = ["? valves shut", "Check every valve by hand."]

test "the count is unknown after a damaged save, until she says that every valve is open" {
  start = each("Practice run", "Start the test")
  tab = open_with(["4.2", "4.1"])
  reload_on(tab, each("damaged", ""))
  expect shown(tab, header_lines) == unknown_count
  tap(tab, start)
  tap(tab, "Not checked")
  tab.reload()
  expect shown(tab, header_lines) == unknown_count
  tap(tab, start)
  tap(tab, "All open")
  enter(tab, "4")
  expect shown(tab, header_lines) == ["0 valves shut", "Every home has water"]
}

test "scrapping the test that replaced a damaged save leaves the count known" {
  tab = open_on_text("damaged")
  tap(tab, "Start the test")
  tap(tab, "All open")
  enter(tab, "4")
  scrap(tab)
  expect shown(tab, header_lines) == ["0 valves shut", "Every home has water"]
}

test "one valve that's open again doesn't make the count known after a damaged save" {
  tab = open_on_text("damaged")
  tap(tab, css(".marker", text: "5"))
  expect tab.is_visible("Open valve 5 again") and shut_count(tab) == "?"
  tap(tab, "It's open")
  expect shown(tab, header_lines) == unknown_count
}

type StrayTap = Int where 0 <= it <= 3
type StrayTaps = List<StrayTap> where it.size <= 4

test "wherever a save with a shut valve is cut short, stray taps never get her an all-clear" (
  cut: Size,
  strays: StrayTaps,
) {
  whole = json.encode(Notebook { current: stepped(4.20, [(1, 4.10)]) })
  tab = open_on_text(whole.first_bytes(cut % whole.size))

  targets: List<Text> = ["Practice run", "Start the test", css(".marker", text: "1"), css("h1")]
  for stray in strays {
    tap(tab, targets[stray])
    tab.press("escape")
    wait(1s)
  }

  expect shown(tab, header_lines) == unknown_count
}

test "whatever the readings, no screen puts a hyphen before a figure" (
  start: Reading,
  steps: List<(Valve, Reading)>,
  returns: List<Reading?>,
) {
  set_time_limit(120s)
  tab = open_on_night(finished(start, steps, returns))

  targets: List<Text> = ["Ranking", "Readings", "Valves", "See the report", "Copy as text"]
  for target in targets {
    tap(tab, target)
    text = tab.screen() + (tab.copied() else "")
    for digit in 0..=9 { expect not text.contains("-{digit}") }
  }
}

test "the page opens again with no signal" {
  tab = open_with(["4.2", "4.1"])
  count = tab.bounding_box(css(".count strong"))
  tab.set_network(:offline)
  tab.reload()
  expect shut_count(tab) == "1"

  // Its styles have come too. Measuring also moves this test to Chromium.
  expect tab.bounding_box(css(".count strong")) == count
}
