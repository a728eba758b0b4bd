import json
import test_tabs { css, open_tab, wait }
import ./district { Valve }
import ./driving {
  ask_to_scrap, banner_box, enter, header_lines, key_in, open_short_night, open_with, overtaken,
  reopen_and_finish, scrap, shown, shut_count, step, tap, tap_valve,
}
import ./examples { finished, short_night, stepped, two_am, walked_back }
import ./notebook { Notebook }
import ./planting { make_stale, open_on_night, open_on_text, reload_on, saved_text }
import ./tally { Reading, Tally }

with test_tabs

test "the counter follows each valve from the moment that it's tapped" {
  tab = open_with(["4.2"])
  expect shown(tab, header_lines) == ["0 valves shut", "Every home has water"]
  step(tab, 1, "4.1")
  wait(5m)
  tap_valve(tab, 3)
  expect shown(tab, header_lines)
    == ["2 valves shut", "123 homes without water", "First shut: 5 minutes ago"]
}

test "a reload keeps a valve that's waiting for its reading" {
  tab = open_with(["4.2", "4.1"])
  tap_valve(tab, 2)
  tab.reload()
  expect shut_count(tab) == "2"
  tap(tab, "Enter reading")
  expect tab.is_visible("After valve 2")
}

test "two tabs can't both enter the same reading" {
  first = open_with(["4.2"])
  tap_valve(first, 1)
  key_in(first, "3")
  second = open_tab("/")
  tap(second, "Enter reading")
  enter(second, "4.1")
  expect not first.is_visible("Save reading")
  tap_valve(first, 2)
  expect first.is_visible("The last reading was 4.10 m³/h")
  expect shut_count(second) == "2"
}

test "she's told if a valve is still shut but another tab has put its test away" {
  first = open_with(["4.2", "4.1"])
  reopen_and_finish(first, [1])
  tap_valve(first, 1)
  tap(open_tab("/"), "New test")
  tap(first, "Still shut")
  expect first.is_visible("Valve 1 isn't counted as shut. Another tab has changed the test.")
}

test "a stale tab can't finish a test in which another has shut a valve" {
  tab = open_with(["4.2"])
  make_stale(tab, stepped(4.20, [(1, 4.10)]))
  tap(tab, "Finish the test")
  expect shut_count(tab) == "1" and tab.is_visible("Start reopening")
}

test "a stale tab can't finish a blank test, which could then never begin" {
  tab = open_with(["4.2"])
  make_stale(tab, Tally())
  tap(tab, "Finish the test")
  tap(tab, "Start the test")
  enter(tab, "4")
  expect tab.is_visible("Tap the valve you've just shut")
}

test "a phone on which an earlier build finished a blank test can begin another" {
  var blank = Tally()
  expect blank.finish(two_am())
  tab = open_on_night(blank)
  tap(tab, "New test")
  tap(tab, "Start the test")
  enter(tab, "4")
  expect tab.is_visible("Tap the valve you've just shut")
}

test "a stale tab counts its valve once, beside the one that the other tab has counted" {
  valve = each(1, 2)
  tab = open_with(["4.2"])
  var waiting = stepped(4.20, [])
  expect waiting.shut(1, two_am())
  make_stale(tab, waiting)
  tap_valve(tab, valve)
  expect shut_count(tab) == "{valve}" and shown(tab, ".toast").is_empty()
}

test "a stale tab says that a valve isn't counted if its test has been put away" {
  tab = open_with(["4.2"])
  make_stale(tab, Tally())
  tap_valve(tab, 2)
  expect tab.is_visible("Valve 2 isn't counted as shut. Another tab has changed the test.")
}

test "a stale tab's reading isn't scored to another valve, or dropped without a word" {
  tab = open_with(["4.2"])
  tap_valve(tab, 1)
  var other = stepped(4.20, [])
  expect other.shut(5, two_am())
  if each(false, true) { expect other.record(4.10) }
  make_stale(tab, other)
  enter(tab, "1")
  expect tab.count(css("{banner_box}.found")) == 0
  expect tab.is_visible(overtaken)
}

test "a stale tab's correction doesn't overwrite a reading of another test" {
  tab = open_with(["4.2", "4.1"])
  tap(tab, "Readings")
  tap(tab, css("#reading-1"))
  make_stale(tab, stepped(9.20, [(5, 9.10)]))
  enter(tab, "4")
  expect shown(tab, ".reading strong") == ["9.20", "9.10"] and tab.is_visible(overtaken)
}

test "a stale tab that was reopening takes no valve out of another test's count" {
  tab = open_with(["4.2", "4.1"])
  tap(tab, "Start reopening")
  make_stale(tab, stepped(9.20, [(1, 9.10), (2, 8.00)]))
  tap_valve(tab, 1)
  expect shut_count(tab) == "2" and tab.is_visible(overtaken)

  // The screen has caught up, so her next tap counts.
  tap_valve(tab, 1)
  tap(tab, "It's open")
  expect shut_count(tab) == "1"
}

test "a stale tab's start doesn't offer to replace the starting flow of a test that's under way" {
  tab = open_tab("/")
  make_stale(tab, stepped(9.20, [(5, 9.10)]))
  tap(tab, each("Practice run", "Start the test"))
  expect not tab.is_visible("Save reading") and tab.is_visible(overtaken)
}

test "two tabs can't both enter the same return flow" {
  first = open_short_night()
  tap_valve(first, 2)
  key_in(first, "3")
  second = open_tab("/")
  tap(second, "Enter flow")
  enter(second, "2.43")
  expect not first.is_visible("Save reading") and not first.is_visible("Enter flow")
}

test "a stale tab's return flow is refused, even if the other test has one due" {
  tab = open_short_night()
  tap_valve(tab, 2)
  make_stale(tab, walked_back(stepped(9.20, [(5, 9.10), (7, 8.00)]), [none]))
  enter(tab, "2.43")
  expect tab.is_visible(overtaken) and tab.is_visible("Enter flow")
}

test "a stale tab's correction doesn't overwrite another tab's return flow" {
  tab = open_short_night()
  step(tab, 2, "2.43")
  tap(tab, "Readings")
  tap(tab, css("#return-1"))
  make_stale(tab, walked_back(short_night(), [2.44]))
  enter(tab, "2")
  expect shown(tab, ".return-flow strong") == ["2.44"] and tab.is_visible(overtaken)
}

test "a stale tab's valve is counted, though that discards a closing flow which it hasn't seen" {
  tab = open_short_night()
  make_stale(tab, walked_back(short_night(), [2.43, 2.68]))
  tap_valve(tab, 5)
  tap(tab, "It's shut")
  tap(tab, "Readings")
  expect shut_count(tab) == "1" and shown(tab, ".return-flow strong") == ["2.43"]
}

test "a stale tab whose reopening is refused asks for no return flow" {
  tab = open_short_night()
  make_stale(tab, walked_back(short_night(), [none]))
  tap_valve(tab, 1)
  expect shut_count(tab) == "1" and tab.is_visible(overtaken) and not tab.is_visible("Skip")
}

test "a stale tab doesn't scrap a test that she hasn't seen" {
  tab = open_with(["4.2"])
  ask_to_scrap(tab)
  make_stale(tab, each(stepped(9.20, []), stepped(4.20, [(1, 4.10)])))
  saved = saved_text(tab)
  tap(tab, "Scrap it")
  expect tab.is_visible(overtaken) and saved_text(tab) == saved
}

test "a question that was left up doesn't scrap the test that another tab has begun since" {
  first = open_with(["4.2"])
  ask_to_scrap(first)
  second = open_tab("/")
  scrap(second)
  tap(second, "Start the test")
  enter(second, "9.2")
  tap(first, "Scrap it")
  tap(second, "Readings")
  expect first.is_visible(overtaken) and shown(second, ".reading strong") == ["9.20"]
}

test "a valve that another tab shuts while the question is up stays in the count" {
  first = open_with(["4.2"])
  ask_to_scrap(first)
  tap_valve(open_tab("/"), 1)
  tap(first, "Scrap it")
  expect first.is_visible(overtaken) and shut_count(first) == "1"
}

test "once another tab has scrapped the test, the next one opens on Valves here too" {
  first = open_with(["4.2"])
  tap(first, "Ranking")
  scrap(open_tab("/"))
  tap(first, "Start the test")
  enter(first, "4")
  expect first.is_visible("Tap the valve you've just shut")
}

const unsaved = "This phone can't save. Write down the shut valves."

test "valves are still counted when the phone's storage is full, and she's warned throughout" {
  tab = open_with(["4.2"])
  expect shown(tab, "[role=alert]").is_empty()
  tab.set_storage_full(true)
  tap_valve(tab, 1)
  expect shown(tab, "[role=alert]") == [unsaved]
  always(
    () => tab.is_visible(unsaved),
    () => {
      enter(tab, "4.1")
      tab.hide()
      wait(10m)
      tab.show()
      step(tab, 2, "3.3")
    },
  )
  expect shut_count(tab) == "2"
}

test "a reload loses only what she was warned of" {
  tab = open_with(["4.2", "4.1"])
  tab.set_storage_full(true)
  tap_valve(tab, 2)
  expect shut_count(tab) == "2" and tab.is_visible(unsaved)
  tab.reload()
  expect shown(tab, ".valve.shut strong") == ["1"]
}

test "the browser asks before a reload, exactly while there's something unsaved" {
  has_room_again = each(false, true)
  tab = open_with(["4.2"])
  tab.set_storage_full(true)
  tap_valve(tab, 1)
  tab.set_storage_full(not has_room_again)
  enter(tab, "4.1")
  tab.reload()
  expect tab.browser_messages().has("Leave site?") != has_room_again
}

test "once there's room, the next change saves all that was missed, and the warning goes" {
  tab = open_with(["4.2", "4.1"])
  tab.set_storage_full(true)
  step(tab, 2, "3.3")
  tab.set_storage_full(false)
  tap_valve(tab, 3)
  expect not tab.is_visible(unsaved)
  tab.reload()
  expect shut_count(tab) == "3"
}

test "she's warned if the phone can't save that a test was scrapped" {
  tab = open_with(["4.2"])
  tab.set_storage_full(true)
  scrap(tab)
  expect tab.is_visible("Start the test") and tab.is_visible(unsaved)
  tab.reload()
  expect tab.browser_messages().has("Leave site?")
}

test "a saved test that can't be read doesn't pass for one with no valve shut" {
  tab = open_with(["4.2", "4.1"])
  reload_on(tab, "damaged")
  expect tab.has_text(css(".welcome [role=alert]"), "Check every valve by hand.")
}

const unknown_count: List<Text> = ["? valves shut", "Check every valve by hand."]

test "the count is unknown after a damaged save, until she says that every valve is open" {
  start = each("Practice run", "Start the test")
  tab = open_with(["4.2", "4.1"])
  reload_on(tab, each("damaged", ""))
  expect shown(tab, header_lines) == unknown_count
  tap(tab, start)
  tap(tab, "Not checked")
  tab.reload()
  expect shown(tab, header_lines) == unknown_count
  tap(tab, start)
  tap(tab, "All open")
  enter(tab, "4")
  expect shown(tab, header_lines) == ["0 valves shut", "Every home has water"]
}

test "scrapping the test that replaced a damaged save leaves the count known" {
  tab = open_on_text("damaged")
  tap(tab, "Start the test")
  tap(tab, "All open")
  enter(tab, "4")
  scrap(tab)
  expect shown(tab, header_lines) == ["0 valves shut", "Every home has water"]
}

test "one valve that's open again doesn't make the count known after a damaged save" {
  tab = open_on_text("damaged")
  tap(tab, css(".marker", text: "5"))
  expect tab.is_visible("Open valve 5 again") and shut_count(tab) == "?"
  tap(tab, "It's open")
  expect shown(tab, header_lines) == unknown_count
}

test "another tab's start doesn't dismiss the notice to open a valve again" {
  first = open_tab("/")
  tap(first, css(".marker", text: "3"))
  _ = open_with(["4.2"])
  expect first.is_visible("Open valve 3 again")
}

type StrayTap = Int where 0 <= it <= 3
type StrayTaps = List<StrayTap> where it.size <= 4

test "wherever a save with a shut valve is cut short, stray taps never get her an all-clear" (
  cut: Size,
  strays: StrayTaps,
) {
  whole = json.encode(Notebook { current: stepped(4.20, [(1, 4.10)]) })
  tab = open_on_text(whole.first_bytes(cut % whole.size))

  targets: List<Text> = ["Practice run", "Start the test", css(".marker", text: "1"), css("h1")]
  for stray in strays {
    tap(tab, targets[stray])
    tab.press("escape")
    wait(1s)
  }

  expect shown(tab, header_lines) == unknown_count
}

test "whatever the readings, no screen puts a hyphen before a figure" (
  start: Reading,
  steps: List<(Valve, Reading)>,
  returns: List<Reading?>,
) {
  set_time_limit(120s)
  tab = open_on_night(finished(start, steps, returns))

  targets: List<Text> = ["Ranking", "Readings", "Valves", "See the report", "Copy as text"]
  for target in targets {
    tap(tab, target)
    text = tab.screen() + (tab.copied() else "")
    for digit in 0..=9 { expect not text.contains("-{digit}") }
  }
}

test "the page opens again with no signal" {
  tab = open_with(["4.2", "4.1"])
  count = tab.bounding_box(css(".count strong"))
  tab.set_network(:offline)
  tab.reload()
  expect shut_count(tab) == "1"

  // Its styles have come too. Measuring also moves this test to Chromium.
  expect tab.bounding_box(css(".count strong")) == count
}

test "after a run of stray taps, the count matches the valves that show as shut" {
  set_time_limit(120s)
  tab = open_with(["4.2", "4.1", "4.3"])
  tab.run_random_steps(80)
  tab.reload()
  expect shut_count(tab) == "{tab.count(css(".valve.shut"))}"
}
