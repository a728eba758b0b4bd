// Two tabs on one test, and a tab that has gone stale. questions.tests has a question that's left
// up.
import test_tabs { css, open_tab }
import ./driving {
  banner_box, enter, key_in, open_short_night, open_with, overtaken, scrap, shown, shut_count, step,
  tap, tap_valve,
}
import ./examples { short_night, stepped, two_am, walked_back }
import ./planting { make_stale }
import ./tally { Tally }

with test_tabs

test "two tabs can't both enter the same reading" {
  first = open_with(["4.2"])
  tap_valve(first, 1)
  key_in(first, "3")
  second = open_tab("/")
  tap(second, "Enter reading")
  enter(second, "4.1")
  expect not first.is_visible("Save reading")
  tap_valve(first, 2)
  expect first.is_visible("The last reading was 4.10 m³/h")
  expect shut_count(second) == "2"
}

test "two tabs can't both enter the same return flow" {
  first = open_short_night()
  tap_valve(first, 2)
  key_in(first, "3")
  second = open_tab("/")
  tap(second, "Enter flow")
  enter(second, "2.43")
  expect not first.is_visible("Save reading") and not first.is_visible("Enter flow")
}

test "once another tab has scrapped the test, the next one opens on Valves here too" {
  first = open_with(["4.2"])
  tap(first, "Ranking")
  scrap(open_tab("/"))
  tap(first, "Start the test")
  enter(first, "4")
  expect first.is_visible("Tap the valve you've just shut")
}

test "another tab's start doesn't dismiss the notice to open a valve again" {
  first = open_tab("/")
  tap(first, css(".marker", text: "3"))
  _ = open_with(["4.2"])
  expect first.is_visible("Open valve 3 again")
}

test "a stale tab can't finish a test in which another has shut a valve" {
  tab = open_with(["4.2"])
  make_stale(tab, stepped(4.20, [(1, 4.10)]))
  tap(tab, "Finish the test")
  expect shut_count(tab) == "1" and tab.is_visible("Start reopening")
}

test "a stale tab can't finish a blank test, which could then never begin" {
  tab = open_with(["4.2"])
  make_stale(tab, Tally())
  tap(tab, "Finish the test")
  tap(tab, "Start the test")
  enter(tab, "4")
  expect tab.is_visible("Tap the valve you've just shut")
}

test "a stale tab counts its valve once, beside the one that the other tab has counted" {
  valve = each(1, 2)
  tab = open_with(["4.2"])
  var waiting = stepped(4.20, [])
  expect waiting.shut(1, two_am())
  make_stale(tab, waiting)
  tap_valve(tab, valve)
  expect shut_count(tab) == "{valve}" and shown(tab, ".toast").is_empty()
}

test "a stale tab says that a valve isn't counted if its test has been put away" {
  tab = open_with(["4.2"])
  make_stale(tab, Tally())
  tap_valve(tab, 2)
  expect tab.is_visible("Valve 2 isn't counted as shut. Another tab has changed the test.")
}

test "a stale tab's reading isn't scored to another valve, or dropped without a word" {
  tab = open_with(["4.2"])
  tap_valve(tab, 1)
  var other = stepped(4.20, [])
  expect other.shut(5, two_am())
  if each(false, true) { expect other.record(4.10) }
  make_stale(tab, other)
  enter(tab, "1")
  expect tab.count(css("{banner_box}.found")) == 0
  expect tab.is_visible(overtaken)
}

test "a stale tab's correction doesn't overwrite a reading of another test" {
  tab = open_with(["4.2", "4.1"])
  tap(tab, "Readings")
  tap(tab, css("#reading-1"))
  make_stale(tab, stepped(9.20, [(5, 9.10)]))
  enter(tab, "4")
  expect shown(tab, ".reading strong") == ["9.20", "9.10"] and tab.is_visible(overtaken)
}

test "a stale tab that was reopening takes no valve out of another test's count" {
  tab = open_with(["4.2", "4.1"])
  tap(tab, "Start reopening")
  make_stale(tab, stepped(9.20, [(1, 9.10), (2, 8.00)]))
  tap_valve(tab, 1)
  expect shut_count(tab) == "2" and tab.is_visible(overtaken)

  // The screen has caught up, so her next tap counts.
  tap_valve(tab, 1)
  tap(tab, "It's open")
  expect shut_count(tab) == "1"
}

test "a stale tab's start doesn't offer to replace the starting flow of a test that's under way" {
  tab = open_tab("/")
  make_stale(tab, stepped(9.20, [(5, 9.10)]))
  tap(tab, each("Practice run", "Start the test"))
  expect not tab.is_visible("Save reading") and tab.is_visible(overtaken)
}

test "a stale tab's return flow is refused, even if the other test has one due" {
  tab = open_short_night()
  tap_valve(tab, 2)
  make_stale(tab, walked_back(stepped(9.20, [(5, 9.10), (7, 8.00)]), [none]))
  enter(tab, "2.43")
  expect tab.is_visible(overtaken) and tab.is_visible("Enter flow")
}

test "a stale tab's correction doesn't overwrite another tab's return flow" {
  tab = open_short_night()
  step(tab, 2, "2.43")
  tap(tab, "Readings")
  tap(tab, css("#return-1"))
  make_stale(tab, walked_back(short_night(), [2.44]))
  enter(tab, "2")
  expect shown(tab, ".return-flow strong") == ["2.44"] and tab.is_visible(overtaken)
}

test "a stale tab's valve is counted, though that discards a closing flow which it hasn't seen" {
  tab = open_short_night()
  make_stale(tab, walked_back(short_night(), [2.43, 2.68]))
  tap_valve(tab, 5)
  tap(tab, "It's shut")
  tap(tab, "Readings")
  expect shut_count(tab) == "1" and shown(tab, ".return-flow strong") == ["2.43"]
}

test "a stale tab whose reopening is refused asks for no return flow" {
  tab = open_short_night()
  make_stale(tab, walked_back(short_night(), [none]))
  tap_valve(tab, 1)
  expect shut_count(tab) == "1" and tab.is_visible(overtaken) and not tab.is_visible("Skip")
}
