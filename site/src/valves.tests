import test_tabs { css }
import ./driving {
  banner_sentences, enter, finish_short_night, header_lines, open_with, reopen_and_skip, shown,
  shut_count, step, tap, tap_valve,
}

with test_tabs

const suggested = ".valve[aria-current=step] strong"

test "the test finishes only when every shut valve is marked reopened" {
  tab = open_with(["4.2", "4.1", "3.3", "3.15"])
  expect shown(tab, suggested) == ["4"]
  tap(tab, "Start reopening")
  expect shown(tab, suggested) == ["3"]
  expect tab.is_disabled("Reopen 3 to finish")
  reopen_and_skip(tab, 3)
  tap_valve(tab, 1)
  expect shown(tab, ".valve small")[..4] == ["reopened", "shut", "reopened", "open"]
  expect shut_count(tab) == "1" and tab.is_visible("24 homes without water")
  tab.reload()
  expect tab.is_disabled("Reopen 1 to finish")
  reopen_and_skip(tab, 2)
  tap(tab, "Finish the test")
  expect shut_count(tab) == "0" and tab.is_visible("Finished, with every valve open")
}

test "a valve that was marked reopened by mistake goes back in the count, even after the finish" {
  tab = open_with(["4.2", "4.1"])
  tap(tab, "Start reopening")
  reopen_and_skip(tab, 1)
  tap(tab, "Finish the test")
  tap_valve(tab, 1)
  tap(tab, "It's open")
  expect shut_count(tab) == "0"
  tap_valve(tab, 1)
  tap(tab, "Still shut")
  expect shut_count(tab) == "1" and tab.is_disabled("Reopen 1 to finish")
}

test "a stray tap on a shut valve doesn't reopen it" {
  tab = open_with(["4.2", "4.1"])
  tap_valve(tab, 1)
  tap(tab, "Still shut")
  expect shut_count(tab) == "1"
  tap_valve(tab, 1)
  tap(tab, "It's open")
  expect shut_count(tab) == "0"
}

test "she can go back to testing until the first valve is reopened" {
  tab = open_with(["4.2", "4.1"])
  tap(tab, "Start reopening")
  tap_valve(tab, 2)
  expect tab.is_visible("You're reopening now. If valve 2 is shut, it joins the count.")
  tap(tab, "It's open")
  expect shut_count(tab) == "1"
  tap(tab, "Keep testing")
  step(tab, 2, "3.3")
  tap(tab, "Start reopening")
  tap_valve(tab, 2)
  expect not tab.is_visible("Keep testing")
}

test "if a reading never comes, she can't go on, but can still reopen and finish" {
  tab = open_with(["4.2"])
  tap_valve(tab, 1)
  tap(tab, "Close the keypad")
  tap_valve(tab, 2)
  expect tab.is_visible("Valve 1 still needs its reading. If valve 2 is shut, it joins the count.")
  tap(tab, "It's open")
  tap(tab, "Start reopening")
  reopen_and_skip(tab, 1)
  tap(tab, "Finish the test")
  expect tab.is_visible("Finished, with every valve open")
}

test "a valve that's already dry isn't suggested" {
  tab = open_with(["4.2"])
  step(tab, 3, "3.15")
  expect shown(tab, suggested) == ["4"]
  step(tab, 8, "0.05")
  expect shown(tab, suggested).is_empty() and tab.is_visible("There's nothing left to cut off")
}

test "a valve whose reading rose has a flag until that's corrected" {
  tab = open_with(["4.2", "4.1", "33"])
  expect shown(tab, ".valve:has(.flag) strong") == ["2"]
  tap(tab, "Readings")
  tap(tab, css("#reading-2"))
  enter(tab, "3.3")
  tap(tab, "Valves")
  expect tab.count(css(".flag")) == 0
}

test "reopening goes by the order of shutting, and not by the valves' numbers" {
  tab = open_with(["4.2"])
  step(tab, 5, "4.1")
  test_tabs.wait(10m)
  step(tab, 2, "3.3")
  test_tabs.wait(3m)
  tap(tab, "Start reopening")
  expect shown(tab, suggested) == ["2"]
  tap_valve(tab, 5)
  expect shown(tab, ".supply time") == ["3 minutes ago"]
}

test "a stray tap before the start or after the finish counts no valve, and she's told why" {
  tab = test_tabs.open_tab("/")
  tap(tab, css(".marker", text: "5"))
  test_tabs.wait(1m)
  expect shown(tab, "dialog :is(h2, p, button), .toast") == [
    "Open valve 5 again",
    "The starting flow needs every valve open. Valve 5 isn't in the count.",
    "It's open",
  ]
  tap(tab, "It's open")
  expect tab.count(css("dialog")) == 0 and shut_count(tab) == "0"
  tap(tab, "Start the test")
  enter(tab, "4.2")
  tap(tab, "Finish the test")
  tap_valve(tab, 2)
  expect tab.is_visible("This test has finished. If valve 2 is shut, it joins the count.")
  tap(tab, "It's open")
  expect shut_count(tab) == "0"
}

test "a valve that's shut before the last one has its reading holds up the finish" {
  tab = open_with(["4.2"])
  tap_valve(tab, 1)
  tap(tab, "Close the keypad")
  tap_valve(tab, 2)
  tap(tab, "It's shut")
  tab.reload()
  tap(tab, "Start reopening")
  tap_valve(tab, 1)
  expect shown(tab, header_lines)[..2] == ["1 valve shut", "24 homes without water"]
  expect tab.is_disabled("Reopen 1 to finish")
}

test "the readings go on once the valves that were shut too soon are taken back" {
  tab = open_with(["4.2"])
  tap_valve(tab, 1)
  for valve in ["2", "5"] {
    tap(tab, css(".marker", text: valve))
    tap(tab, "It's shut")
  }

  for valve in [5, 2] {
    expect tab.is_visible("No reading while valve {valve} is shut")
    tap(tab, "Take back valve {valve}")
    tap(tab, "It's open")
  }

  tap(tab, "Enter reading")
  enter(tab, "1")
  expect shut_count(tab) == "1" and tab.is_visible("Listen on Larkfield")
}

test "a valve that's shut during or after the reopening is counted, and changes no score" {
  tab = open_with(["4.2", "1"])
  tap(tab, "Start reopening")
  reopen_and_skip(tab, 1)
  if each(false, true) { tap(tab, "Finish the test") }
  tap_valve(tab, 7)
  tap(tab, "It's shut")
  expect tab.is_disabled("Reopen 1 to finish") and tab.is_visible("130 homes without water")
  expect shown(tab, banner_sentences) == ["Losing 3,135 L/h along 420 m of main."]
}

const slip = "It's marked as reopened. If that was a slip, it goes back in the count."

test "she's warned of the return flows that a valve which is still shut discards" {
  tab = finish_short_night()
  tap_valve(tab, 1)
  expect tab.is_visible("{slip} That discards 1 return flow.")
  tap(tab, "Still shut")
  expect shut_count(tab) == "1" and not tab.is_visible("Enter flow")
  step(tab, 1, "2.68")
  for answer in ["It's open", "Still shut"] {
    tap_valve(tab, 2)
    expect tab.is_visible("{slip} That discards 2 return flows.")
    tap(tab, answer)
  }

  tap_valve(tab, 1)
  expect tab.is_visible(slip)
}

test "a new valve discards only the closing flow, which is due again once it's reopened" {
  tab = finish_short_night()
  tap_valve(tab, 5)
  expect tab.is_visible(
    "This test has finished. If valve 5 is shut, it joins the count. That discards 1 return flow."
  )
  tap(tab, "It's shut")
  expect shown(tab, ".actions button") == ["Reopen 1 to finish"]
  tap_valve(tab, 5)
  expect tab.is_visible("Closing flow")
}

test "reopening a valve that has no reading asks for the latest reading's return flow" {
  tab = open_with(["2.69", "2.45"])
  tap_valve(tab, 2)
  tap(tab, "Close the keypad")
  tap_valve(tab, 2)
  expect tab.is_visible("Once a valve is reopened, no more drops are scored.")
  tap(tab, "It's open")
  expect tab.is_visible("It was 2.45 m³/h on the way out")
}
