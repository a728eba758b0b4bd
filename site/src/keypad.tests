import test_tabs { css }
import ./driving {
  enter, key_in, open_short_night, open_with, reopen_and_skip, shown, shut_count, tap, tap_valve,
}
import ./notebook { Notebook }
import ./planting { save_in_another_tab }

with test_tabs

test "the keypad shows the drop or the rise before it's saved" {
  tab = open_with(["4.2"])
  tap_valve(tab, 1)
  expect tab.is_visible("The last reading was 4.20 m³/h")
  expect tab.is_disabled("Save reading")
  key_in(tab, "41")
  expect shown(tab, ".preview.risen") == ["Rose 36.80"]
  tab.click("Delete")
  key_in(tab, ".1")
  expect shown(tab, ".meter output, .preview") == ["4.1", "Down 0.10"]
}

test "a keyboard can enter a reading" {
  tab = open_with(["4.2"])
  tap_valve(tab, 1)
  for key in ["3", ".", "9", "backspace", "5", "enter"] { tab.press(key) }
  test_tabs.wait(1s)
  tap_valve(tab, 2)
  expect tab.is_visible("The last reading was 3.50 m³/h")
}

test "closing the keypad drops what was typed, and keeps the valve in the count" {
  tab = open_with(["4.2"])
  tap_valve(tab, 1)
  key_in(tab, "3")
  tap(tab, "Close the keypad")
  expect shut_count(tab) == "1"
  tap(tab, "Enter reading")
  expect tab.is_visible("After valve 1") and tab.is_disabled("Save reading")
}

test "a wrong valve leaves the count only once she says that it's open" {
  tab = open_with(["4.2", "4.1"])
  tap_valve(tab, 6)
  tap(tab, "Wrong valve")
  tap(tab, "Keep it")
  expect shut_count(tab) == "2"
  tap(tab, "Wrong valve")
  tap(tab, "It's open")
  expect shut_count(tab) == "1"
}

test "resetting the browser's zoom doesn't multiply the reading by ten" {
  tab = open_with(["4.2"])
  tap_valve(tab, 1)
  for key in ["4", "ctrl+0"] { tab.press(key) }
  expect shown(tab, ".meter output") == ["4"]
}

test "every key types itself, unless it's part of a shortcut" {
  tab = open_with(["4.2"])
  tap_valve(tab, 1)
  tab.press("4")
  for key in keys {
    for held in ["ctrl", "alt", "meta"] { tab.press("{held}+{key}") }
    tab.press(key)
    expect shown(tab, ".meter output") == ["4{key}"]
    tab.press("backspace")
  }
}

const heading = ".heading :is(h2, p)"

test "reopening a valve lowers the count at once, and asks for the flow that's due" {
  tab = open_short_night()
  tap_valve(tab, 2)
  expect shut_count(tab) == "1"
  expect shown(tab, heading) == ["Return flow", "It was 2.45 m³/h on the way out"]
  expect shown(tab, ".actions button") == ["Skip", "Save reading"]
  key_in(tab, "9")
  expect shown(tab, ".preview").is_empty()
  tap(tab, "Save reading")
  tap_valve(tab, 1)
  expect shut_count(tab) == "0"
  expect shown(tab, heading) == ["Closing flow", "It was 2.69 m³/h on the way out"]
}

test "no flow is asked for unless a reading had those valves shut, and a skipped one stays due" {
  tab = open_with(["2.69", "2.45", "1", "0.88"])
  tap(tab, "Start reopening")
  tap_valve(tab, 2)
  expect shown(tab, ".actions button") == ["Reopen 2 to finish"]
  tap_valve(tab, 3)
  expect tab.is_visible("It was 2.45 m³/h on the way out")
  tap(tab, "Skip")
  tab.reload()
  tap(tab, "Enter flow")
  enter(tab, "2.44")
  expect shown(tab, ".actions button") == ["Reopen 1 to finish"]
}

test "the keypad doesn't go on asking for a return flow once the map has changed the count" {
  (valve, answer) = each(("2", "Still shut"), ("5", "It's shut"))
  tab = open_short_night()
  tap_valve(tab, 2)
  tap(tab, css(".marker", text: valve))
  tap(tab, answer)
  expect tab.is_visible("Reopen 2 to finish")
  expect not tab.is_visible("Save reading") and not tab.is_visible("Enter flow")
}

test "a correction outlasts a valve that's still shut, but not one that's new to the test" {
  (valve, answer, typed) = each(("2", "Still shut", "9"), ("5", "It's shut", ""))
  tab = open_short_night()
  reopen_and_skip(tab, 2)
  tap(tab, "Readings")
  tap(tab, css("#reading-1"))
  key_in(tab, "9")
  tap(tab, css(".marker", text: valve))
  tap(tab, answer)
  expect shut_count(tab) == "2" and shown(tab, ".meter output").join("") == typed
}

test "the keypad doesn't go on asking for a return flow if its test has gone" {
  (valve, answer) = each(("2", "Still shut"), ("5", "It's shut"))
  tab = open_short_night()
  tap_valve(tab, 2)
  tap(tab, css(".marker", text: valve))
  save_in_another_tab(tab, Notebook {}, is_heard: each(true, false))
  tap(tab, answer)
  expect tab.is_visible("Valve {valve} isn't counted as shut. Another tab has changed the test.")
  expect tab.is_visible("Start the test") and not tab.is_visible("Save reading")
}

test "what was typed for one return flow isn't carried over to the next" {
  tab = open_short_night()
  tap_valve(tab, 2)
  key_in(tab, "2.43")
  tap(tab, css(".marker", text: "1"))
  tap(tab, "It's open")
  expect tab.is_visible("Closing flow") and tab.is_disabled("Save reading")
}
