import test_tabs { css }
import ./driving { enter, key_in, open_with, shown, shut_count, tap, tap_valve }

with test_tabs

test "the keypad shows the drop or the rise before it's saved" {
  tab = open_with(["4.2"])
  tap_valve(tab, 1)
  expect tab.is_visible("The last reading was 4.20 m³/h")
  expect tab.is_disabled("Save reading")
  key_in(tab, "41")
  expect shown(tab, ".preview.risen") == ["Rose 36.80"]
  tab.click("Delete")
  key_in(tab, ".1")
  expect shown(tab, ".meter output, .preview") == ["4.1", "Down 0.10"]
}

test "a keyboard can enter a reading" {
  tab = open_with(["4.2"])
  tap_valve(tab, 1)
  for key in ["3", ".", "9", "backspace", "5", "enter"] { tab.press(key) }
  test_tabs.wait(1s)
  tap_valve(tab, 2)
  expect tab.is_visible("The last reading was 3.50 m³/h")
}

test "closing the keypad drops what was typed, and keeps the valve in the count" {
  tab = open_with(["4.2"])
  tap_valve(tab, 1)
  key_in(tab, "3")
  tap(tab, "Close the keypad")
  expect shut_count(tab) == "1"
  tap(tab, "Enter reading")
  expect tab.is_visible("After valve 1") and tab.is_disabled("Save reading")
}

test "a wrong valve leaves the count only once she says that it's open" {
  tab = open_with(["4.2", "4.1"])
  tap_valve(tab, 6)
  tap(tab, "Wrong valve")
  tap(tab, "Keep it")
  expect shut_count(tab) == "2"
  tap(tab, "Wrong valve")
  tap(tab, "It's open")
  expect shut_count(tab) == "1"
}

test "resetting the browser's zoom doesn't multiply the reading by ten" {
  tab = open_with(["4.2"])
  tap_valve(tab, 1)
  for key in ["4", "ctrl+0"] { tab.press(key) }
  expect shown(tab, ".meter output") == ["4"]
}

test "every key types itself, unless it's part of a shortcut" {
  tab = open_with(["4.2"])
  tap_valve(tab, 1)
  tab.press("4")
  for key in keys {
    for held in ["ctrl", "alt", "meta"] { tab.press("{held}+{key}") }
    tab.press(key)
    expect shown(tab, ".meter output") == ["4{key}"]
    tab.press("backspace")
  }
}
