// A phone that has no room to save.
import test_tabs { wait }
import ./driving { enter, open_with, scrap, shown, shut_count, step, tap_valve }

with test_tabs

const unsaved = "This phone can't save. Write down the shut valves."

test "valves are still counted when the phone's storage is full, and she's warned throughout" {
  tab = open_with(["4.2"])
  expect shown(tab, "[role=alert]").is_empty()
  tab.set_storage_full(true)
  tap_valve(tab, 1)
  expect shown(tab, "[role=alert]") == [unsaved]
  always(
    () => tab.is_visible(unsaved),
    () => {
      enter(tab, "4.1")
      tab.hide()
      wait(10m)
      tab.show()
      step(tab, 2, "3.3")
    },
  )
  expect shut_count(tab) == "2"
}

test "a reload loses only what she was warned of" {
  tab = open_with(["4.2", "4.1"])
  tab.set_storage_full(true)
  tap_valve(tab, 2)
  expect shut_count(tab) == "2" and tab.is_visible(unsaved)
  tab.reload()
  expect shown(tab, ".valve.shut strong") == ["1"]
}

test "the browser asks before a reload, exactly while there's something unsaved" {
  has_room_again = each(false, true)
  tab = open_with(["4.2"])
  tab.set_storage_full(true)
  tap_valve(tab, 1)
  tab.set_storage_full(not has_room_again)
  enter(tab, "4.1")
  tab.reload()
  expect tab.browser_messages().has("Leave site?") != has_room_again
}

test "once there's room, the next change saves all that was missed, and the warning goes" {
  tab = open_with(["4.2", "4.1"])
  tab.set_storage_full(true)
  step(tab, 2, "3.3")
  tab.set_storage_full(false)
  tap_valve(tab, 3)
  expect not tab.is_visible(unsaved)
  tab.reload()
  expect shut_count(tab) == "3"
}

test "she's warned if the phone can't save that a test was scrapped" {
  tab = open_with(["4.2"])
  tab.set_storage_full(true)
  scrap(tab)
  expect tab.is_visible("Start the test") and tab.is_visible(unsaved)
  tab.reload()
  expect tab.browser_messages().has("Leave site?")
}
