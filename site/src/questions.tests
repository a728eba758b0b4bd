// A question that's left up in one tab, while another tab carries on.
import test_tabs { open_tab }
import ./driving {
  enter, open_with, overtaken, reopen_and_finish, reopen_and_skip, shown, shut_count, step, tap,
  tap_valve,
}

with test_tabs

test "an old question takes no valve out of a later test" {
  question = each("Take back valve 1?", "Have you reopened valve 1?")
  first = open_with(["4.2"])
  tap_valve(first, 1)
  if question == "Take back valve 1?" {
    tap(first, "Wrong valve")
  } else {
    enter(first, "4")
    tap_valve(first, 1)
  }

  second = open_tab("/")
  if question == "Take back valve 1?" {
    tap(second, "Enter reading")
    enter(second, "4")
  }

  reopen_and_finish(second, [1])
  tap(second, "New test")
  tap(second, "Start the test")
  enter(second, "9.2")
  step(second, 1, "3")

  expect first.is_visible(question)
  tap(first, "It's open")
  expect shown(first, ".count") == ["1 valve shut"]
  expect first.is_visible(overtaken) and not first.is_visible("Save reading")
  for tab in [first, second, first, second] {
    expect shown(tab, ".count, .verdict :is(h2, p)")
      == ["1 valve shut", "Listen on Larkfield", "Losing 6,135 L/h along 420 m of main."]
    tab.reload()
  }
}

test "an old 'Is every valve open?' doesn't offer to replace a real starting flow" {
  first = open_tab("/")
  first.store(:unsent, "step-test", "damaged")
  first.reload()
  tap(first, "Practice run")
  second = open_tab("/")
  tap(second, "Start the test")
  tap(second, "All open")
  enter(second, "9.2")

  tap(first, "All open")
  expect not first.is_visible("Save reading") and first.is_visible(overtaken)
  tap(first, "Readings")
  expect shown(first, ".reading strong") == ["9.20"]
  expect shown(first, "h1") == ["Heron Reach step test"]
}

test "she can answer afresh after a refusal, and an old question still counts a shut valve" {
  first = open_with(["2.69", "2.45"])
  tap_valve(first, 1)
  second = open_tab("/")
  step(second, 2, "1")
  tap(first, "It's open")
  expect shut_count(first) == "2" and first.is_visible(overtaken)
  tap_valve(first, 1)
  tap(first, "It's open")
  expect shut_count(first) == "1"

  tap_valve(first, 5)
  reopen_and_skip(second, 2)
  tap(first, "It's shut")
  for tab in [first, second] {
    expect shut_count(tab) == "1" and shown(tab, ".valve.shut strong") == ["5"]
  }
}
