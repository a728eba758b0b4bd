// A question that's left up in one tab, while another tab carries on.
import json
import test_tabs { BrowserTab, css, open_tab }
import ./district
import ./driving {
  ask_to_scrap, banner_lines, enter, open_with, overtaken, reopen_and_finish, reopen_and_skip,
  scrap, shown, shut_count, step, tap, tap_valve,
}
import ./examples { finished, short_night, stepped, walked_back }
import ./notebook { Notebook }
import ./planting { make_stale, open_on_night, open_on_text, save_in_another_tab, saved_text }

with test_tabs

test "an old question takes no valve out of a later test" {
  question = each("Take back valve 1?", "Have you reopened valve 1?")
  first = open_with(["4.2"])
  tap_valve(first, 1)
  if question == "Take back valve 1?" {
    tap(first, "Wrong valve")
  } else {
    enter(first, "4")
    tap_valve(first, 1)
  }

  second = open_tab("/")
  if question == "Take back valve 1?" {
    tap(second, "Enter reading")
    enter(second, "4")
  }

  reopen_and_finish(second, [1])
  tap(second, "New test")
  tap(second, "Start the test")
  enter(second, "9.2")
  step(second, 1, "3")

  expect first.is_visible(question)
  tap(first, "It's open")
  expect shown(first, ".count") == ["1 valve shut"]
  expect first.is_visible(overtaken) and not first.is_visible("Save reading")
  for tab in [first, second, first, second] {
    expect shown(tab, ".count, {banner_lines}")
      == ["1 valve shut", "Listen on Larkfield", "Losing 6,135 L/h along 420 m of main."]
    tab.reload()
  }
}

test "an old 'Is every valve open?' doesn't offer to replace a real starting flow" {
  first = open_on_text("damaged")
  tap(first, "Practice run")
  second = open_tab("/")
  tap(second, "Start the test")
  tap(second, "All open")
  enter(second, "9.2")

  tap(first, "All open")
  expect not first.is_visible("Save reading") and first.is_visible(overtaken)
  tap(first, "Readings")
  expect shown(first, ".reading strong") == ["9.20"]
  expect shown(first, "h1") == ["Heron Reach step test"]
}

test "she can answer afresh after a refusal, and an old question still counts a shut valve" {
  first = open_with(["2.69", "2.45"])
  tap_valve(first, 1)
  second = open_tab("/")
  step(second, 2, "1")
  tap(first, "It's open")
  expect shut_count(first) == "2" and first.is_visible(overtaken)
  tap_valve(first, 1)
  tap(first, "It's open")
  expect shut_count(first) == "1"

  tap_valve(first, 5)
  reopen_and_skip(second, 2)
  tap(first, "It's shut")
  for tab in [first, second] {
    expect shut_count(tab) == "1" and shown(tab, ".valve.shut strong") == ["5"]
  }
}

// Each way to a question whose answer puts no valve in the count.
type Question = wrong_valve | take_back | reopened | reopened_on_map | scrap | start | practice

// Returns a tab with the question up, and the answer that goes ahead.
fn open_at(question: Question) -> (BrowserTab, Text) {
  tab = match question {
    :scrap => open_on_night(stepped(4.20, []))
    :start | :practice => open_on_text("damaged")
    else => open_on_night(short_night())
  }

  taps: List<Text> = match question {
    :wrong_valve => [css("#valve-3"), "Wrong valve"]
    :take_back => ["Readings", "Take back valve 2"]
    :reopened => [css("#valve-2")]
    :reopened_on_map => [css(".marker", text: "2")]
    :scrap => ["Readings", "Scrap this test"]
    :start => ["Start the test"]
    :practice => ["Practice run"]
  }

  for target in taps { tap(tab, target) }
  match question {
    :scrap => (tab, "Scrap it")
    :start | :practice => (tab, "All open")
    else => (tab, "It's open")
  }
}

test "whatever another tab has saved since a question appeared, the answer changes nothing" {
  set_time_limit(120s)
  (tab, answer) = open_at(each(Question.all))
  since = each(
    Notebook { current: stepped(2.69, [(1, 2.45), (2, 1.01)]) },
    Notebook { current: stepped(2.69, [(1, 2.45), (2, 1.00), (3, 0.90)]) },
    Notebook { current: stepped(9.20, []), practice_leak: district.stretch_behind(3) },
    Notebook { earlier: [finished(2.69, [(1, 2.45)], [])] },
  )
  save_in_another_tab(tab, since, is_heard: each(true, false))
  tap(tab, answer)
  expect saved_text(tab) == json.encode(since)
  expect tab.is_visible(overtaken) and not tab.is_visible("Save reading")
}

test "another tab that only looks doesn't get an answer refused" {
  (tab, answer) = open_at(each(Question.all))
  saved = saved_text(tab)
  open_tab("/").reload()
  tap(tab, answer)
  expect shown(tab, ".toast").is_empty()
  expect saved_text(tab) != saved or tab.is_visible("Save reading")
}

test "a test that another tab has changed and put back counts as unchanged" {
  is_put_back = each(true, false)
  first = open_with(["2.69", "2.45"])
  tap(first, "Readings")
  tap(first, "Take back valve 1")
  second = open_tab("/")
  tap(second, "Ranking")
  tap(second, "Raise the allowance")
  if is_put_back { tap(second, "Lower the allowance") }
  tap(first, "It's open")
  if is_put_back {
    expect shown(first, ".toast").is_empty() and shown(first, ".reading strong") == ["2.69"]
    expect shut_count(first) == "0" and shut_count(second) == "0"
  } else {
    expect first.is_visible(overtaken) and shut_count(first) == "1" and shut_count(second) == "1"
  }
}

test "a valve that she says is shut is counted, whatever another tab has saved since" {
  (valve, answer) = each((2, "Still shut"), (5, "It's shut"))
  tab = open_on_night(walked_back(short_night(), [none]))
  tap_valve(tab, valve)
  save_in_another_tab(
    tab,
    Notebook { current: finished(9.20, [(2, 3.00)], []) },
    is_heard: each(true, false),
  )
  tap(tab, answer)
  expect shown(tab, ".valve.shut strong") == ["{valve}"] and shown(tab, ".toast").is_empty()
}

test "she's told if a valve is still shut but another tab has put its test away" {
  first = open_with(["4.2", "4.1"])
  reopen_and_finish(first, [1])
  tap_valve(first, 1)
  tap(open_tab("/"), "New test")
  tap(first, "Still shut")
  expect first.is_visible("Valve 1 isn't counted as shut. Another tab has changed the test.")
}

test "a stale tab doesn't scrap a test that she hasn't seen" {
  tab = open_with(["4.2"])
  ask_to_scrap(tab)
  make_stale(tab, each(stepped(9.20, []), stepped(4.20, [(1, 4.10)])))
  saved = saved_text(tab)
  tap(tab, "Scrap it")
  expect tab.is_visible(overtaken) and saved_text(tab) == saved
}

test "a question that was left up doesn't scrap the test that another tab has begun since" {
  first = open_with(["4.2"])
  ask_to_scrap(first)
  second = open_tab("/")
  scrap(second)
  tap(second, "Start the test")
  enter(second, "9.2")
  tap(first, "Scrap it")
  tap(second, "Readings")
  expect first.is_visible(overtaken) and shown(second, ".reading strong") == ["9.20"]
}

test "a valve that another tab shuts while the question is up stays in the count" {
  first = open_with(["4.2"])
  ask_to_scrap(first)
  tap_valve(open_tab("/"), 1)
  tap(first, "Scrap it")
  expect first.is_visible(overtaken) and shut_count(first) == "1"
}
