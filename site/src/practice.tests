import test_tabs { css, open_tab }
import ./advice
import ./driving {
  banner_lines, enter_the_call, headline, open_with, reopen_and_finish, shown, tap, tap_valve,
}
import ./examples { stepped }
import ./notebook { Notebook }
import ./planting { open_on }
import ./tally { Reading }

test "wherever the leak is, she's sent there as soon as it's cut off, and never anywhere else" {
  for leak in Stretch.all {
    var steps = List<(Valve, Reading)>()
    for valve in district.valves {
      shut = district.valves[..valve]
      steps.push((valve, meter(leak, shut)))
      given = advice.advise(stepped(meter(leak, []), steps))
      if leak.has_water(shut) and valve < 8 {
        expect given is :rest_is_worse(_, _)
      } else {
        expect given is :listen(score) and score.stretches == [leak]
      }
    }
  }
}

test "a practice run finds its hidden leak, and isn't kept" with test_tabs {
  tab = open_tab("/")
  tap(tab, "Practice run")
  enter_the_call(tab)
  tab.reload()
  expect tab.is_visible("Only a practice")
  for valve in 1..=8 {
    tap_valve(tab, valve)
    enter_the_call(tab)
  }

  street = shown(tab, headline)[0].replace("Listen on ", "")
  reopen_and_finish(tab, [8, 7, 6, 5, 4, 3, 2, 1])
  expect tab.is_visible("The leak was on {street}")
  tap(tab, "See the report")
  tap(tab, "Copy as text")
  expect tab.copied() is some(report) and report.contains("(only a practice)")
  tap(tab, "Close")
  tap(tab, "New test")
  expect shown(tab, ".earlier").is_empty() and not tab.is_visible("Only a practice")
}

test "a real test that follows an abandoned practice is real" with test_tabs {
  tab = open_tab("/")
  tap(tab, "Practice run")
  tap(tab, "Close the keypad")
  tap(tab, "Start the test")
  expect shown(tab, ".radio").is_empty() and not tab.is_visible("Only a practice")
}

test "an earlier test's report isn't called a practice while one is starting" with test_tabs {
  tab = open_with(["2.69", "2.45"])
  reopen_and_finish(tab, [1])
  tap(tab, "New test")
  tap(tab, "Practice run")
  tap(tab, "Close the keypad")
  tap(tab, css(".earlier"))
  tap(tab, "Copy as text")
  expect shown(tab, "h1") == ["Only a practice"]
  expect shown(tab, ".report .quiet") == ["Heron Reach, Mar 1, 2027, 9:00 AM"]
  expect tab.copied() is some(report) and not report.contains("(only a practice)")
}

test "Sam calls the return flows too, which confirm the hidden leak" with test_tabs {
  leak = district.stretch_behind(each(1..=8))
  tab = open_on(Notebook { current: stepped(meter(leak, []), []), practice_leak: leak })
  for valve in 1..=8 {
    tap_valve(tab, valve)
    enter_the_call(tab)
  }

  tap(tab, "Start reopening")
  for valve in reverse 1..=8 {
    tap_valve(tab, valve)
    enter_the_call(tab)
  }

  banner = shown(tab, banner_lines)
  loss = banner[1].split(' ').list()[1]
  expect banner == [
    "Listen on {leak.street}",
    "Losing {loss} L/h along {leak.metres} m of main. Confirmed: {loss} L/h on the way back.",
  ]
}
