// The warning of a flow that moved at a dry valve.
import test_tabs { css }
import ./district { Valve }
import ./driving {
  banner_lines, banner_warnings, enter, headline, open_with, reopen_and_finish, shown, step, tap,
}
import ./examples { finished }
import ./tally { Reading }

test "a wobble at one dry valve doesn't hide a large fall at another" with test_tabs {
  both = "The flow moved at valves 1 and 2, which should have been dry."
  advised: List<Text> = [
    "Listen on Beacon Hill and 2 beyond it",
    "Losing 2,791 L/h along 1,160 m of main.",
  ]
  tab = open_with(["5"])
  for (valve, flow) in [(3, "2"), (1, "1.99"), (2, "0.8")] { step(tab, valve, flow) }
  expect shown(tab, banner_lines) == advised + [both]

  tap(tab, "Readings")
  one = "The flow moved at valve 2, which should have been dry."
  for (flow, warning) in [("2.01", both), ("2", one), ("1.99", both)] {
    tap(tab, css("#reading-2"))
    enter(tab, flow)
    expect shown(tab, banner_lines) == advised + [warning]
  }

  tap(tab, "Valves")
  reopen_and_finish(tab, [2, 1, 3])
  tap(tab, "See the report")
  tap(tab, "Copy as text")
  expect shown(tab, ".report h2") == [advised[0]]
  expect tab.has_text(css(".report"), "{advised[1]} {both}")
  expect (tab.copied() else "").contains("{advised[0]}. {advised[1]} {both}")
}

test "dry valves are named in number order, whether the flow rose or fell" with test_tabs {
  tab = open_with(["5"])
  for (valve, flow) in [(4, "2"), (3, "2.01"), (2, "2"), (1, "0.8")] { step(tab, valve, flow) }
  expect shown(tab, "{headline}, {banner_warnings}") == [
    "Listen on Orchard Way and 3 beyond it",
    "The flow moved at valves 1, 2 and 3, which should have been dry.",
  ]
}

// With only a few flows, the meter often stays where it was.
type FewFlows = Reading where it <= 0.03

test "whatever the night, the warning names just the dry valves where the flow moved" (
  start: FewFlows,
  steps: List<(Valve, FewFlows)>,
) {
  night = finished(start, steps.map(((valve, flow)) => (valve, Reading(flow))), [])
  var shut = List<Valve>(), moved = List<Valve>()
  for at, closure in night.closures {
    was_dry = district.stretch_behind(closure.valve).route.any(valve => shut.has(valve))
    if was_dry and night.readings[at + 1] != night.readings[at] { moved.push(closure.valve) }
    shut.push(closure.valve)
  }

  named = warnings(night)
    .filter(warning => warning.starts_with("The flow moved at"))
    .flat_map(warning => warning.bytes.filter_map(byte => byte.to_digit(10)))
  expect named.map(Int) == moved.sorted().map(Int)
}
