// The header: the count of shut valves, and what it says beside the count.
import test_tabs { BrowserTab, css, wait }
import ./district { Valve }
import ./driving {
  correct_return, header_lines, open_short_night, open_with, shown, shut_count, step, tap,
  tap_valve,
}
import ./examples { finished }
import ./planting { open_on_night, reload_on }
import ./tally { Reading }

with test_tabs

test "the counter follows each valve from the moment that it's tapped" {
  tab = open_with(["4.2"])
  expect shown(tab, header_lines) == ["0 valves shut", "Every home has water"]
  step(tab, 1, "4.1")
  wait(5m)
  tap_valve(tab, 3)
  expect shown(tab, header_lines)
    == ["2 valves shut", "123 homes without water", "First shut: 5 minutes ago"]
}

test "after a run of stray taps, the count matches the valves that show as shut" {
  set_time_limit(120s)
  tab = open_with(["4.2", "4.1", "4.3"])
  tab.run_random_steps(80)
  tab.reload()
  expect shut_count(tab) == "{tab.count(css(".valve.shut"))}"
}

const may_be_dry = "A street may still be dry"
const all_clear = "Every home has water"

// Every valve is marked reopened, but the closing flow is 1,400 L/h below the start.
fn walk_back_too_low() -> BrowserTab {
  tab = open_short_night()
  step(tab, 2, "1.05")
  step(tab, 1, "1.29")
  tab
}

test "the header warns of a dry street from a closing flow 200 L/h low, until the next test" {
  tab = walk_back_too_low()
  expect shown(tab, header_lines) == ["0 valves shut", may_be_dry]
  cases = [("2.49", may_be_dry), ("2.50", all_clear), ("2.89", all_clear), ("1.29", may_be_dry)]
  for (closing, supply) in cases {
    correct_return(tab, 0, closing)
    expect shown(tab, header_lines) == ["0 valves shut", supply]
    expect tab.is_visible(css("header.may-be-dry .caution")) == (supply == may_be_dry)
  }

  tap(tab, "Valves")
  tap(tab, "Finish the test")
  expect shown(tab, header_lines) == ["0 valves shut", may_be_dry]
  tap(tab, "New test")
  expect shown(tab, header_lines) == ["0 valves shut", all_clear]
}

test "that warning is wholly in sight on each screen of a small phone, and after a reload" {
  set_time_limit(120s)
  tab = walk_back_too_low()
  tab.resize(360, 640)
  if each(false, true) { tab.reload() }
  for screen in ["Ranking", "Readings", "Valves"] {
    tap(tab, screen)
    tab.scroll_by(css("header"), 0.0, 2000.0)
    expect shown(tab, header_lines) == ["0 valves shut", may_be_dry]
    bar = tab.bounding_box(css("header"))
    warning = tab.bounding_box(css(".supply span"))
    expect bar.y == 0.0 and 0.0 <= warning.y and warning.y + warning.height <= bar.height
    expect not tab.overflows_horizontally(css("header, .supply span"))
  }
}

test "the warning of a failed or a damaged save comes before that of a dry street" {
  tab = walk_back_too_low()
  tab.set_storage_full(true)
  tap(tab, "Finish the test")
  expect shown(tab, ".supply span") == ["This phone can't save. Write down the shut valves."]
  tab.set_storage_full(false)
  reload_on(tab, "damaged")
  expect shown(tab, header_lines) == ["? valves shut", "Check every valve by hand."]
}

fn expect_header_to_agree(tab: BrowserTab) {
  is_warned = tab.has_text(css("main, dialog"), may_be_dry)
  expect shown(tab, header_lines)
    == ["0 valves shut", if is_warned { may_be_dry } else { all_clear }]
}

test "whatever the flows, the header warns of a dry street exactly when the rest of the page does" (
  start: Reading,
  valve: Valve,
  reading: Reading,
  closing: Reading?,
) {
  set_time_limit(120s)
  tab = open_on_night(finished(start, [(valve, reading)], [closing]))
  expect_header_to_agree(tab)

  // The header stays in sight above a report, even that of an earlier test.
  targets: List<Text> = ["See the report", "Close", "New test", css(".earlier"), "Close"]
  for target in targets {
    tap(tab, target)
    expect_header_to_agree(tab)
  }
}
