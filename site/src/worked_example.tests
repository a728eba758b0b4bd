// The short night that README.md walks through. If one changes, so must the other.
import test_tabs { open_tab, wait }
import ./driving { banner_lines, enter, header_lines, shown, step, tap }

with test_tabs

test "the worked example's taps, figures and banners are just as the page gives them" {
  tab = open_tab("/")

  // A test's clock starts at 9 in the morning.
  wait(17h)
  tap(tab, "Start the test")
  enter(tab, "2.69")
  expect shown(tab, banner_lines) == ["Nothing scored yet", "Work in from the far end."]

  step(tab, 1, "2.45")
  expect shown(tab, header_lines)[..2] == ["1 valve shut", "38 homes without water"]
  expect shown(tab, banner_lines) == [
    "The worst is still ahead",
    "1,495 L/h is lost in the 8 stretches not cut off. So far: Larkfield, 175 L/h.",
  ]

  wait(5m)
  step(tab, 2, "1.00")
  losing = "Losing 1,409 L/h along 180 m of main."
  expect shown(tab, banner_lines) == ["Listen on Quarry Close", losing]
  tap(tab, "Ranking")
  expect shown(tab, ".score :is(h3, strong, .working)")[..6] == [
    "Quarry Close",
    "7,828",
    "1,450 L/h, less 41 for 24 homes, over 180 m",
    "Larkfield",
    "417",
    "240 L/h, less 65 for 38 homes, over 420 m",
  ]

  wait(5m)
  tap(tab, "Valves")
  tap(tab, "Start reopening")
  step(tab, 2, "2.43")
  confirmed = "{losing} Confirmed: 1,389 L/h on the way back."
  expect shown(tab, banner_lines) == ["Listen on Quarry Close", confirmed]

  wait(5m)
  step(tab, 1, "2.68")
  expect shown(tab, header_lines) == ["0 valves shut", "Every home has water"]

  for target in ["Finish the test", "See the report", "Copy as text"] { tap(tab, target) }
  expect tab.copied()?.replace("\u{202f}", " ") == """
    Step test of Heron Reach, Mar 2, 2027, 2:00 AM
    Listen on Quarry Close. Losing 1,409 L/h along 180 m of main. Confirmed: 1,389 L/h on the way back. The starting flow was 2.69 m³/h. The closing flow was 2.68 m³/h. Each home was allowed 1.7 L/h.

    Losses, worst first
    Quarry Close: 1,409 L/h, 7,828 per km. Return loss 1,389 L/h
    Larkfield: 175 L/h, 417 per km. Return loss 185 L/h
    7 stretches not cut off: 85 L/h, 24 per km

    Valve log
    Valve 1: shut 2:00 AM, reopened 2:15 AM, flow 2.45
    Valve 2: shut 2:05 AM, reopened 2:10 AM, flow 1.00

    Return flows, m³/h
    After valve 1: 2.45 out, 2.43 back
    Starting flow: 2.69 out, 2.68 back

    """
}
