import test_tabs
import ./district { Valve }
import ./driving { tap }
import ./examples { finished }
import ./planting { open_on_night }
import ./tally { Reading }

with test_tabs

test "whatever the readings, no screen puts a hyphen before a figure" (
  start: Reading,
  steps: List<(Valve, Reading)>,
  returns: List<Reading?>,
) {
  set_time_limit(120s)
  tab = open_on_night(finished(start, steps, returns))

  targets: List<Text> = ["Ranking", "Readings", "Valves", "See the report", "Copy as text"]
  for target in targets {
    tap(tab, target)
    text = tab.screen() + (tab.copied() else "")
    for digit in 0..=9 { expect not text.contains("-{digit}") }
  }
}
