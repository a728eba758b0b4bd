import test_tabs { BrowserTab, css, wait }
import time
import ./district { Valve }
import ./driving {
  When, banner_lines, enter, finish_short_night, open_report, open_short_night, open_with,
  reopen_and_finish, reopen_and_skip, shown, step, tap,
}
import ./examples { finished, night_across, stepped, two_am }
import ./notebook { Notebook }
import ./planting { open_on, open_on_night }
import ./tally { Reading }

with test_tabs

// This test had a rise, and its last valve never got its reading.
fn uneven_night() -> Tally {
  var night = stepped(2.00, [(2, 1.20), (1, 1.25)])
  expect night.shut(5, two_am() + 10m)
  for at, valve in night.shut_valves() { expect night.reopen(valve, two_am() + 30m + 1m * at) }
  expect night.finish(two_am() + 45m)
  night
}

// Returns the rows of one of the report's tables.
fn rows(tab: BrowserTab, table: Str) -> List<Text> {
  columns = tab.count(css(".report {table} th"))
  shown(tab, ".report {table} td").chunks(columns).map(cells => cells.join(" | "))
}

test "the report logs when each valve was shut and reopened" {
  tab = open_on_night(uneven_night())
  tap(tab, "See the report")
  expect rows(tab, ".log") == [
    "2 | 2:00 AM | 2:30 AM | 1.20",
    "1 | 2:00 AM | 2:31 AM | 1.25 (rose)",
    "5 | 2:10 AM | 2:32 AM | not read",
  ]
}

test "a day without water doesn't read as ten minutes" {
  tab = open_with(["2.69", "2.45"])
  wait(24h + 10m)
  reopen_and_finish(tab, [1])
  tap(tab, "See the report")
  expect rows(tab, ".log") == ["1 | 9:00 AM | Mar 2, 2027, 9:10 AM | 2.45"]
}

fn copied_log(tab: BrowserTab) -> List<Text> {
  tap(tab, "Copy as text")
  copied = (tab.copied() else "").replace("\u{202f}", " ")
  copied.lines().filter(line => line.contains(": shut ")).map(line => "{line}")
}

test "a time after midnight by the phone's calendar gives its date, on screen and as copied" {
  (zone, midnight) = each(
    ("UTC", "2027-03-02T00:00:00Z"),
    ("Pacific/Auckland", "2027-03-02T00:00:00+13:00"),
    ("America/Los_Angeles", "2027-03-02T00:00:00-08:00"),
  )
  night = night_across(time.parse(midnight) else panic("that's a time"))
  tab = open_on_night(night, zone: zone)
  open_report(tab, each(When.all))
  expect shown(tab, ".report .quiet") == ["Heron Reach, Mar 1, 2027, 11:50 PM"]
  expect rows(tab, ".log") == [
    "1 | 11:50 PM | Mar 2, 2027, 11:55 PM | 2.45",
    "2 | Mar 2, 2027, 12:05 AM | Mar 2, 2027, 12:20 AM | 999.99 (rose)",
  ]
  expect copied_log(tab) == [
    "Valve 1: shut 11:50 PM, reopened Mar 2, 2027, 11:55 PM, flow 2.45",
    "Valve 2: shut Mar 2, 2027, 12:05 AM, reopened Mar 2, 2027, 12:20 AM, flow 999.99 (rose)",
  ]
}

type HourOfDay = Int where 0 <= it <= 23

// Returns a whole hour as an American phone shows it, given what its clock reads.
fn spelled(clock: Moment, with_date: Bool) -> Text {
  day = time.date(clock)
  month = "JanFebMarAprMayJunJulAugSepOctNovDec"[day.month * 3 - 3..day.month * 3]
  hour = clock.ms() / 1h.ms() % 24
  (if with_date { "{month} {day.day}, {day.year}, " } else { "" })
    + "{(hour + 11) % 12 + 1}:00 {if hour < 12 { "AM" } else { "PM" }}"
}

// A time may come before the first, since a phone's clock can be put back.
test "whenever a valve is worked, the log gives the date unless it's the report's own" (
  first_hour: HourOfDay,
  later_hours: (i8, i8),
  is_a_year_later: Bool,
  is_in_tokyo: Bool,
) {
  set_time_limit(120s)
  (zone, offset) = if is_in_tokyo { ("Asia/Tokyo", 9) } else { ("Pacific/Honolulu", -10) }
  began = two_am() + 1h * first_hour
  shut = began + 1h * later_hours.0
  reopened = began + 1h * later_hours.1 + 24h * if is_a_year_later { 365 } else { 0 }
  var night = stepped(2.00, [])
  expect night.shut(1, began) and night.shut(2, shut)
  expect night.reopen(1, reopened) and night.reopen(2, reopened) and night.finish(reopened)

  times = [began, shut, reopened].map(at => {
    clock = at + 1h * offset
    spelled(clock, time.date(clock) != time.date(began + 1h * offset))
  })

  tab = open_on_night(night, zone: zone)
  open_report(tab, :once_put_away)
  expect rows(tab, ".log")
    == [1, 2].map(valve => "{valve} | {times[valve - 1]} | {times[2]} | not read")
  expect copied_log(tab) == [1, 2].map(
    valve => "Valve {valve}: shut {times[valve - 1]}, reopened {times[2]}, flow not read"
  )
}

test "the report can be copied as a message" {
  tab = open_on_night(uneven_night())
  tap(tab, "See the report")
  tap(tab, "Copy as text")
  expect tab.copied()?.replace("\u{202f}", " ") == """
    Step test of Heron Reach, Jan 8, 2027, 2:00 AM
    Listen on Quarry Close. Losing 759 L/h along 180 m of main. The starting flow was 2.00 m³/h. No closing flow was taken. Each home was allowed 1.7 L/h.

    Losses, worst first
    Quarry Close: 759 L/h, 4,217 per km
    7 stretches not cut off: 335 L/h, 94 per km
    Larkfield: −115 L/h, −274 per km

    Valve log
    Valve 2: shut 2:00 AM, reopened 2:30 AM, flow 1.20
    Valve 1: shut 2:00 AM, reopened 2:31 AM, flow 1.25 (rose)
    Valve 5: shut 2:10 AM, reopened 2:32 AM, flow not read

    """
}

test "earlier tests are kept, with the newest first" {
  tab = open_with(["2", "1"])
  reopen_and_finish(tab, [1])
  tap(tab, "New test")
  tap(tab, "Start the test")
  enter(tab, "2")
  step(tab, 5, "1")
  reopen_and_finish(tab, [5])
  tap(tab, "New test")
  tab.reload()
  expect shown(tab, ".earlier span") == ["Listen on Mill Lane", "Listen on Larkfield"]
  tap(tab, css(".earlier span", text: "Listen on Larkfield"))
  expect shown(tab, ".report h2") == ["Listen on Larkfield"]
}

test "a test that shut no valve has an empty valve log, and isn't kept" {
  tab = open_with(["2"])
  tap(tab, "Finish the test")
  tap(tab, "See the report")
  expect shown(tab, ".report h2") == ["Nothing was scored"] and tab.is_visible("No valve was shut.")
  expect rows(tab, ".losses") == ["9 stretches not cut off | 980 | 236"]
  tap(tab, "Close")
  tap(tab, "New test")
  expect tab.is_visible("Start the test") and shown(tab, ".earlier").is_empty()
}

test "a test that shut no valve is dated by its finish" {
  tab = open_with(["2.00"])
  expect shown(tab, banner_lines) == ["Nothing scored yet", "Work in from the far end."]
  wait(24h + 10m)
  tap(tab, "Finish the test")
  tap(tab, "See the report")
  expect shown(tab, ".report :is(.quiet, h2)")
    == ["Heron Reach, Mar 2, 2027, 9:10 AM", "Nothing was scored"]
  expect tab.has_text(css(".report"), "No valve has a reading.")
}

test "a test that's only finished at the next shift keeps the date of its own night" {
  tab = open_with(["2", "1"])
  tap(tab, "Start reopening")
  reopen_and_skip(tab, 1)
  wait(168h)
  tap(tab, "Finish the test")
  tap(tab, "See the report")
  expect shown(tab, ".report .quiet") == ["Heron Reach, Mar 1, 2027, 9:00 AM"]
}

test "however late the last taps come, every date that's shown is that of the readings" (
  hours_to_reopen: u16,
  hours_to_finish: u16,
) {
  var night = stepped(2.00, [(1, 1.00)])
  reopened_at = two_am() + 1h * hours_to_reopen
  expect night.reopen(1, reopened_at)
  expect night.finish(reopened_at + 1h * hours_to_finish)

  tab = open_on(Notebook { earlier: [night] })
  tap(tab, css(".earlier"))
  tap(tab, "Copy as text")
  dated = shown(tab, ".earlier small, .report .quiet") + [tab.copied() else ""]
  expect dated.map(text => text.contains("Jan 8, 2027")) == [true, true, true]
}

test "the report gives both figures for each row, on screen and as copied, now or later" {
  tab = open_with(["2.69", "2.45"])
  reopen_and_finish(tab, [1])
  open_report(tab, each(When.all))
  expect shown(tab, ".report h2") == ["The worst wasn't reached"]
  expect tab.has_text(css(".report"), "So far: Larkfield, 175 L/h.")
  expect rows(tab, ".losses") == ["Larkfield | 175 | 417", "8 stretches not cut off | 1,495 | 401"]
  tap(tab, "Copy as text")
  expect (tab.copied() else "").lines()[1..6] == [
    "The worst wasn't reached. 1,495 L/h is lost in the 8 stretches not cut off. "
      + "So far: Larkfield, 175 L/h. The starting flow was 2.69 m³/h. "
      + "No closing flow was taken. Each home was allowed 1.7 L/h.",
    "",
    "Losses, worst first",
    "Larkfield: 175 L/h, 417 per km",
    "8 stretches not cut off: 1,495 L/h, 401 per km",
  ]
}

test "whatever was saved, the report shows its whole ranking, and copies the rows that it shows" (
  start: Reading,
  steps: List<(Valve, Reading)>,
  flows_back: List<Reading?>,
) {
  set_time_limit(120s)
  night = finished(start, steps, flows_back)
  tab = open_on(Notebook { earlier: [night] })
  tap(tab, css(".earlier"))
  on_screen = rows(tab, ".losses")
  expect on_screen == scores.ranking(night).map(row => {
    back =
      way_back.return_loss(night, row).map(loss => " Return loss {words.figure(loss)} L/h") else ""
    mark = if way_back.is_doubtful(night, row) { " Doubtful" } else { "" }
    "{words.place(row)}{back}{mark} | {words.figure(row.loss())} | {words.figure(row.loss_per_km())}"
  })

  // After the summary, each paragraph is a heading and the rows of one table.
  tap(tab, "Copy as text")
  copied = (tab.copied() else "").split_text("\n\n").list()
  expect copied.size == 1 + tab.count(css(".report table"))
  expect on_screen == copied[1].lines()[1..].map(line => {
    (figures, check) = line.cut_text(" per km")
    figures.replace(": ", "{(check else "").replace(".", "")} | ").replace(" L/h, ", " | ")
  })

  expect copied[2].lines().size == 1 + rows(tab, ".log").size
  expect tab.count(css(".returns tbody tr")) == night.return_flows.size
  if copied.get(3) is some(flows) { expect flows.lines().size == 1 + night.return_flows.size }
}

test "the report gives the return losses and every return flow, now or later" {
  tab = finish_short_night()
  open_report(tab, each(When.all))
  expect tab.has_text(css(".report"), "The closing flow was 2.68 m³/h.")
  expect rows(tab, ".losses") == [
    "Quarry Close Return loss 1,389 L/h | 1,409 | 7,828",
    "Larkfield Return loss 185 L/h | 175 | 417",
    "7 stretches not cut off | 85 | 24",
  ]
  expect rows(tab, ".returns") == ["After valve 1 | 2.45 | 2.43", "Starting flow | 2.69 | 2.68"]
}

test "a doubtful row is marked in the report, on screen and as copied" {
  tab = open_on_night(finished(2.69, [(1, 2.45), (2, 1.00)], [1.05, 1.29]))
  tap(tab, "See the report")
  expect rows(tab, ".losses")[0] == "Quarry Close Return loss 9 L/h Doubtful | 1,409 | 7,828"
  tap(tab, "Copy as text")
  expect (tab.copied() else "").replace("\u{202f}", " ").lines()[1..] == [
    "Listen on Larkfield. Losing 175 L/h along 420 m of main. Confirmed: 175 L/h on the way back. "
      + "Too little came back at valve 2. Is it fully open? "
      + "The closing flow is 1,400 L/h below the start. A street may still be dry. "
      + "The starting flow was 2.69 m³/h. The closing flow was 1.29 m³/h. "
      + "Each home was allowed 1.7 L/h.",
    "",
    "Losses, worst first",
    "Quarry Close: 1,409 L/h, 7,828 per km. Return loss 9 L/h. Doubtful",
    "Larkfield: 175 L/h, 417 per km. Return loss 175 L/h",
    "7 stretches not cut off: 85 L/h, 24 per km",
    "",
    "Valve log",
    "Valve 1: shut 2:00 AM, reopened 2:00 AM, flow 2.45",
    "Valve 2: shut 2:00 AM, reopened 2:00 AM, flow 1.00",
    "",
    "Return flows, m³/h",
    "After valve 1: 2.45 out, 1.05 back",
    "Starting flow: 2.69 out, 1.29 back",
  ]
}

test "she can skip every return flow and finish, and the report says that there's no closing flow" {
  tab = open_short_night()
  for valve in [2, 1] { reopen_and_skip(tab, valve) }
  tap(tab, "Finish the test")
  expect shown(tab, banner_lines)
    == ["Listen on Quarry Close", "Losing 1,409 L/h along 180 m of main."]
  expect shown(tab, ".actions button") == ["New test", "See the report"]
  tap(tab, "See the report")
  expect tab.has_text(css(".report"), "No closing flow was taken.")
}
