// What a reload keeps, and that whatever an earlier build saved still opens.
import test_tabs { css }
import ./driving { When, enter, open_report, open_with, shut_count, tap, tap_valve }
import ./examples { two_am }
import ./planting { open_on_night, open_on_text }
import ./tally { Tally }

with test_tabs

test "a reload keeps a valve that's waiting for its reading" {
  tab = open_with(["4.2", "4.1"])
  tap_valve(tab, 2)
  tab.reload()
  expect shut_count(tab) == "2"
  tap(tab, "Enter reading")
  expect tab.is_visible("After valve 2")
}

test "a phone on which an earlier build finished a blank test can begin another" {
  var blank = Tally()
  expect blank.finish(two_am())
  tab = open_on_night(blank)
  tap(tab, "New test")
  tap(tab, "Start the test")
  enter(tab, "4")
  expect tab.is_visible("Tap the valve you've just shut")
}

test "a test that was saved before there were return flows offers the one that's due" {
  saved = `{"current":{"readings":[2.69,2.45,1.00],"closures":[`
    + `{"valve":1,"shut_at":"2027-01-08T02:00:00.000Z"},`
    + `{"valve":2,"shut_at":"2027-01-08T02:05:00.000Z","reopened_at":"2027-01-08T02:10:00.000Z"}`
    + `],"allowance":1.7},"earlier":[]}`
  tab = open_on_text(saved)
  expect shut_count(tab) == "1"
  tap(tab, "Enter flow")
  expect tab.is_visible("It was 2.45 m³/h on the way out")
}

test "a test that was finished before there were return flows has none" {
  saved = `{"readings":[2.69,2.45],"closures":[`
    + `{"valve":1,"shut_at":"2027-01-08T02:00:00.000Z","reopened_at":"2027-01-08T02:10:00.000Z"}`
    + `],"finished_at":"2027-01-08T02:15:00.000Z","allowance":1.7}`
  tab = open_on_text(`{"current":` + saved + `,"earlier":[` + saved + `]}`)
  open_report(tab, each(When.all))
  expect tab.has_text(css(".report"), "No closing flow was taken.")
  expect tab.count(css(".returns, .return-loss")) == 0
}
