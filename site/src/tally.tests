import ./examples { stepped, two_am }

test "valves and readings take turns, beginning with the starting flow" {
  var night = Tally()
  expect not night.shut(1, two_am())
  expect night.record(6.00)
  expect not night.record(5.00)
  expect night.shut(1, two_am())
  expect night.shut_valves() == [1]
  expect night.shut(2, two_am())
  expect not night.record(5.00)
  expect night.take_back(2)
  expect night.record(6.50)
  expect not night.shut(1, two_am())
  expect night.readings == [6.00, 6.50]
}

test "the test finishes only after the last valve is reopened" {
  var night = stepped(6.00, [(1, 5.80), (2, 5.50)])
  expect not night.finish(two_am())
  expect night.reopen(1, two_am())
  expect not night.reopen(1, two_am())
  expect not night.finish(two_am())
  expect night.reopen(2, two_am())
  expect night.finish(two_am())

  expect night.mark_still_shut(2)
  expect not night.is_finished() and night.shut_valves() == [2]
}

test "reopening a valve ends the readings" {
  var night = stepped(6.00, [(1, 5.80)])
  expect night.shut(2, two_am())
  expect night.reopen(1, two_am())
  expect not night.record(5.00)
  expect night.shut_valves() == [2]
}

test "only the latest step can be taken back" {
  var night = stepped(6.00, [(1, 5.80), (2, 5.50)])
  expect not night.take_back(1)
  expect night.take_back(2)
  expect night == stepped(6.00, [(1, 5.80)])
}

test "a saved test that says it finished with a valve shut isn't believed" {
  saved = json.encode(stepped(6.00, [(1, 5.80)]))
  expect json.try_decode<Tally>(saved) == stepped(6.00, [(1, 5.80)])
  forged = saved.replace(`"allowance"`, `"finished_at":"2027-01-08T03:00:00Z","allowance"`)
  expect json.try_decode<Tally>(forged) is none
}
