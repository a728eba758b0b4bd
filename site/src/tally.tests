import ./examples { short_night, stepped, two_am, walked_back }

test "valves and readings take turns, beginning with the starting flow" {
  var night = Tally()
  expect not night.shut(1, two_am())
  expect night.record(6.00)
  expect not night.record(5.00)
  expect night.shut(1, two_am())
  expect night.shut_valves() == [1]
  expect night.shut(2, two_am())
  expect not night.record(5.00)
  expect night.take_back(2)
  expect night.record(6.50)
  expect not night.shut(1, two_am())
  expect night.readings == [6.00, 6.50]
}

test "the test finishes only after the last valve is reopened" {
  var night = stepped(6.00, [(1, 5.80), (2, 5.50)])
  expect not night.finish(two_am())
  expect night.reopen(1, two_am())
  expect not night.reopen(1, two_am())
  expect not night.finish(two_am())
  expect night.reopen(2, two_am())
  expect night.finish(two_am())

  expect night.mark_still_shut(2)
  expect not night.is_finished() and night.shut_valves() == [2]
}

test "reopening a valve ends the readings" {
  var night = stepped(6.00, [(1, 5.80)])
  expect night.shut(2, two_am())
  expect night.reopen(1, two_am())
  expect not night.record(5.00)
  expect night.shut_valves() == [2]
}

test "only the latest step can be taken back" {
  var night = stepped(6.00, [(1, 5.80), (2, 5.50)])
  expect not night.take_back(1)
  expect night.take_back(2)
  expect night == stepped(6.00, [(1, 5.80)])
}

test "a saved test that says it finished with a valve shut isn't believed" {
  saved = json.encode(stepped(6.00, [(1, 5.80)]))
  expect json.try_decode<Tally>(saved) == stepped(6.00, [(1, 5.80)])
  forged = saved.replace(`"allowance"`, `"finished_at":"2027-01-08T03:00:00Z","allowance"`)
  expect json.try_decode<Tally>(forged) is none
}

test "a return flow is due only while the shut valves are exactly its reading's" {
  var night = stepped(2.69, [(1, 2.45), (2, 1.00), (3, 0.88)])
  expect night.due_return() is none
  expect night.reopen(2, two_am()) and night.due_return() is none
  expect night.reopen(3, two_am()) and night.due_return() == 1
  expect not night.record_return(2, 2.44) and not night.correct_return(1, 2.44)
  expect night.record_return(1, 2.44) and night.due_return() is none
  expect night.reopen(1, two_am()) and night.due_return() == 0
  expect night.finish(two_am()) and night.due_return() is none
  expect night.correct_return(1, 2.43) and night.return_flows.values() == [2.43]
}

test "a late valve that's marked still shut discards the flows from before it was shut too" {
  var night = walked_back(short_night(), [2.43, 2.68])
  expect night.shut(5, two_am()) and night.return_flows.values() == [2.43]
  expect night.reopen(5, two_am()) and night.mark_still_shut(5)
  expect night.return_flows.is_empty()
}

test "a saved return flow isn't believed unless its valves could have been its reading's" {
  index = each(0, 2, 9, -1)
  night = walked_back(short_night(), [2.43])
  saved = json.encode(night)
  expect json.try_decode<Tally>(saved) == night
  expect json.try_decode<Tally>(saved.replace("[[1,", "[[{index},")) is none
}

type FewValves = Int where 1 <= it <= 3

// Each tap moves its valve in or out of the count, and may be followed by a flow. The model knows
// a flow only by the valves that were shut for it.
test "return flows come and go as they do in a plain model" (
  shut_first: List<FewValves>,
  taps: List<(FewValves, Reading?)>,
) {
  var night = stepped(5.00, [])
  var shut = Set<Valve>(), reopened = Set<Valve>()
  var read_with: List<Set<Valve>> = [shut]
  var returns = List<(Set<Valve>, Reading)>()
  for valve in shut_first {
    if shut.has(valve) { continue }
    expect night.shut(valve, two_am()) and night.record(4.00)
    shut.add(valve)
    read_with.push(shut)
  }

  for (valve, called) in taps {
    if shut.has(valve) {
      expect night.reopen(valve, two_am())
      _ = shut.swap_remove(valve)
      reopened.add(valve)
    } else if reopened.has(valve) {
      expect night.mark_still_shut(valve)
      _ = reopened.swap_remove(valve)
      shut.add(valve)
      returns.retain(((valves, _)) => valves.has(valve))
    } else {
      expect night.shut(valve, two_am())
      shut.add(valve)
      returns.retain(((valves, _)) => not valves.is_empty())
    }

    is_wanted = not reopened.is_empty() and returns.all(((valves, _)) => valves != shut)
    due: Size? = if is_wanted { read_with.find(shut) } else { none }
    expect night.due_return() == due
    if called is some(flow) {
      if night.record(flow) { read_with.push(shut) }
      for index in 0..=4 { expect night.record_return(index, flow) == (due == index) }
      if due is not none { returns.push((shut, flow)) }
    }

    expect night.return_flows.map((index, flow) => (read_with[index], flow)) == returns
  }
}
