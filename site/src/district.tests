expect homes_without_water([]) == 0
expect homes_without_water([1, 5]) == 38 + 45
expect homes_without_water([3]) == 38 + 24 + 61
expect homes_without_water([1, 3]) == 38 + 24 + 61
expect homes_without_water([8]) == 584

test "shut in their order, the valves cut off one stretch each" {
  count = each(0..=8)
  dry = Stretch.all.filter(stretch => not stretch.has_water(valves[..count]))
  expect dry == valves[..count].map(valve => stretch_behind(valve))
}

test "the routes agree with each other, so the mains form a tree" {
  for stretch in Stretch.all {
    for at, valve in stretch.route {
      expect stretch_behind(valve).route == stretch.route[..at + 1]
    }
  }
}
