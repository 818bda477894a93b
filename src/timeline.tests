fn timeline(stages: [Stage]) -> Timeline {
  var made = Timeline.new()
  for id, stage in stages { made.push(Arrival { stage, id }) }
  made
}

test "a timeline leads one that is never ahead of it, and catches up" {
  expect timeline([]).leads(timeline([]))
  expect timeline([1, 2, 2]).leads(timeline([1, 2, 5]))
}

test "a timeline doesn't lead one that gets ahead, or never catches up" {
  expect not timeline([1, 3, 3]).leads(timeline([1, 2, 5]))
  expect not timeline([1]).leads(timeline([1, 2]))
  expect not timeline([1, 2]).leads(timeline([1]))
}
