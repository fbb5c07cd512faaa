// From any time of day 7, the watch is for the morning of tick 1400.
test "an experiment and a lesson both hurry to the next morning, and then go at their own speeds" {
  begun = each(1200, 1201, 1399)
  ticks = [begun, 1399, 1400, 1401, 2000]
  (experiment, lesson) = (Watch(none, begun), Watch(Lesson.split, begun))
  expect ticks.map(now => experiment.speed(now)) == [6.0, 6.0, 6.0, 1.0, 1.0]
  expect ticks.map(now => lesson.speed(now)) == [6.0, 6.0, 0.7, 0.7, 0.7]
  expect experiment.is_hurrying(begun) and lesson.is_hurrying(begun)
}
