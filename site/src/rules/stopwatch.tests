test "time is counted from the first frame, and no fraction of a millisecond is lost" {
  var stopwatch = Stopwatch(1000)
  expect stopwatch.read(5000.0) == 1000
  expect stopwatch.read(5016.75) == 1016
  expect stopwatch.read(5033.5) == 1033
}

test "a stall counts as a quarter of a second, so it can't skip a whole beat" {
  var stopwatch = Stopwatch(0)
  _ = stopwatch.read(0.0)
  expect stopwatch.read(9000.0) == 250
  expect stopwatch.read(9020.0) == 270
}
