fn sample(time: Duration, x: F64, y: F64) -> Sample { Sample { time, position: Point { x, y } } }

fn cross(shift: F64, scale: F64) -> List<Sample> {
  [(1.0, 0.0), (0.0, 1.0), (0.0, 0.0), (-1.0, 0.0), (0.0, -1.0)].map(((x, y)) => {
    sample(0s, shift + x * scale, y * scale - shift)
  })
}

test "normalizing undoes a shift and a scaling" {
  (shift, scale) = each((0.0, 1.0), (640.0, 25.0), (0.0, 1e-300), (0.0, F64.max_value()))
  expect normalize(cross(shift, scale)) == cross(0.0, 1.0)
}

test "input that doesn't move has no shape" {
  expect normalize([]).is_empty()
  expect normalize(cross(0.1, 0.0)).is_empty()
}

test "smoothing averages the times and positions in each period" {
  samples = [
    sample(-10ms, 9.0, 9.0),
    sample(10ms, 1.0, 2.0),
    sample(70ms, 3.0, 6.0),
    sample(400ms, 5.0, 5.0),
  ]

  expect smooth(samples) == [samples[0], sample(40ms, 2.0, 4.0), samples[3]]
}

test "normalizing drops a sample that's far from the rest" {
  shape = normalize(cross(0.0, 1.0) + [sample(1s, 50.0, 0.0)])
  expect shape.map(kept => kept.time) == [0s, 0s, 0s, 0s, 0s]
}

test "a stray is more than three typical distances from the middle" {
  expect normalize(cross(0.0, 1.0) + [sample(1s, 3.0, 0.0)]).size == 6
  expect normalize(cross(0.0, 1.0) + [sample(1s, 3.01, 0.0)]).size == 5
}

test "up to a third of the samples can be strays" {
  near = cross(0.0, 1.0) + [sample(0s, 0.5, 0.5)]
  stray = sample(1s, 50.0, 0.0)
  expect normalize(near + List.filled(3, stray)).size == 6
  expect normalize(near + List.filled(4, stray)).is_empty()
}

test "the middle is the median, so strays on one side don't move it" {
  expect median([900.0, 1.0, 800.0, 3.0, 2.0]) == 3.0
}

test "a smoothing period is 80 ms" {
  samples = [0ms, 79ms, 80ms, 159ms, 160ms].map(time => sample(time, 0.0, 0.0))
  expect smooth(samples).map(kept => kept.time) == [39500us, 119500us, 160ms]
}

test "splitting keeps every sample, in runs that differ in size by at most one" {
  samples = List.filled_by(11, at => sample(1s * at, 0.0, 0.0))
  (count, sizes) = each((1, "11"), (4, "2 3 3 3"), (99, "1 1 1 1 1 1 1 1 1 1 1"))
  runs = split(samples, count)
  expect runs.map(run => "{run.size}").join(" ") == sizes
  expect runs.flat_map(run => copy run) == samples
}

test "input is still from before a time once a sample shows that it was already there" {
  samples = [sample(0s, 1.0, 0.0), sample(400ms, 2.0, 0.0), sample(800ms, 2.0, 0.0)]
  expect [-1ms, 0s, 399ms, 400ms].map(since => is_still_from_before(samples, since))
    == [false, false, false, true]
}
