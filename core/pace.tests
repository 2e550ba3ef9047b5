import ./paths { clockwise, following }

// Follows the dot, with the last half second on an orbit that's larger or smaller by a factor.
fn resized_at_the_end(factor: F64) -> List<Sample> {
  following(clockwise, 0s).map(sample => {
    Sample {
      ..sample,
      position: sample.position.times(if sample.time >= 1.5s { factor } else { 1.0 }),
    }
  })
}

// The whole fit's scale is (3 + factor) / 4, so the limits are at factors of 0.43 and 1.8.
test "input keeps pace while its newest part moves within half of how the whole does" {
  factors = [0.0, 0.4, 0.46, 1.0, 1.7, 1.9]
  expect factors.map(factor => keeps_pace(resized_at_the_end(factor), 1.5s, clockwise))
    == [false, false, true, true, true, false]
}

test "input with nothing recent doesn't keep pace" {
  expect not keeps_pace(following(clockwise, 0s), each(1950ms, 2s), clockwise)
  expect not keeps_pace([], 0s, clockwise)
}

// Follows the dot, and stops for the last half second, with readings that jump from side to side.
fn stopped_at_the_end(jitter: F64) -> List<Sample> {
  following(clockwise, 0s).map(sample => {
    side = if sample.time.ms() % 100 == 0 { jitter } else { -jitter }
    stop = clockwise.offset_at(1.5s).plus(Point { x: side, y: 0.0 })
    if sample.time >= 1.5s { Sample { ..sample, position: stop } } else { sample }
  })
}

test "input has lost pace only if noise can't explain the change" {
  jitters = [0.0, 0.01, 0.3, 0.5, 1.0]
  expect jitters.map(jitter => has_lost_pace(stopped_at_the_end(jitter), 1.5s, clockwise))
    == [true, true, true, false, false]
}

test "nor has it, however clean it is, while it keeps pace" {
  factors = [0.4, 0.46, 1.0, 1.7, 1.9]
  expect factors.map(factor => has_lost_pace(resized_at_the_end(factor), 1.5s, clockwise))
    == [true, false, false, false, true]
}
