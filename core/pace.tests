import ./paths { clockwise, following }

fn end_fits_near(samples: [Sample], since: Duration = 1.5s) -> Bool {
  whole = fit(samples, clockwise) else panic("expected a fit")
  fits_near_whole(whole, trace.from_time(samples, since), clockwise)
}

fn end_differs(samples: [Sample]) -> Bool {
  whole = fit(samples, clockwise) else panic("expected a fit")
  differs_beyond_noise(whole, trace.from_time(samples, 1.5s), clockwise)
}

// Follows the dot, with the last half second on an orbit that's larger or smaller by a factor.
fn resized_at_the_end(factor: F64) -> List<Sample> {
  following(clockwise, 0s).map(sample => {
    Sample {
      ..sample,
      position: sample.position.times(if sample.time >= 1.5s { factor } else { 1.0 }),
    }
  })
}

// The whole fit's scale is (3 + factor) / 4, so the limits are at factors of 0.43 and 1.8.
test "a part fits near the whole while it moves within half of how the whole does" {
  factors = [0.0, 0.4, 0.46, 1.0, 1.7, 1.9]
  expect factors.map(factor => end_fits_near(resized_at_the_end(factor)))
    == [false, false, true, true, true, false]
}

test "a part with one sample or none doesn't fit near the whole" {
  expect not end_fits_near(following(clockwise, 0s), each(1950ms, 2s))
}

// Follows the dot, and stops for the last half second, with readings that jump from side to side.
fn stopped_at_the_end(jitter: F64) -> List<Sample> {
  following(clockwise, 0s).map(sample => {
    side = if sample.time.ms() % 100 == 0 { jitter } else { -jitter }
    stop = clockwise.offset_at(1.5s).plus(Point { x: side, y: 0.0 })
    if sample.time >= 1.5s { Sample { ..sample, position: stop } } else { sample }
  })
}

test "a stop only differs from the whole if noise can't explain it" {
  jitters = [0.0, 0.01, 0.3, 0.5, 1.0]
  expect jitters.map(jitter => end_differs(stopped_at_the_end(jitter)))
    == [true, true, true, false, false]
}

test "a part that fits near the whole never differs from it, however clean it is" {
  factors = [0.4, 0.46, 1.0, 1.7, 1.9]
  expect factors.map(factor => end_differs(resized_at_the_end(factor)))
    == [true, false, false, false, true]
}
