type Count = Int where 0 <= it <= 60

test "a clockwise dot goes from the right of its orbit to the bottom" {
  motion = Motion { degrees_per_second: 90.0, direction: :clockwise, start_degrees: 0.0 }
  expect motion.offset_at(0s) == Point { x: 1.0, y: 0.0 }
  expect motion.offset_at(1s).minus(Point { x: 0.0, y: 1.0 }).length() < 1e-12
}

test "a counterclockwise dot goes from the bottom of its orbit to the right" {
  motion = Motion { degrees_per_second: 90.0, direction: :counterclockwise, start_degrees: 90.0 }
  expect motion.offset_at(1s) == Point { x: 1.0, y: 0.0 }
}

test "two choices differ in speed, direction and starting angle" {
  expect assign(2, Options {}) == [
    Motion { degrees_per_second: 180.0, direction: :clockwise, start_degrees: 0.0 },
    Motion { degrees_per_second: 300.0, direction: :counterclockwise, start_degrees: 45.0 },
  ]
}

test "a motion's neighbors are the next slower and faster ones that go its way" {
  motions = assign(20, Options {})
  (slower, faster) = neighbors(motions, motions[2]) else panic("expected neighbors")
  expect (slower.degrees_per_second, faster.degrees_per_second) == (210.0, 270.0)
  expect slower.direction == motions[2].direction and faster.direction == motions[2].direction
  expect neighbors(motions, motions[each(0, 4)]) is none
}

test "the window grows with the number of choices" {
  windows = [0, 8, 9, 12, 16, 24].map(count => window(count, Options {}))
  expect windows == [1.6s, 1.6s, 2.7s, 2.7s, 4.05s, 6.75s]
}

test "the default lag doesn't lengthen the window, and a hand's does by under a third" (
  count: Count,
) {
  expect window(count, Options {}) == window(count, Options { max_lag: 0s })

  hand = Options { slowest: 90, fastest: 180, max_lag: 700ms }
  steady = max(3.2s, time_to_cover(162.0, speed_step(count, hand)))
  expect steady <= window(count, hand) < steady * 4 / 3
}

test "no allowed lag can undo how far two dots separate in a window" (
  count: Count,
  drawn: Options,
  lag_ms: u16,
) {
  options = Options { ..drawn, max_lag: 1ms * Int(lag_ms) }
  motions = assign(count, options)
  span = window(count, options)
  for motion in motions {
    for other in motions {
      separation = (motion.degrees_in(span) - other.degrees_in(span)).abs()
      expect separation == 0.0 or separation > other.degrees_in(options.max_lag).abs() + 86.9
    }
  }
}

test "a lag that's as good as forever gives a window that is too" {
  expect window(each(0, 60), Options { max_lag: Duration.from_ms(Int.max_value()) }) > 24h * 365
}

test "speeds stay in range, and no two dots start alike" (count: Count, options: Options) {
  motions = assign(count, options)
  expect motions.size == count
  for at, motion in motions {
    expect F64(options.slowest) <= motion.degrees_per_second <= F64(options.fastest) + 1e-9
    expect 0.0 <= motion.start_degrees < 360.0
    expect motions[..at].all(other => other.start_degrees != motion.start_degrees)
  }
}

// Returns a dot's path over a window, measured from the path's own middle and scaled to length 1.
fn path(motion: Motion, start: Duration, span: Duration) -> List<Point> {
  points = List.filled_by(200, step => motion.offset_at(start + span * step / 200))
  middle = Point { x: points.sum(p => p.x), y: points.sum(p => p.y) }.times(1.0 / 200.0)
  size = points.sum(p => p.minus(middle).length().powi(2)).sqrt()
  points.map(p => p.minus(middle).times(1.0 / size))
}

fn correlation(a: [Point], b: [Point]) -> F64 {
  var total = 0.0
  for at, point in a { total += point.x * b[at].x + point.y * b[at].y }
  total
}

test "no dot's path is like another's, even if one of them lags" {
  options = each(
    Options {},
    Options { max_lag: 400ms },
    Options { max_lag: 1s },
    Options { slowest: 60, fastest: 180, max_lag: 600ms },
  )

  count = each(2, 3, 4, 5, 8, 9, 12, 17)
  motions = assign(count, options)
  span = window(count, options)
  for start in [0s, 700ms, 1900ms, 4300ms] {
    paths = motions.map(motion => path(motion, start, span))
    for at, motion in motions {
      for lag in [0s, options.max_lag / 2, options.max_lag] {
        late = path(motion, start - lag, span)
        for other, other_path in paths {
          if other != at { expect correlation(late, other_path) < 0.8 }
        }
      }
    }
  }
}

test "two dots share a speed and a direction only while the lag is at most 120 degrees" {
  (fastest, limit) = each((300, 400ms), (200, 600ms), (720, 166_666us))
  max_lag = limit + each(0us, 1us)
  motions = assign(8, Options { fastest, max_lag })
  kinds = Set.of(motions.map(motion => (motion.degrees_per_second.bits(), motion.direction)))
  expect kinds.size == if max_lag == limit { 4 } else { 8 }
}

// The mean of a steady rotation over a span, which is 1 if it doesn't turn at all.
fn mean_of_turn(degrees: F64) -> F64 {
  half = degrees.to_radians() / 2.0
  if half == 0.0 { 1.0 } else { half.sin() / half }
}

// Returns the highest correlation that two dots' paths can have over a span, whenever it starts and
// whichever of them lags. It's a formula, since samples would alias over a long window.
fn worst_correlation(a: Motion, b: Motion, span: Duration, max_lag: Duration) -> F64 {
  (turn_a, turn_b) = (a.degrees_in(span), b.degrees_in(span))
  if turn_a == turn_b {
    apart = 180.0 - ((a.start_degrees - b.start_degrees).abs() - 180.0).abs()
    return max(apart - a.degrees_in(max_lag).abs(), 0.0).to_radians().cos()
  }

  (mean_a, mean_b) = (mean_of_turn(turn_a), mean_of_turn(turn_b))
  covariance = mean_of_turn(turn_a - turn_b) - mean_a * mean_b
  covariance.abs() / ((1.0 - mean_a * mean_a) * (1.0 - mean_b * mean_b)).sqrt()
}

test "the formula for the worst correlation agrees with sampling the paths" {
  motions = assign(8, Options {})
  other = motions[each(1..8)]
  var worst = -1.0
  for step in 0..120 {
    start = 25ms * step
    for lag in [-250ms, 0s, 250ms] {
      worst = max(worst, correlation(path(motions[0], start - lag, 1.6s), path(other, start, 1.6s)))
    }
  }

  expect worst.is_near(worst_correlation(motions[0], other, 1.6s, 250ms), 0.01)
}

// The lag is drawn as an angle, so that it's often near the point where pairs become unsafe.
test "no two paths are alike, whatever the count and the options" (
  count: Count,
  drawn: Options,
  lag_degrees: u8,
) {
  options = each(drawn, Options { ..drawn, max_lag: 1s * Int(lag_degrees) / drawn.fastest })
  motions = assign(count, options)
  span = window(count, options)
  for at, motion in motions {
    for other in motions[..at] {
      expect worst_correlation(motion, other, span, options.max_lag) < 0.8
    }
  }
}

test "a window shows most of a turn of the slowest dot" (count: Count, options: Options) {
  expect F64(options.slowest) * window(count, options).float_seconds() >= 287.99
  expect window(count, options) >= 1.6s
}

test "the recent span is 400 ms, or a fifth of a turn of the slowest dot if that's longer" {
  spans = [360, 180, 90, 60].map(slowest => recent_span(Options { slowest, fastest: 720 }))
  expect spans == [400ms, 400ms, 800ms, 1.2s]
}
