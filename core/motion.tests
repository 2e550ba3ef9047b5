type Count = Int where 0 <= it <= 60

test "a clockwise dot goes from the right of its orbit to the bottom" {
  motion = Motion { degrees_per_second: 90.0, direction: :clockwise, start_degrees: 0.0 }
  expect motion.offset_at(0s) == Point { x: 1.0, y: 0.0 }
  expect motion.offset_at(1s).minus(Point { x: 0.0, y: 1.0 }).length() < 1e-12
}

test "a counterclockwise dot goes from the bottom of its orbit to the right" {
  motion = Motion { degrees_per_second: 90.0, direction: :counterclockwise, start_degrees: 90.0 }
  expect motion.offset_at(1s) == Point { x: 1.0, y: 0.0 }
}

test "two choices differ in speed, direction and starting angle" {
  expect assign(2, Options {}) == [
    Motion { degrees_per_second: 180.0, direction: :clockwise, start_degrees: 0.0 },
    Motion { degrees_per_second: 300.0, direction: :counterclockwise, start_degrees: 45.0 },
  ]
}

test "the window grows with the number of choices" {
  windows = [0, 8, 9, 12, 16, 24].map(count => window(count, Options {}))
  expect windows == [1.6s, 1.6s, 2.7s, 2.7s, 4.05s, 6.75s]
}

test "speeds stay in range, and no two dots start alike" (count: Count, options: Options) {
  motions = assign(count, options)
  expect motions.size == count
  for at, motion in motions {
    expect F64(options.slowest) <= motion.degrees_per_second <= F64(options.fastest) + 1e-9
    expect 0.0 <= motion.start_degrees < 360.0
    expect motions[..at].all(other => other.start_degrees != motion.start_degrees)
  }
}

// Returns a dot's path over a window, measured from the path's own middle and scaled to length 1.
fn path(motion: Motion, start: Duration, span: Duration) -> List<Point> {
  points = List.filled_by(200, step => motion.offset_at(start + span * step / 200))
  middle = Point { x: points.sum(p => p.x), y: points.sum(p => p.y) }.times(1.0 / 200.0)
  size = points.sum(p => p.minus(middle).length().powi(2)).sqrt()
  points.map(p => p.minus(middle).times(1.0 / size))
}

fn correlation(a: [Point], b: [Point]) -> F64 {
  var total = 0.0
  for at, point in a { total += point.x * b[at].x + point.y * b[at].y }
  total
}

test "no dot's path is like another's, even if one of them lags" {
  options = each(
    Options {},
    Options { max_lag: 400ms },
    Options { max_lag: 1s },
    Options { slowest: 60, fastest: 180, max_lag: 600ms },
  )

  count = each(2, 3, 4, 5, 8, 9, 12, 17)
  motions = assign(count, options)
  span = window(count, options)
  for start in [0s, 700ms, 1900ms, 4300ms] {
    paths = motions.map(motion => path(motion, start, span))
    for at, motion in motions {
      for lag in [0s, options.max_lag / 2, options.max_lag] {
        late = path(motion, start - lag, span)
        for other, other_path in paths {
          if other != at { expect correlation(late, other_path) < 0.8 }
        }
      }
    }
  }
}

test "two dots share a speed and a direction only while the lag is at most 120 degrees" {
  (fastest, limit) = each((300, 400ms), (200, 600ms), (720, 166_666us))
  max_lag = limit + each(0us, 1us)
  motions = assign(8, Options { fastest, max_lag })
  kinds = Set.of(motions.map(motion => (motion.degrees_per_second.bits(), motion.direction)))
  expect kinds.size == if max_lag == limit { 4 } else { 8 }
}
