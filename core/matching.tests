import random
import ./paths { clockwise, counterclockwise, following }

test "any lag within the limit leaves the score at 1" {
  motion = each(clockwise, counterclockwise)
  expect score(following(motion, each(0s, 100ms, 250ms)), motion, 250ms).is_near(1.0, 1e-9)
}

test "running ahead or too far behind lowers the score" {
  motion = each(clockwise, counterclockwise)
  expect score(following(motion, each(-500ms, 750ms)), motion, 250ms).is_near(0.0, 1e-9)
}

test "input that goes the other way than a dot scores 0" {
  expect score(following(counterclockwise, 0s), clockwise, 250ms).is_near(0.0, 1e-9)
}

test "input that doesn't move scores 0" {
  still = following(clockwise, 0s).map(s => Sample { ..s, position: Point { x: 1.0, y: 2.0 } })
  expect score(still, clockwise, 250ms) == 0.0
  expect score([], clockwise, 250ms) == 0.0
}

test "no input has no fit" { expect fit([], clockwise) is none }

// The plain version of `score`, which tries the lags a few milliseconds apart.
fn plain_score(samples: [Sample], motion: Motion, max_lag: Duration) -> F64 {
  xs = centered(samples.map(sample => sample.position.x))
  ys = centered(samples.map(sample => sample.position.y))
  var best = -1.0
  for step in 0..=100 {
    path = samples.map(sample => motion.offset_at(sample.time - max_lag * step / 100))
    best = max(best, cosine(xs + ys, centered(path.map(p => p.x)) + centered(path.map(p => p.y))))
  }

  best
}

fn centered(values: [F64]) -> List<F64> {
  mean = values.sum() / F64(values.size)
  values.map(value => value - mean)
}

fn cosine(a: [F64], b: [F64]) -> F64 {
  products = List.filled_by(a.size, at => a[at] * b[at])
  products.sum() / (a.sum(v => v * v) * b.sum(v => v * v)).sqrt()
}

test "the score agrees with trying every lag" (seed: u32) {
  var rng = random.new(seed)
  motion = Motion {
    degrees_per_second: 100.0 + 200.0 * rng.float(),
    direction: if rng.chance(0.5) { :clockwise } else { :counterclockwise },
    start_degrees: 360.0 * rng.float(),
  }

  var samples = following(motion, 1ms * rng.below(4000))
  for edit sample in samples {
    sample.position = sample.position.plus(Point { x: rng.normal(), y: rng.normal() })
  }

  max_lag = 1ms * rng.below(1500)
  expect score(samples, motion, max_lag).is_near(plain_score(samples, motion, max_lag), 1e-3)
}
