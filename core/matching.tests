import random

const clockwise = Motion { degrees_per_second: 180.0, direction: :clockwise, start_degrees: 30.0 }
const counterclockwise = Motion { ..clockwise, direction: :counterclockwise }

// Two seconds of samples, which is one turn of the motions above.
fn following(motion: Motion, lag: Duration) -> List<Sample> {
  List.filled_by(40, step => {
    Sample { time: 50ms * step, position: motion.offset_at(50ms * step - lag) }
  })
}

test "any lag within the limit costs nothing" {
  motion = each(clockwise, counterclockwise)
  expect score(following(motion, each(0s, 100ms, 250ms)), motion, 250ms).is_near(1.0, 1e-9)
}

test "running ahead or too far behind lowers the score" {
  motion = each(clockwise, counterclockwise)
  expect score(following(motion, each(-500ms, 750ms)), motion, 250ms).is_near(0.0, 1e-9)
}

test "going the other way doesn't match" {
  expect score(following(counterclockwise, 0s), clockwise, 250ms).is_near(0.0, 1e-9)
}

test "input that doesn't move scores 0" {
  still = following(clockwise, 0s).map(s => Sample { ..s, position: Point { x: 1.0, y: 2.0 } })
  expect score(still, clockwise, 250ms) == 0.0
  expect score([], clockwise, 250ms) == 0.0
}

// The plain version of `score`, which tries the lags a few milliseconds apart.
fn plain_score(samples: [Sample], motion: Motion, max_lag: Duration) -> F64 {
  xs = centered(samples.map(sample => sample.position.x))
  ys = centered(samples.map(sample => sample.position.y))
  var best = -1.0
  for step in 0..=100 {
    path = samples.map(sample => motion.offset_at(sample.time - max_lag * step / 100))
    best = max(best, cosine(xs + ys, centered(path.map(p => p.x)) + centered(path.map(p => p.y))))
  }

  best
}

fn centered(values: [F64]) -> List<F64> {
  mean = values.sum() / F64(values.size)
  values.map(value => value - mean)
}

fn cosine(a: [F64], b: [F64]) -> F64 {
  products = List.filled_by(a.size, at => a[at] * b[at])
  products.sum() / (a.sum(v => v * v) * b.sum(v => v * v)).sqrt()
}

test "the score agrees with trying every lag" (seed: u32) {
  var rng = random.new(seed)
  motion = Motion {
    degrees_per_second: 100.0 + 200.0 * rng.float(),
    direction: if rng.chance(0.5) { :clockwise } else { :counterclockwise },
    start_degrees: 360.0 * rng.float(),
  }

  var samples = following(motion, 1ms * rng.below(4000))
  for edit sample in samples {
    sample.position = sample.position.plus(Point { x: rng.normal(), y: rng.normal() })
  }

  max_lag = 1ms * rng.below(1500)
  expect score(samples, motion, max_lag).is_near(plain_score(samples, motion, max_lag), 1e-3)
}

// Follows the dot, with the last half second on an orbit that's larger or smaller by a factor.
fn resized_at_the_end(factor: F64) -> List<Sample> {
  following(clockwise, 0s).map(sample => {
    Sample {
      ..sample,
      position: sample.position.times(if sample.time >= 1.5s { factor } else { 1.0 }),
    }
  })
}

// The whole fit's scale is (3 + factor) / 4, so the limits are at factors of 0.43 and 1.8.
test "input keeps pace while its newest part moves within half of how the whole does" {
  factors = [0.0, 0.4, 0.46, 1.0, 1.7, 1.9]
  expect factors.map(factor => keeps_pace(resized_at_the_end(factor), 1.5s, clockwise))
    == [false, false, true, true, true, false]
}

test "input with nothing recent doesn't keep pace" {
  expect not keeps_pace(following(clockwise, 0s), each(1950ms, 2s), clockwise)
  expect not keeps_pace([], 0s, clockwise)
}

// Follows the dot, and stops for the last half second, with readings that jump from side to side.
fn stopped_at_the_end(jitter: F64) -> List<Sample> {
  following(clockwise, 0s).map(sample => {
    side = if sample.time.ms() % 100 == 0 { jitter } else { -jitter }
    stop = clockwise.offset_at(1.5s).plus(Point { x: side, y: 0.0 })
    if sample.time >= 1.5s { Sample { ..sample, position: stop } } else { sample }
  })
}

test "input has lost pace only if noise can't explain the change" {
  jitters = [0.0, 0.01, 0.3, 0.5, 1.0]
  expect jitters.map(jitter => has_lost_pace(stopped_at_the_end(jitter), 1.5s, clockwise))
    == [true, true, true, false, false]
}

test "nor has it, however clean it is, while it keeps pace" {
  factors = [0.4, 0.46, 1.0, 1.7, 1.9]
  expect factors.map(factor => has_lost_pace(resized_at_the_end(factor), 1.5s, clockwise))
    == [true, false, false, false, true]
}

// Over the two seconds, each of these drifts 162 degrees from `clockwise`, and meets it halfway.
const slower = Motion { ..clockwise, degrees_per_second: 99.0, start_degrees: 111.0 }
const faster = Motion { ..clockwise, degrees_per_second: 261.0, start_degrees: -51.0 }

test "input is a blend of two dots once it's nearer to that than to the third" {
  results = [0.0, 0.4, 0.7, 1.0].map(share => {
    samples = following(clockwise, 0s).map(sample => {
      between = slower.offset_at(sample.time).plus(faster.offset_at(sample.time)).times(0.5)
      Sample { ..sample, position: between.times(share).plus(sample.position.times(1.0 - share)) }
    })

    is_more_like_blend(samples, slower, faster, clockwise)
  })

  expect results == [false, false, true, true]
}

const opposite = Motion { ..clockwise, start_degrees: 210.0 }

// Compares the last few samples of a path with a person who had been following `clockwise`.
fn has_changed(path: [Sample], count: Size = 20, earlier_lag: Duration = 0s) -> Bool {
  motions = [clockwise, counterclockwise, opposite, slower, faster]
  earlier = following(clockwise, earlier_lag)
  follows_another(path.last_items(count), earlier, clockwise, motions, 250ms)
}

test "input follows another dot whether that differs in direction, angle or speed" {
  expect has_changed(following(each(counterclockwise, opposite, slower, faster), each(0s, 250ms)))
}

test "exact input never follows another dot better than its own, however it's rounded" {
  expect not has_changed(following(clockwise, 10ms * each(0..=25)), each(6..=20))
}

test "five points are too few to show that input follows another dot" {
  expect [5, 6].map(count => has_changed(following(opposite, 0s), count)) == [false, true]
}

// The input is too early for `opposite` by some degrees, so that dot's misfit is their sine
// squared. That of `clockwise` is 1, so the limit is at 30 degrees.
test "another dot is plainly better once its misfit is under a quarter of the leader's" {
  results = [29.0, 31.0].map(degrees => {
    early = following(Motion { ..opposite, start_degrees: opposite.start_degrees + degrees }, 0s)
    follows_another(early, following(clockwise, 0s), clockwise, [clockwise, opposite], 0s)
  })

  expect results == [true, false]
}

test "input rests and jumps if it moves every 200 ms, and not if it does every 100 ms" {
  results = [50ms, 100ms, 200ms, 400ms].map(rest => {
    samples = following(clockwise, 0s).map(sample => {
      Sample { ..sample, position: clockwise.offset_at(sample.time.round_down(rest)) }
    })

    rests_and_jumps(samples, clockwise)
  })

  expect results == [false, false, true, true]
}

test "nor does a follower who was resting at first" {
  samples = following(clockwise, 0s).map(sample => {
    Sample { ..sample, position: clockwise.offset_at(max(sample.time, 700ms)) }
  })

  expect not rests_and_jumps(samples, clockwise)
}

test "input is like a change if other dots explain it, and not if its own does" {
  motions = [clockwise, counterclockwise, opposite, slower, faster]
  results = [(faster, slower), (slower, faster), (clockwise, clockwise)].map(((first, second)) => {
    samples = following(first, 0s)[..20] + following(second, 0s)[20..]
    is_more_like_change(samples, clockwise, motions, 250ms)
  })

  expect results == [true, true, false]
}
