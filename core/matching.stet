// Compares input with a dot's path.
//
// Input that trails a circling dot traces the same circle, turned backward. So one least-squares
// fit of a turn and a scale finds the lag too, and there's no need to try lags one by one.

import ./motion { Motion }
import ./point { Point }
import ./trace { Sample }

// How far the newest input's fit may be from the whole window's, as a share of the latter. Input
// that has stopped is off by 1.
const max_transform_change = 0.5

// In standard errors. Noise alone hardly ever moves a fit this far.
const max_chance_change = 3.0

// How many times larger one dot's misfit has to be than another's for the difference to be plain.
// Noise adds to both. Any lower, and a follower whose circles are flattened would often pass for
// following a faster or a slower dot.
const plain_misfit_ratio = 4.0

// With fewer smoothed points than this, noise can make a difference look plain.
const min_points_to_compare = 6

// A step is how the input moves over one of these spans. The first is well within a rest of 200 ms,
// yet hardly ever within a reading that a tracker repeats for 100 ms. In the second, a slow dot
// moves far enough to show through noise.
const step_spans = [90ms, 250ms]

// Noise can make fewer steps than this look like rests.
const min_resting_steps = 6

// How far noise or flattened circles may put a follower outside the lag that's allowed. A steady
// follower of another dot is at least 30 degrees outside it, in some part of the window.
const lag_slack_degrees = 20.0

// A run of input may circle a center of its own, but that's pulled toward the whole input's as if
// by this many smoothed points. A short arc would otherwise fit almost any speed.
const center_weight = 2.0

// The turn and scale that best map a dot's path onto the input.
data Fit {
  // The turn and the scale, given as where they take the offset (1, 0).
  transform: Point,

  // The middle of the input's orbit.
  center: Point,

  // The transform's standard error, which is how far noise typically moves it.
  error: F64,

  // How much the mapped path is like the input, from 0 to 1.
  correlation: F64,
}

fn Fit.turn_degrees(self) -> F64 { @transform.degrees() }

fn Fit.apply(self, offset: Point) -> Point { offset.turned(@transform) }

// Returns whether a part of the input has a transform that's close enough to this one.
fn Fit.is_near(self, transform: Point) -> Bool {
  transform.minus(@transform).length() <= max_transform_change * @transform.length()
}

// Returns none if the input or the dot stays in one place.
fn fit(samples: [Sample], motion: Motion) -> Fit? {
  fit_path(samples, samples.map(sample => motion.offset_at(sample.time)))
}

fn fit_path(samples: [Sample], path: [Point]) -> Fit? {
  require path.size == samples.size

  path_middle = point.mean(path)
  input_middle = point.mean(samples.map(sample => sample.position))

  var along = 0.0, across = 0.0, path_energy = 0.0, input_energy = 0.0
  for at, sample in samples {
    dot = path[at].minus(path_middle)
    input = sample.position.minus(input_middle)
    along += dot.x * input.x + dot.y * input.y
    across += dot.x * input.y - dot.y * input.x
    path_energy += dot.x * dot.x + dot.y * dot.y
    input_energy += input.x * input.x + input.y * input.y
  }

  if path_energy == 0.0 or input_energy == 0.0 { return none }
  covariance = Point { x: along, y: across }
  correlation = covariance.length() / (path_energy * input_energy).sqrt()

  // Rounding can take a perfect fit's correlation just over 1.
  noise_energy = input_energy * max(1.0 - correlation * correlation, 0.0)
  transform = covariance.divided_by(path_energy)
  Fit {
    transform,
    center: input_middle.minus(path_middle.turned(transform)),
    error: (noise_energy / F64(samples.size) / path_energy).sqrt(),
    correlation,
  }
}

// Returns the correlation, from -1 to 1, between the input and the dot's path at whichever lag up
// to `max_lag` suits it best. Input that doesn't move scores 0.
pub fn score(samples: [Sample], motion: Motion, max_lag: Duration) -> F64 {
  best = fit(samples, motion) else return 0.0
  best.correlation * lag_factor(best.turn_degrees(), motion, max_lag)
}

// Returns how much of a match is left once its turn has to be one that lag explains.
fn lag_factor(turn: F64, motion: Motion, max_lag: Duration) -> F64 {
  max(degrees_past_lag(turn, motion, max_lag), 0.0).to_radians().cos()
}

// Returns how far a turn is outside those that lag explains, which is negative if it's inside.
fn degrees_past_lag(turn: F64, motion: Motion, max_lag: Duration) -> F64 {
  // Those are the turns within half_range of -half_range.
  half_range = motion.degrees_in(max_lag) / 2.0
  shortest_turn(turn + half_range).abs() - half_range.abs()
}

fn shortest_turn(degrees: F64) -> F64 { (degrees + 180.0).floor_mod(360.0) - 180.0 }

// Returns the share of the input's motion, from 0 to 1, that following the dot doesn't explain.
fn misfit(samples: [Sample], motion: Motion, max_lag: Duration) -> F64 {
  // Rounding can take a perfect score just over 1.
  1.0 - score(samples, motion, max_lag).clamp(0.0, 1.0).powi(2)
}

// Returns whether the recent input plainly follows one of the motions better than `own`, which is
// the one that the whole of the input follows.
pub fn follows_another(
  recent: [Sample],
  samples: [Sample],
  own: Motion,
  motions: [Motion],
  max_lag: Duration,
) -> Bool {
  if recent.size < min_points_to_compare { return false }

  // A person who has been a little too late or too early all along hasn't left their dot.
  whole = fit(samples, own) else return false
  as_followed = Motion { ..own, start_degrees: own.start_degrees + whole.turn_degrees() }
  own_misfit = min(misfit(recent, own, max_lag), misfit(recent, as_followed, 0s))
  motions.any(other => misfit(recent, other, max_lag) * plain_misfit_ratio < own_misfit)
}

// A person who falls behind their dot, or catches up, can keep to another's speed for most of a
// window. Returns whether one of the other motions is within `max_lag` of the input in every part
// of it that keeps pace with `own`.
pub fn may_trail_another(
  samples: [Sample],
  own: Motion,
  motions: [Motion],
  max_lag: Duration,
  parts: Int,
) -> Bool {
  whole = fit(samples, own) else return false

  var angles = List<(Duration, F64)>()
  for part in trace.split(samples, parts) {
    seen = trace.mean(part.map(sample => {
      on_orbit = sample.position.minus(whole.center)
      Sample { ..sample, position: on_orbit.turned_back(own.offset_at(sample.time)) }
    }))

    // A look elsewhere is within no dot's lag, but it doesn't speak for `own`. Nor does a rest at a
    // spot that `own` happens to pass.
    if not whole.is_near(seen.position) { continue }
    if part.size >= min_points_to_compare and whole.is_lost_in(part, own) { continue }
    turn = whole.turn_degrees() + seen.position.turned_back(whole.transform).degrees()
    angles.push((seen.time, own.degrees_at(seen.time) + turn))
  }

  motions.any(other => {
    turns = angles.map(((time, angle)) => angle - other.degrees_at(time))
    other != own and are_within_lag(turns, other, max_lag)
  })
}

// The turns aren't wrapped, since a long lag can cover more than a circle.
fn are_within_lag(turns: [F64], motion: Motion, max_lag: Duration) -> Bool {
  low = turns.min() else return true
  high = turns.max() else return true
  degrees_past_lag((low + high) / 2.0, motion, max_lag) + (high - low) / 2.0 <= lag_slack_degrees
}

// Returns whether the input is more like a point between two dots than like a third dot.
pub fn is_more_like_blend(samples: [Sample], a: Motion, b: Motion, third: Motion) -> Bool {
  like_a = fit(samples, a) else return false
  like_b = fit(samples, b) else return false
  like_third = fit(samples, third) else return false
  blend = samples.map(sample => {
    like_a.apply(a.offset_at(sample.time)).plus(like_b.apply(b.offset_at(sample.time)))
  })

  fit_path(samples, blend) is some(like_blend) and like_blend.correlation > like_third.correlation
}

// Returns whether the input since a time moves with the dot as the whole of it does. A good score
// alone can come from a few glances that happen to lie on a circle, or from following that has
// since stopped.
pub fn keeps_pace(samples: [Sample], since: Duration, motion: Motion) -> Bool {
  whole = fit(samples, motion) else return false
  recent = fit(samples.filter(sample => sample.time >= since), motion) else return false
  whole.is_near(recent.transform)
}

// Returns whether the input since a time has fallen out of pace by more than its noise can explain.
// Unlike keeps_pace, this suits a span in which a slow dot moves very little.
pub fn has_lost_pace(samples: [Sample], since: Duration, motion: Motion) -> Bool {
  whole = fit(samples, motion) else return true
  whole.is_lost_in(samples.filter(sample => sample.time >= since), motion)
}

fn Fit.is_lost_in(self, part: [Sample], motion: Motion) -> Bool {
  alone = fit(part, motion) else return true
  allowed = max(max_transform_change * @transform.length(), max_chance_change * alone.error)
  alone.transform.minus(@transform).length() > allowed
}

// A person who changes from a faster dot to a slower one has the mean of their speeds in a window,
// so a third dot can score best. Returns whether there's a moment that cuts the input into two runs
// which, taken together, are more like other motions than like `own`.
pub fn is_more_like_change(
  samples: [Sample],
  own: Motion,
  motions: [Motion],
  max_lag: Duration,
) -> Bool {
  whole = fit(samples, own) else return false
  before = rival_leads(samples, whole, own, motions, max_lag)
  after = rival_leads(samples.reversed(), whole, own, motions, max_lag)
  for count in 1..samples.size {
    if before[count - 1] + after[samples.size - count - 1] > 0.0 { return true }
  }

  false
}

// For the run up to each sample, returns how much more of it the best other motion explains than
// `own` does. Only the others are held to `max_lag`, since the score has judged that of `own`.
fn rival_leads(
  samples: [Sample],
  whole: Fit,
  own: Motion,
  motions: [Motion],
  max_lag: Duration,
) -> List<F64> {
  claim result.size == samples.size

  var best = List.filled(samples.size, 0.0)
  for other in motions {
    if other == own { continue }
    for at, match_so_far in running_matches(samples, whole.center, other) {
      allowed = match_so_far.length() * lag_factor(match_so_far.degrees(), other, max_lag)
      best[at] = max(best[at], allowed)
    }
  }

  own_matches = running_matches(samples, whole.center, own)
  List.filled_by(samples.size, at => best[at].powi(2) - own_matches[at].length().powi(2))
}

// Fits the dot's path to the run up to each sample. A match's angle is the fit's turn, and the
// square of its length is how much of the run's motion that explains.
fn running_matches(samples: [Sample], center: Point, motion: Motion) -> List<Point> {
  claim result.size == samples.size

  origin = Point { x: 0.0, y: 0.0 }
  var inputs = origin, dots = origin, products = origin
  List.filled_by(samples.size, at => {
    input = samples[at].position.minus(center)
    dot = motion.offset_at(samples[at].time)
    inputs = inputs.plus(input)
    dots = dots.plus(dot)
    products = products.plus(input.turned_back(dot))

    count = F64(at + 1)
    covariance = products.minus(inputs.turned_back(dots).divided_by(count + center_weight))
    covariance.divided_by((count - dots.length().powi(2) / (count + center_weight)).sqrt())
  })
}

// Returns whether the input rests and jumps, where a follower's would glide. Eyes that read a round
// menu can keep up with a dot that way, and score as well as if they followed it.
pub fn rests_and_jumps(samples: [Sample], motion: Motion) -> Bool {
  whole = fit(samples, motion) else return false
  path = samples.map(sample => whole.apply(motion.offset_at(sample.time)))
  step_spans.any(span => often_rests(samples, path, span))
}

// Returns whether over a quarter of the input's steps go nowhere, and fewer go along the path. With
// any amount of noise, about a tenth of a follower's go nowhere at most.
fn often_rests(samples: [Sample], path: [Point], span: Duration) -> Bool {
  require path.size == samples.size

  var steps = 0, resting = 0, gliding = 0
  for end, sample in samples {
    start = samples.partition_point(earlier => earlier.time <= sample.time - span) - 1
    if start < 0 { continue }
    step = sample.position.minus(samples[start].position)
    dot_step = path[end].minus(path[start])
    tolerance = dot_step.length() / 2.0
    steps += 1
    if step.length() < tolerance { resting += 1 }
    if step.minus(dot_step).length() < tolerance { gliding += 1 }
  }

  resting >= min_resting_steps and resting > steps / 4 and resting > gliding
}
