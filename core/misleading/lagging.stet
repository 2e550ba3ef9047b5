// A person who falls behind their dot, or catches up, can keep to another's speed for most of a
// window.

import ../matching { Fit, degrees_past_lag, fit }
import ../motion { Motion }
import ../options { Options }
import ../pace
import ../point { Point }
import ../trace { Sample }

// How far noise or flattened circles may put a follower outside the lag that's allowed. A steady
// follower of another dot is at least 30 degrees outside it, in some part of the window.
const lag_slack_degrees = 20.0

// With fewer smoothed points than this, noise can make a part look like a rest.
const min_points_to_fit_part = 6

// Where the input was around its orbit at a time, counting whole turns.
data Angle { time: Duration, degrees: F64 }

// Returns whether one of the other motions is within `max_lag` of the input in every part of it
// that keeps pace with `own`. That's only asked if `max_lag` is long.
pub fn may_trail_another(
  points: [Sample],
  own: Motion,
  motions: [Motion],
  options: Options,
) -> Bool {
  parts = motion.lag_parts(options) else return false
  whole = fit(points, own) else return false
  angles = trace.split(points, parts).filter_map(part => angle_if_following(part, whole, own))
  motions.any(other => other != own and are_within_lag(angles, other, options.max_lag))
}

// Returns the input's mean angle over one part, or none if that part doesn't follow `own`.
fn angle_if_following(part: [Sample], whole: Fit, own: Motion) -> Angle? {
  require not part.is_empty()

  // Undoing the dot's own turning leaves the transform that each sample shows.
  seen = trace.mean(part.map(sample => {
    on_orbit = sample.position.minus(whole.center)
    Sample { ..sample, position: on_orbit.turned_back(own.offset_at(sample.time)) }
  }))

  if is_look_or_rest(part, seen.position, whole, own) { return none }

  // Measuring from the whole's turn keeps the parts' angles on the same lap.
  turn = whole.turn_degrees() + seen.position.turned_back(whole.transform).degrees()
  Angle { time: seen.time, degrees: own.degrees_at(seen.time) + turn }
}

// A look elsewhere is within no dot's lag, but it doesn't speak for `own`. Nor does a rest at a
// spot that `own` happens to pass, which only a fit of the part by itself can show.
fn is_look_or_rest(part: [Sample], transform: Point, whole: Fit, own: Motion) -> Bool {
  not pace.is_transform_near(whole, transform)
    or (part.size >= min_points_to_fit_part and pace.differs_beyond_noise(whole, part, own))
}

// Returns whether lags up to `max_lag` behind a dot would give all of the angles. The turns aren't
// wrapped, since a long lag can cover more than a circle.
fn are_within_lag(angles: [Angle], motion: Motion, max_lag: Duration) -> Bool {
  turns = angles.map(angle => angle.degrees - motion.degrees_at(angle.time))
  low = turns.min() else return true
  high = turns.max() else return true
  degrees_past_lag((low + high) / 2.0, motion, max_lag) + (high - low) / 2.0 <= lag_slack_degrees
}
