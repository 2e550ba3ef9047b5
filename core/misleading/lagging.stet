// A person who falls behind their dot, or catches up, can keep to another's speed for most of a
// window.

import ../matching { degrees_past_lag, fit }
import ../motion { Motion }
import ../pace
import ../trace { Sample }

// How far noise or flattened circles may put a follower outside the lag that's allowed. A steady
// follower of another dot is at least 30 degrees outside it, in some part of the window.
const lag_slack_degrees = 20.0

// With fewer smoothed points than this, noise can make a part look like a rest.
const min_points_to_fit_part = 6

// Returns whether one of the other motions is within `max_lag` of the input in every part of it
// that keeps pace with `own`.
pub fn may_trail_another(
  samples: [Sample],
  own: Motion,
  motions: [Motion],
  max_lag: Duration,
  parts: Int,
) -> Bool {
  whole = fit(samples, own) else return false

  var angles = List<(Duration, F64)>()
  for part in trace.split(samples, parts) {
    seen = trace.mean(part.map(sample => {
      on_orbit = sample.position.minus(whole.center)
      Sample { ..sample, position: on_orbit.turned_back(own.offset_at(sample.time)) }
    }))

    // A look elsewhere is within no dot's lag, but it doesn't speak for `own`. Nor does a rest at a
    // spot that `own` happens to pass.
    if not pace.is_near(whole, seen.position) { continue }
    if part.size >= min_points_to_fit_part and pace.is_lost_in(whole, part, own) { continue }
    turn = whole.turn_degrees() + seen.position.turned_back(whole.transform).degrees()
    angles.push((seen.time, own.degrees_at(seen.time) + turn))
  }

  motions.any(other => {
    turns = angles.map(((time, angle)) => angle - other.degrees_at(time))
    other != own and are_within_lag(turns, other, max_lag)
  })
}

// The turns aren't wrapped, since a long lag can cover more than a circle.
fn are_within_lag(turns: [F64], motion: Motion, max_lag: Duration) -> Bool {
  low = turns.min() else return true
  high = turns.max() else return true
  degrees_past_lag((low + high) / 2.0, motion, max_lag) + (high - low) / 2.0 <= lag_slack_degrees
}
