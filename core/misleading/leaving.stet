// A dot that the person has left for another can keep the best score for much of a window.

import ../matching { fit, score }
import ../motion { Motion }
import ../trace { Sample }

// How many times larger one dot's misfit has to be than another's for the difference to be plain.
// Noise adds to both. Any lower, and a follower whose circles are flattened would often pass for
// following a faster or a slower dot.
const plain_misfit_ratio = 4.0

// With fewer smoothed points than this, noise can make a difference look plain.
const min_recent_points = 6

// Returns whether the recent input plainly follows one of the motions better than `own`, which is
// the one that the whole of the input follows.
pub fn follows_another(
  recent: [Sample],
  points: [Sample],
  own: Motion,
  motions: [Motion],
  max_lag: Duration,
) -> Bool {
  if recent.size < min_recent_points { return false }

  // A person who has been a little too late or too early all along hasn't left their dot.
  whole = fit(points, own) else return false
  as_followed = Motion { ..own, start_degrees: own.start_degrees + whole.turn_degrees() }
  own_misfit = min(misfit(recent, own, max_lag), misfit(recent, as_followed, 0s))
  motions.any(other => misfit(recent, other, max_lag) * plain_misfit_ratio < own_misfit)
}

// Returns the share of the input's motion, from 0 to 1, that following the dot doesn't explain.
fn misfit(samples: [Sample], motion: Motion, max_lag: Duration) -> F64 {
  // Rounding can take a perfect score just over 1.
  1.0 - score(samples, motion, max_lag).clamp(0.0, 1.0).powi(2)
}
