// A person who switches from a faster dot to a slower one has the mean of their speeds in a window,
// so a third dot can score best.

import ../matching { Fit, fit, lag_factor }
import ../motion { Motion }
import ../point { Point }
import ../trace { Sample }

// A run of input may circle a center of its own, but that's pulled toward the whole input's as if
// by this many smoothed points. A short arc would otherwise fit almost any speed.
const center_weight = 2.0

// Returns whether there's a moment that cuts the input into two runs which, taken together, are
// more like other motions than like `own`.
pub fn is_more_like_switch(
  points: [Sample],
  own: Motion,
  motions: [Motion],
  max_lag: Duration,
) -> Bool {
  whole = fit(points, own) else return false
  before = rival_advantages(points, whole, own, motions, max_lag)
  after = rival_advantages(points.reversed(), whole, own, motions, max_lag)
  for count in 1..points.size {
    if before[count - 1] + after[points.size - count - 1] > 0.0 { return true }
  }

  false
}

// For the run up to each point, returns how much more of it the best other motion explains than
// `own` does. Only the others are held to `max_lag`, since the score has judged that of `own`.
fn rival_advantages(
  points: [Sample],
  whole: Fit,
  own: Motion,
  motions: [Motion],
  max_lag: Duration,
) -> List<F64> {
  claim result.size == points.size

  var best = List.filled(points.size, 0.0)
  for other in motions {
    if other == own { continue }
    for at, match_so_far in running_matches(points, whole.center, other) {
      allowed = match_so_far.length() * lag_factor(match_so_far.degrees(), other, max_lag)
      best[at] = max(best[at], allowed)
    }
  }

  own_matches = running_matches(points, whole.center, own)
  List.filled_by(points.size, at => best[at].powi(2) - own_matches[at].length().powi(2))
}

// Fits the dot's path to the run up to each point. A match's angle is the fit's turn, and the
// square of its length is how much of the run's motion that explains.
//
// This is the least-squares fit of matching.stet, kept as running sums so that one pass fits every
// run. Its transform is covariance / path_energy, which explains |covariance|^2 / path_energy of
// the motion, so a match is covariance / sqrt(path_energy).
fn running_matches(points: [Sample], center: Point, motion: Motion) -> List<Point> {
  claim result.size == points.size

  origin = Point { x: 0.0, y: 0.0 }
  var input_sum = origin, dot_sum = origin, product_sum = origin
  List.filled_by(points.size, at => {
    input = points[at].position.minus(center)
    dot = motion.offset_at(points[at].time)
    input_sum = input_sum.plus(input)
    dot_sum = dot_sum.plus(dot)
    product_sum = product_sum.plus(input.turned_back(dot))

    // Both of these are the sum of the products, less the part that the means account for. The
    // means take in center_weight extra points at the origin. Each dot has a length of 1, so the
    // sum of their squares is their count.
    count = F64(at + 1)
    weight = count + center_weight
    covariance = product_sum.minus(input_sum.turned_back(dot_sum).divided_by(weight))
    path_energy = count - dot_sum.length().powi(2) / weight
    covariance.divided_by(path_energy.sqrt())
  })
}
