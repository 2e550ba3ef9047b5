// A point halfway between two dots circles at the mean of their speeds, so a dot with that speed
// can score well above both.

import ../matching { fit, fit_path }
import ../motion { Motion }
import ../trace { Sample }

// Returns whether the input is more like a point between the next slower and the next faster dots
// than like `own`. That's really a tie between those two.
pub fn is_more_like_blend(points: [Sample], own: Motion, motions: [Motion]) -> Bool {
  (slower, faster) = motion.neighbors(motions, own) else return false
  like_slower = fit(points, slower) else return false
  like_faster = fit(points, faster) else return false
  like_own = fit(points, own) else return false
  blend = points.map(point => {
    from_slower = like_slower.apply(slower.offset_at(point.time))
    from_slower.plus(like_faster.apply(faster.offset_at(point.time)))
  })

  fit_path(points, blend) is some(like_blend) and like_blend.correlation > like_own.correlation
}
