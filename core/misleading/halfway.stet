// A point halfway between two dots circles at the mean of their speeds, so a dot with that speed
// can score well above both.

import ../matching { fit, fit_path }
import ../motion { Motion }
import ../trace { Sample }

// Returns whether the input is more like a point between two dots than like a third dot.
pub fn is_more_like_blend(samples: [Sample], a: Motion, b: Motion, third: Motion) -> Bool {
  like_a = fit(samples, a) else return false
  like_b = fit(samples, b) else return false
  like_third = fit(samples, third) else return false
  blend = samples.map(sample => {
    like_a.apply(a.offset_at(sample.time)).plus(like_b.apply(b.offset_at(sample.time)))
  })

  fit_path(samples, blend) is some(like_blend) and like_blend.correlation > like_third.correlation
}
