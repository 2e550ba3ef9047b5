// Says whether a part of the input moves with a dot in the way that the whole of it does.

import ./matching { Fit, fit }
import ./motion { Motion }
import ./point { Point }
import ./trace { Sample }

// How far the newest input's fit may be from the whole window's, as a share of the latter. Input
// that has stopped is off by 1.
const max_transform_change = 0.5

// In standard errors. Noise alone hardly ever moves a fit this far.
const max_chance_change = 3.0

// Returns whether a part of the input has a transform that's close enough to the whole's.
pub fn is_near(whole: Fit, transform: Point) -> Bool {
  transform.minus(whole.transform).length() <= max_transform_change * whole.transform.length()
}

// Returns whether the input since a time moves with the dot as the whole of it does. A good score
// alone can come from a few glances that happen to lie on a circle, or from following that has
// since stopped.
pub fn keeps_pace(samples: [Sample], since: Duration, motion: Motion) -> Bool {
  whole = fit(samples, motion) else return false
  recent = fit(samples.filter(sample => sample.time >= since), motion) else return false
  is_near(whole, recent.transform)
}

// Returns whether the input since a time has fallen out of pace by more than its noise can explain.
// Unlike keeps_pace, this suits a span in which a slow dot moves very little.
pub fn has_lost_pace(samples: [Sample], since: Duration, motion: Motion) -> Bool {
  whole = fit(samples, motion) else return true
  is_lost_in(whole, samples.filter(sample => sample.time >= since), motion)
}

pub fn is_lost_in(whole: Fit, part: [Sample], motion: Motion) -> Bool {
  alone = fit(part, motion) else return true
  allowed = max(max_transform_change * whole.transform.length(), max_chance_change * alone.error)
  alone.transform.minus(whole.transform).length() > allowed
}
