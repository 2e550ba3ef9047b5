// Says whether a part of the input moves with a dot in the way that the whole of it does.

import ./matching { Fit, fit }
import ./motion { Motion }
import ./point { Point }
import ./trace { Sample }

// How far a part's transform may be from the whole's, as a share of the latter. Input that has
// stopped is off by 1.
const max_transform_change = 0.5

// In standard errors. Noise alone hardly ever moves a fit this far.
const max_chance_change = 3.0

pub fn is_transform_near(whole: Fit, transform: Point) -> Bool {
  transform.minus(whole.transform).length() <= max_transform_change * whole.transform.length()
}

// Returns whether a part's own fit is near the whole's. This makes no allowance for noise, so the
// part has to be long enough for the dot to move well.
pub fn fits_near_whole(whole: Fit, part: [Sample], motion: Motion) -> Bool {
  fit(part, motion) is some(alone) and is_transform_near(whole, alone.transform)
}

// Returns whether a part's own fit is far from the whole's, and by more than its noise can explain.
// A noisy part gets the benefit of the doubt, so this suits one in which a slow dot moves little.
pub fn differs_beyond_noise(whole: Fit, part: [Sample], motion: Motion) -> Bool {
  alone = fit(part, motion) else return true
  allowed = max(max_transform_change * whole.transform.length(), max_chance_change * alone.error)
  alone.transform.minus(whole.transform).length() > allowed
}
