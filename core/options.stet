// In degrees of an orbit per second. Input is smoothed over a fraction of a second, which would
// blur a faster orbit away.
pub type Speed = Int where 1 <= it <= 720

pub type Lag = Duration where it >= 0s

pub data Options {
  // The dots' speeds are spread evenly over this range.
  slowest: Speed = 180,
  fastest: Speed = 300,

  // How far the input may trail a dot, counting the person, the tracker and the display.
  max_lag: Lag = 250ms,
} where slowest < fastest
