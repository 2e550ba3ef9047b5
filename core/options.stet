// In degrees of an orbit per second. Input is smoothed over a fraction of a second, which would
// blur a faster orbit away. A slower dot moves so little that a tracker's noise would hide a stop
// for longer than the default hold.
pub type Speed = Int where 60 <= it <= 720

pub type Lag = Duration where it >= 0s
pub type Hold = Duration where it > 0s
pub type Score = F64 where 0.0 < it <= 1.0

pub data Options {
  // The dots' speeds are spread evenly over this range.
  slowest: Speed = 180,
  fastest: Speed = 300,

  // How far the input may trail a dot, counting the person, the tracker and the display.
  max_lag: Lag = 250ms,

  // The correlation with a dot's path that counts as following it.
  min_score: Score = 0.85,

  // How long a choice has to stay the clear leader. Its confidence grows to 1 over this time.
  hold: Hold = 700ms,
} where slowest < fastest
