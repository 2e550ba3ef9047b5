// Compares input with a dot's path.
//
// Input that trails a circling dot traces the same circle, turned backward. So one least-squares
// fit of a turn and a scale finds the lag too, and there's no need to try lags one by one.

import ./motion { Motion }
import ./point { Point }
import ./trace { Sample }

// The turn and scale that best map a dot's path onto the input.
pub data Fit {
  // The turn and the scale, given as where they take the offset (1, 0).
  transform: Point,

  // The middle of the input's orbit.
  center: Point,

  // The transform's standard error, which is how far noise typically moves it.
  error: F64,

  // How much the mapped path is like the input, from 0 to 1.
  correlation: F64,
}

pub fn Fit.turn_degrees(self) -> F64 { @transform.degrees() }

pub fn Fit.apply(self, offset: Point) -> Point { offset.turned(@transform) }

// Returns none if the input or the dot stays in one place.
pub fn fit(samples: [Sample], motion: Motion) -> Fit? {
  fit_path(samples, samples.map(sample => motion.offset_at(sample.time)))
}

pub fn fit_path(samples: [Sample], path: [Point]) -> Fit? {
  require path.size == samples.size

  path_middle = point.mean(path)
  input_middle = point.mean(samples.map(sample => sample.position))

  var along = 0.0, across = 0.0, path_energy = 0.0, input_energy = 0.0
  for at, sample in samples {
    dot = path[at].minus(path_middle)
    input = sample.position.minus(input_middle)
    along += dot.x * input.x + dot.y * input.y
    across += dot.x * input.y - dot.y * input.x
    path_energy += dot.x * dot.x + dot.y * dot.y
    input_energy += input.x * input.x + input.y * input.y
  }

  if path_energy == 0.0 or input_energy == 0.0 { return none }
  covariance = Point { x: along, y: across }
  correlation = covariance.length() / (path_energy * input_energy).sqrt()

  // Rounding can take a perfect fit's correlation just over 1.
  noise_energy = input_energy * max(1.0 - correlation * correlation, 0.0)
  transform = covariance.divided_by(path_energy)
  Fit {
    transform,
    center: input_middle.minus(path_middle.turned(transform)),
    error: (noise_energy / F64(samples.size) / path_energy).sqrt(),
    correlation,
  }
}

// Returns the correlation, from -1 to 1, between the input and the dot's path at whichever lag up
// to `max_lag` suits it best. Input that doesn't move scores 0.
pub fn score(samples: [Sample], motion: Motion, max_lag: Duration) -> F64 {
  best = fit(samples, motion) else return 0.0
  best.correlation * lag_factor(best.turn_degrees(), motion, max_lag)
}

// Returns how much of a match is left once its turn has to be one that lag explains.
pub fn lag_factor(turn: F64, motion: Motion, max_lag: Duration) -> F64 {
  max(degrees_past_lag(turn, motion, max_lag), 0.0).to_radians().cos()
}

// Returns how far a turn is outside those that lag explains, which is negative if it's inside.
pub fn degrees_past_lag(turn: F64, motion: Motion, max_lag: Duration) -> F64 {
  // Those are the turns within half_range of -half_range.
  half_range = motion.degrees_in(max_lag) / 2.0
  shortest_turn(turn + half_range).abs() - half_range.abs()
}

fn shortest_turn(degrees: F64) -> F64 { (degrees + 180.0).floor_mod(360.0) - 180.0 }
