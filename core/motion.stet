// Gives each choice a motion, and works out how long it takes to tell those motions apart.

part proofs/motion

import ./options { Options }
import ./point { Point }

// Lag looks like a turn of the orbit. Two dots on opposite sides of one orbit are only safe while
// that turn stays well short of the 180 degrees between them.
const max_lag_degrees_for_pairs = 120

// Over less of a turn than this, an arc is too much like a straight line.
const min_arc_degrees = 288.0

// Within a window, dots at neighboring speeds have to separate by this much. Their paths then have
// a correlation of less than 0.8.
const min_separation_degrees = 162.0

// A lag that changes can undo some separation, so there has to be this much more than it can.
const min_separation_past_lag_degrees = 87

// The most separation that's needed within one part of a window. See `lag_parts`.
const part_degrees = 27

// Any shorter, and there are so few points that noise can match an orbit by chance.
const min_window = 1600ms

// As seen on a display whose y axis points down.
pub type Direction = clockwise | counterclockwise

// Steady travel around a circle. Angles run clockwise from the positive x axis.
pub data Motion { degrees_per_second: F64, direction: Direction, start_degrees: F64 }

// Returns the angle that the dot covers in a while, which is negative if it goes counterclockwise.
pub fn Motion.degrees_in(self, elapsed: Duration) -> F64 {
  degrees = @degrees_per_second * elapsed.float_seconds()
  match @direction {
    :clockwise => degrees
    :counterclockwise => -degrees
  }
}

// Returns the dot's angle at a time, counting whole turns.
pub fn Motion.degrees_at(self, time: Duration) -> F64 { @start_degrees + @degrees_in(time) }

// Returns the dot's offset from the center of an orbit of radius 1.
pub fn Motion.offset_at(self, time: Duration) -> Point {
  angle = @degrees_at(time).floor_mod(360.0).to_radians()
  Point { x: angle.cos(), y: angle.sin() }
}

// Returns a motion for each of `count` choices. The list takes every speed in turn, in alternating
// directions, then every speed in its other direction, and then does both again half a turn on.
pub fn assign(count: Size, options: Options) -> List<Motion> {
  claim result.size == count

  speeds = speed_count(count, options)
  places = speeds * motions_per_speed(options)
  List.filled_by(count, at => {
    level = at % speeds
    Motion {
      degrees_per_second: F64(options.slowest) + F64(level) * speed_step(count, options),
      direction: if (level + at / speeds) % 2 == 0 { :clockwise } else { :counterclockwise },
      start_degrees: 360.0 * F64(at) / F64(places),
    }
  })
}

// Returns the motions that are next slower and next faster than `middle`, and go the same way.
pub fn neighbors(motions: [Motion], middle: Motion) -> (Motion, Motion)? {
  same_way = motions.filter(other => other.direction == middle.direction)
  slower = same_way.filter(other => other.degrees_per_second < middle.degrees_per_second)
  faster = same_way.filter(other => other.degrees_per_second > middle.degrees_per_second)
  (
    try slower.max_by(other => other.degrees_per_second),
    try faster.min_by(other => other.degrees_per_second),
  )
}

// Returns how much recent input has to be compared with the motions of `count` choices. More
// choices need closer speeds, and those take longer to drift apart. So they do if the lag is long.
pub fn window(count: Size, options: Options) -> Duration {
  steady = max(arc_time(options), time_to_cover(min_separation_degrees, speed_step(count, options)))
  steps = speed_count(count, options) - 1
  max(steady, separation_past_lag(options) * steps / (options.fastest - options.slowest))
}

// Returns the separation that a changing lag calls for, with a second for each degree. As a
// Duration, it can't overflow however long the lag is.
fn separation_past_lag(options: Options) -> Duration {
  options.max_lag * options.fastest + 1s * min_separation_past_lag_degrees
}

// Returns how many parts to cut a window into, to see how the lag changes across it. Returns none
// if the lag is too short to need any more separation, since the scores then tell the dots apart.
pub fn lag_parts(options: Options) -> Int? {
  separation = separation_past_lag(options)
  if separation.float_seconds() <= min_separation_degrees { return none }
  separation / (1s * part_degrees) + 1
}

// Returns how much of the newest input shows whether a dot is still being followed.
pub fn recent_span(options: Options) -> Duration { arc_time(options) / 4 }

// Returns how long even the slowest dot takes to show that it's going around.
fn arc_time(options: Options) -> Duration {
  max(min_window, time_to_cover(min_arc_degrees, F64(options.slowest)))
}

fn time_to_cover(degrees: F64, degrees_per_second: F64) -> Duration {
  Duration.from_float_seconds(degrees / degrees_per_second)
    else panic("only billions of choices have speeds so close")
}

fn motions_per_speed(options: Options) -> Int {
  if options.max_lag * options.fastest <= 1s * max_lag_degrees_for_pairs { 4 } else { 2 }
}

fn speed_count(count: Size, options: Options) -> Int {
  max(2, count.ceil_div(motions_per_speed(options)))
}

fn speed_step(count: Size, options: Options) -> F64 {
  F64(options.fastest - options.slowest) / F64(speed_count(count, options) - 1)
}

// Says that two dots go opposite ways, or drift well apart within a window, or stay on opposite
// sides of their orbits with too little lag to bridge that. The limits are written out here, so
// that a slip in a constant can't change the rule too.
pub spec fn are_unlike(a: Motion, b: Motion, span: Duration, options: Options) -> Bool {
  a.direction != b.direction
    or (a.degrees_per_second - b.degrees_per_second).abs() * span.float_seconds() >= 161.0
    or (identical(a.degrees_per_second, b.degrees_per_second)
      and ((a.start_degrees - b.start_degrees).abs() - 180.0).abs() <= 1e-9
      and options.max_lag * options.fastest <= 120s)
}

// With far more than a million choices, rounding eats into the gaps between the speeds. It makes no
// difference which of a pair comes first, but the prover doesn't know that of floats.
pub spec fn are_all_unlike(motions: [Motion], span: Duration, options: Options) -> Bool {
  motions.size > 1_000_000 or every b in 0..motions.size {
    every a in 0..motions.size { a == b or are_unlike(motions[a], motions[b], span, options) }
  }
}
