// The steps of the proof that no two dots are alike.

part of motion

pub proof fn all_are_unlike(count: Size, options: Options, span: Duration) {
  require is_long_enough(span, count, options)

  spec motions = assign(count, options)
  claim are_all_unlike(motions, span, options)

  if count <= 1_000_000 {
    prove every b in 0..count {
      every a in 0..count { a == b or are_unlike(motions[a], motions[b], span, options) }
    } by {
      if a != b { pair_is_unlike(count, options, span, min(a, b), max(a, b)) }
    }
  }
}

spec fn is_long_enough(span: Duration, count: Size, options: Options) -> Bool {
  Duration.from_float_seconds(min_separation_degrees / speed_step(count, options)) is some(needed)
    and span >= needed
}

// Dots at different speeds are at least a step apart, which the window is long enough to show. At
// one speed, `assign` has up to four rows of alternating directions, so two dots that go the same
// way are two rows apart, and that's half a turn.
proof fn pair_is_unlike(count: Size, options: Options, span: Duration, a: Size, b: Size) {
  require a < b < count <= 1_000_000
  require is_long_enough(span, count, options)

  spec motions = assign(count, options)
  claim are_unlike(motions[a], motions[b], span, options)
  claim are_unlike(motions[b], motions[a], span, options)

  speeds = speed_count(count, options)
  step = speed_step(count, options)
  prove 1e-6 <= step <= 720.0
  if a % speeds != b % speeds {
    rounds_to_a_microsecond(min_separation_degrees / step, span)
    covers_the_separation(step, span.float_seconds())
    if a % speeds < b % speeds {
      levels_drift_apart(motions[a], motions[b], a % speeds, b % speeds, step, span, options)
    } else {
      levels_drift_apart(motions[b], motions[a], b % speeds, a % speeds, step, span, options)
    }
  } else if motions[a].direction == motions[b].direction {
    prove b < speeds * motions_per_speed(options)
    two_rows_apart(a, b, speeds)
    prove motions_per_speed(options) == 4
    prove identical(motions[a].degrees_per_second, motions[b].degrees_per_second)
    pair_is_opposite(motions[a], motions[b], a, speeds, span, options)
  }
}

proof fn rounds_to_a_microsecond(seconds: F64, span: Duration) {
  require 0.2 <= seconds <= 2e8
  require Duration.from_float_seconds(seconds) is some(needed) and span >= needed

  claim span >= 0s and span.float_seconds() >= seconds - 1e-5
}

proof fn covers_the_separation(step: F64, seconds: F64) {
  require 1e-6 <= step <= 720.0, 162.0 / step - 1e-5 <= seconds <= 1e13

  claim step * seconds >= 161.9
}

proof fn two_rows_apart(a: Size, b: Size, speeds: Size) {
  require a < b < speeds * 4, a % speeds == b % speeds
  require ((a % speeds + a / speeds) % 2 == 0) == ((b % speeds + b / speeds) % 2 == 0)

  claim b == a + 2 * speeds
}

proof fn levels_drift_apart(
  slow: Motion,
  fast: Motion,
  low: Size,
  high: Size,
  step: F64,
  span: Duration,
  options: Options,
) {
  require low < high <= 1_000_000, 1e-6 <= step <= 720.0
  require span >= 0s, step * span.float_seconds() >= 161.9
  require identical(slow.degrees_per_second, F64(options.slowest) + F64(low) * step)
  require identical(fast.degrees_per_second, F64(options.slowest) + F64(high) * step)

  claim are_unlike(slow, fast, span, options) and are_unlike(fast, slow, span, options)
}

proof fn pair_is_opposite(
  a: Motion,
  b: Motion,
  at: Size,
  speeds: Size,
  span: Duration,
  options: Options,
) {
  require 1 <= speeds <= 1_000_000, at < 2 * speeds, options.max_lag * options.fastest <= 120s
  require identical(a.degrees_per_second, b.degrees_per_second)
  require identical(a.start_degrees, 360.0 * F64(at) / F64(speeds * 4))
  require identical(b.start_degrees, 360.0 * F64(at + 2 * speeds) / F64(speeds * 4))

  claim are_unlike(a, b, span, options) and are_unlike(b, a, span, options)
}
