// Measures accuracy and speed on simulated people. Every orbit has a radius of 1.

import random
import ../pursuit { Choice, Options, Point, Selector }

const trials = 200

const hand = Options { slowest: 90, fastest: 180, max_lag: 700ms }

fn menu(count: Size, spacing: F64 = 0.0, options: Options = Options {}) -> Selector {
  choices = List.filled_by(count, at => {
    Choice { id: "{at}", center: Point { x: spacing * F64(at), y: 0.0 }, radius: 1.0 }
  })

  Selector.new(choices, options)
}

fn jitter(edit rng: random.Rng, deviation: F64) -> Point {
  Point { x: rng.normal(), y: rng.normal() }.times(deviation)
}

// Follows one dot for up to 10 seconds at 60 Hz, and returns what was selected and how soon.
fn trial(edit rng: random.Rng, count: Size, at: Size, noise: F64) -> (Text, Duration)? {
  var selector = menu(count)
  start = 1ms * rng.below(60_000)
  lag = 1ms * rng.between(0, 250)
  for step in 0..600 {
    elapsed = 1s * step / 60
    position = selector.dots(start + elapsed - lag)[at].position.plus(jitter(edit rng, noise))
    if selector.observe(start + elapsed, position) is some(id) { return (id, elapsed) }
  }

  none
}

fn report_following(count: Size, noise: F64) {
  var rng = random.new(count), times = List<Duration>(), wrong = 0
  for round in 0..trials {
    (id, elapsed) = trial(edit rng, count, round % count, noise) else continue
    if id == "{round % count}" { times.push(elapsed) } else { wrong += 1 }
  }

  median = if times.sorted().get(times.size / 2) is some(time) { "{time.ms()} ms" } else { "none" }
  Console.print(
    "{count} choices, noise {noise}: {times.size} right and {wrong} wrong of {trials}, median {median}"
  )
}

// Follows one dot, and changes to another while the first one's confidence is growing.
fn report_changing(name: Str, options: Options, count: Size, spacing: F64, noise: F64 = 0.2) {
  var rng = random.new(1), second = 0, first = 0, late = 0, latest = 0s
  for round in 0..trials * 5 {
    var selector = menu(count, spacing, options)
    at = round % count
    next = (at + 1 + rng.below(count - 1)) % count
    start = 1ms * rng.below(60_000)
    change = selector.window() + 1ms * rng.below(700)
    for step in 0..3600 {
      elapsed = 1s * step / 60
      dot = selector.dots(start + elapsed - 100ms)[if elapsed < change { at } else { next }]
      position = dot.position.plus(jitter(edit rng, noise))
      id = selector.observe(start + elapsed, position) else continue
      if id == "{next}" { second += 1 }
      if id == "{at}" {
        first += 1
        if elapsed - change > 1.2s { late += 1 }
        latest = max(latest, elapsed - change)
      }

      break
    }
  }

  Console.print(
    "changing among {count} dots, {spacing} apart, {name} options, noise {noise}: {second} got the second, and {first} the first, {late} of them over 1.2 s later, and up to {latest.ms()} ms"
  )
}

// Follows the slowest dot that's allowed, and keeps still while its confidence is growing.
fn report_stopping(rate: Int) {
  var rng = random.new(1), fired = 0, latest = 0s
  for _ in 0..trials * 5 {
    var selector = menu(4, options: Options { slowest: 60, fastest: 120 })
    start = 1ms * rng.below(60_000)
    stop = selector.window() + 1ms * rng.below(700)
    for step in 0..10 * rate {
      elapsed = 1s * step / rate
      dot = selector.dots(start + min(elapsed, stop) - 100ms)[0]
      if selector.observe(start + elapsed, dot.position.plus(jitter(edit rng, 0.2))) is not none {
        fired += 1
        latest = max(latest, elapsed - stop)
        break
      }
    }
  }

  Console.print("stopping at {rate} Hz: {fired} still selected, up to {latest.ms()} ms later")
}

// Feeds an hour of input that follows no dot.
fn report_idle(name: Str, count: Size, rate: Int, next_position: fn() -> Point) {
  var selector = menu(count), fired = 0
  started = Clock.monotonic()
  for step in 0..3600 * rate {
    if selector.observe(1s * step / rate, next_position()) is not none { fired += 1 }
  }

  spent = Clock.monotonic() - started
  Console.print(
    "an hour of {name}, {count} choices, {rate} Hz: {fired} selected, in {spent.ms()} ms"
  )
}

fn main() {
  for count in [4, 8, 12, 24] {
    for noise in [0.2, 0.5, 0.8] { report_following(count, noise) }
  }

  for (name, options) in [("default", Options {}), ("hand", hand)] {
    for count in [8, 24] {
      for spacing in [5.0, 3.0, 0.0] { report_changing(name, options, count, spacing) }
      report_changing(name, options, count, 0.0, noise: 0.0)
    }
  }

  for rate in [60, 30, 10] { report_stopping(rate) }

  var rng = random.new(1)
  report_idle("jitter", 8, 10, () => jitter(edit rng, 1.0))
  report_idle("jitter", 8, 1000, () => jitter(edit rng, 1.0))
  report_idle("jitter", 40, 60, () => jitter(edit rng, 1.0))

  var position = Point { x: 0.0, y: 0.0 }
  report_idle("drift", 8, 60, () => {
    position = position.plus(jitter(edit rng, 1.0))
    position
  })

  report_idle("looking around", 8, 60, () => {
    if rng.chance(0.05) { position = jitter(edit rng, 6.0) }
    position.plus(jitter(edit rng, 0.3))
  })

  // A hand on a spring that's pushed at random makes smooth loops, some of them like an orbit.
  var velocity = Point { x: 0.0, y: 0.0 }
  report_idle("a wandering hand", 8, 60, () => {
    velocity = velocity.times(0.95).minus(position.times(0.001)).plus(jitter(edit rng, 1.0))
    position = position.plus(velocity)
    position
  })
}
