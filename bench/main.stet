// Measures accuracy and speed on simulated people. Every orbit starts with a radius of 1.

import math { tau }
import random
import ../pursuit { Choice, Options, Point, Selector }

const trials = 200

const hand = Options { slowest: 90, fastest: 180, max_lag: 700ms }

fn menu(count: Size, options: Options = Options {}, spacing: F64 = 0.0) -> Selector {
  choices = List.filled_by(count, at => {
    Choice { id: "{at}", center: Point { x: spacing * F64(at), y: 0.0 }, radius: 1.0 }
  })

  Selector.new(choices, options)
}

fn jitter(edit rng: random.Rng, deviation: F64) -> Point {
  Point { x: rng.normal(), y: rng.normal() }.times(deviation)
}

fn outcome(take times: List<Duration>, wrong: Int) -> Text {
  times.sort()
  median = if times.get(times.size / 2) is some(time) { "{time.ms()} ms" } else { "none" }
  longest = if times.last() is some(time) { "{time.ms()} ms" } else { "none" }
  "{times.size} right and {wrong} wrong, median {median}, longest {longest}"
}

// Follows one dot for up to 10 seconds at 60 Hz, and returns what was selected and how soon.
fn trial(edit rng: random.Rng, count: Size, at: Size, noise: F64) -> (Text, Duration)? {
  var selector = menu(count)
  start = 1ms * rng.below(60_000)
  lag = 1ms * rng.between(0, 250)
  for step in 0..600 {
    elapsed = 1s * step / 60
    position = selector.dots(start + elapsed - lag)[at].position.plus(jitter(edit rng, noise))
    if selector.observe(start + elapsed, position) is some(id) { return (id, elapsed) }
  }

  none
}

fn report_following(count: Size, noise: F64) {
  var rng = random.new(count), times = List<Duration>(), wrong = 0
  for round in 0..trials {
    (id, elapsed) = trial(edit rng, count, round % count, noise) else continue
    if id == "{round % count}" { times.push(elapsed) } else { wrong += 1 }
  }

  Console.print("{trials} followers, {count} choices, noise {noise}: {outcome(times, wrong)}")
}

// Follows one dot, and switches to another while the first one's confidence is growing.
fn report_switching(name: Str, options: Options, count: Size, spacing: F64, noise: F64 = 0.2) {
  var rng = random.new(1), second = 0, first = 0, late = 0, latest = 0s
  for round in 0..trials * 5 {
    var selector = menu(count, options, spacing)
    at = round % count
    next = (at + 1 + rng.below(count - 1)) % count
    start = 1ms * rng.below(60_000)
    switch = selector.window() + 1ms * rng.below(700)
    for step in 0..3600 {
      elapsed = 1s * step / 60
      dot = selector.dots(start + elapsed - 100ms)[if elapsed < switch { at } else { next }]
      position = dot.position.plus(jitter(edit rng, noise))
      id = selector.observe(start + elapsed, position) else continue
      if id == "{next}" { second += 1 }
      if id == "{at}" {
        first += 1
        if elapsed - switch > 1.2s { late += 1 }
        latest = max(latest, elapsed - switch)
      }

      break
    }
  }

  Console.print(
    "switching among {count} dots, {spacing} apart, {name} options, noise {noise}: {second} got the second, and {first} the first, {late} of them over 1.2 s later, and up to {latest.ms()} ms"
  )
}

// Follows the slowest dot that's allowed, and keeps still while its confidence is growing.
fn report_stopping(rate: Int) {
  var rng = random.new(1), fired = 0, latest = 0s
  for _ in 0..trials * 5 {
    var selector = menu(4, Options { slowest: 60, fastest: 120 })
    start = 1ms * rng.below(60_000)
    stop = selector.window() + 1ms * rng.below(700)
    for step in 0..10 * rate {
      elapsed = 1s * step / rate
      dot = selector.dots(start + min(elapsed, stop) - 100ms)[0]
      if selector.observe(start + elapsed, dot.position.plus(jitter(edit rng, 0.2))) is not none {
        fired += 1
        latest = max(latest, elapsed - stop)
        break
      }
    }
  }

  Console.print("stopping at {rate} Hz: {fired} still selected, up to {latest.ms()} ms later")
}

// Follows one dot with the eyes for up to 30 seconds. Its choice moves by a distance and grows by a
// factor at some moment before it would have been selected, and then back and forth every `period`.
fn report_moving(count: Size, distance: F64, growth: F64 = 1.0, period: Duration = 1h) {
  var rng = random.new(1), times = List<Duration>(), wrong = 0
  for round in 0..trials * 5 {
    before = menu(count)
    at = round % count
    angle = tau * rng.float()
    var choices = copy before.choices
    choices[at].center = Point { x: angle.cos(), y: angle.sin() }.times(distance)
    choices[at].radius = growth

    var selector = copy before, after = copy before
    after.set_choices(choices)
    start = 1ms * rng.below(60_000)
    first_move = min(period, before.window() + 700ms) * rng.below(1000) / 1000
    for step in 0..1800 {
      elapsed = 1s * step / 60
      has_moved = is_away(elapsed - first_move, period)
      selector.set_choices(if has_moved { after.choices } else { before.choices })

      seen = if is_away(elapsed - 100ms - first_move, period) { after } else { before }
      position = seen.dots(start + elapsed - 100ms)[at].position.plus(jitter(edit rng, 0.2))
      id = selector.observe(start + elapsed, position) else continue
      if id == "{at}" { times.push(elapsed) } else { wrong += 1 }
      break
    }
  }

  Console.print(
    "one of {count} choices moves by {distance} and grows by {growth}, every {period}: {outcome(times, wrong)}"
  )
}

// Follows one dot with the eyes for up to 30 seconds, while its choice scrolls steadily. The speed
// is in radii a second.
fn report_scrolling(count: Size, speed: F64) {
  var rng = random.new(1), times = List<Duration>(), wrong = 0
  for round in 0..trials * 5 {
    unmoved = menu(count)
    var selector = copy unmoved, choices = copy unmoved.choices
    at = round % count
    angle = tau * rng.float()
    velocity = Point { x: angle.cos(), y: angle.sin() }.times(speed)
    start = 1ms * rng.below(60_000)
    for step in 0..1800 {
      elapsed = 1s * step / 60
      choices[at].center = velocity.times(elapsed.float_seconds())
      selector.set_choices(choices)

      seen_center = velocity.times((elapsed - 100ms).float_seconds())
      seen = unmoved.dots(start + elapsed - 100ms)[at].position.plus(seen_center)
      id = selector.observe(start + elapsed, seen.plus(jitter(edit rng, 0.2))) else continue
      if id == "{at}" { times.push(elapsed) } else { wrong += 1 }
      break
    }
  }

  Console.print("one of {count} choices scrolls at {speed}: {outcome(times, wrong)}")
}

fn is_away(since_first_move: Duration, period: Duration) -> Bool {
  since_first_move >= 0s and since_first_move / period % 2 == 0
}

// Feeds an hour of jitter at 60 Hz to four choices, and may give their list again on every frame.
fn report_room(room: Size, is_given_again: Bool = false) {
  choices = copy menu(4).choices
  var selector = Selector.with_room(choices, room), rng = random.new(1)
  started = Clock.monotonic()
  for step in 0..3600 * 60 {
    if is_given_again { selector.set_choices(choices) }
    _ = selector.observe(1s * step / 60, jitter(edit rng, 1.0))
  }

  spent = Clock.monotonic() - started
  Console.print(
    "an hour with room for {room}, list given again {is_given_again}: window {selector.window().ms()} ms, in {spent.ms()} ms"
  )
}

// Feeds an hour of input that follows no dot.
fn report_idle(name: Str, count: Size, rate: Int, next_position: fn() -> Point) {
  var selector = menu(count), fired = 0
  started = Clock.monotonic()
  for step in 0..3600 * rate {
    if selector.observe(1s * step / rate, next_position()) is not none { fired += 1 }
  }

  spent = Clock.monotonic() - started
  Console.print(
    "an hour of {name}, {count} choices, {rate} Hz: {fired} selected, in {spent.ms()} ms"
  )
}

fn main() {
  for count in [4, 8, 12, 24] {
    for noise in [0.2, 0.5, 0.8] { report_following(count, noise) }
  }

  for (name, options) in [("default", Options {}), ("hand", hand)] {
    for count in [8, 24] {
      for spacing in [5.0, 3.0, 0.0] { report_switching(name, options, count, spacing) }
      report_switching(name, options, count, 0.0, noise: 0.0)
    }
  }

  for rate in [60, 30, 10] { report_stopping(rate) }

  for count in [8, 24] {
    for distance in [0.5, 1.0, 3.0, 10.0] { report_moving(count, distance) }
    report_moving(count, 0.0, growth: 2.0)
  }

  for count in [8, 24] {
    for distance in [1.0, 3.0, 10.0] { report_moving(count, distance, period: 2s) }
    for speed in [0.25, 1.0, 3.0] { report_scrolling(count, speed) }
  }

  // These rest for a window plus the hold between moves.
  report_moving(8, 3.0, period: 2.3s)
  for distance in [3.0, 10.0] { report_moving(24, distance, period: 7.5s) }

  for room in [4, 8, 12, 16, 24] { report_room(room) }
  report_room(8, is_given_again: true)

  var rng = random.new(1)
  report_idle("jitter", 8, 10, () => jitter(edit rng, 1.0))
  report_idle("jitter", 8, 1000, () => jitter(edit rng, 1.0))
  report_idle("jitter", 40, 60, () => jitter(edit rng, 1.0))

  var position = Point { x: 0.0, y: 0.0 }
  report_idle("drift", 8, 60, () => {
    position = position.plus(jitter(edit rng, 1.0))
    position
  })

  report_idle("looking around", 8, 60, () => {
    if rng.chance(0.05) { position = jitter(edit rng, 6.0) }
    position.plus(jitter(edit rng, 0.3))
  })

  // A hand on a spring that's pushed at random makes smooth loops, some of them like an orbit.
  var velocity = Point { x: 0.0, y: 0.0 }
  report_idle("a wandering hand", 8, 60, () => {
    velocity = velocity.times(0.95).minus(position.times(0.001)).plus(jitter(edit rng, 1.0))
    position = position.plus(velocity)
    position
  })
}
