// A person who isn't following any dot, or who has stopped, shouldn't select anything.

import random
import ../pursuit { Options, Point, Speed }
import ./visitor { Count, Eighth, Input, flattened, follow, menu, record, selections, with_noise }

test "stopping just before a selection cancels it" {
  selector = menu(8)
  followed = follow(selector, each(0..8), 0s, 1.9s)
  stop = followed[followed.size - 1].position
  frozen = record(1.9s, 4s, _ => stop)
  expect selections(selector, followed + with_noise(frozen, each(0.0, 0.02), 1)).is_empty()
}

test "a person who stops before any confidence has grown selects nothing, even with slow dots" {
  selector = menu(4, Options { slowest: 60, fastest: 720 })
  end = selector.window()
  followed = follow(selector, each(0..4), 0s, end)
  stop = followed[followed.size - 1].position
  frozen = record(end, end + 3s, _ => stop)
  expect selections(selector, followed + with_noise(frozen, each(0.0, 0.02), 1)).is_empty()
}

test "nothing gains from 400 ms after a stop, whatever the speeds" (count: Count, seed: u32) {
  var rng = random.new(seed)
  slowest = rng.between(60, 240)
  var selector = menu(count, Options { slowest, fastest: rng.between(slowest + 60, 720), hold: 3s })
  at = rng.below(count)
  start = 1ms * rng.below(60_000)
  stop = start + selector.window() + 1ms * rng.between(-500, 2000)
  noise = each(0.0, 0.005)
  inputs = record(start, stop + 2s, time => selector.dots(min(time, stop))[at].position, rate: 30)

  var before = 0.0
  for input in with_noise(inputs, noise, seed) {
    expect selector.observe(input.time, input.position) is none
    confidence = selector.dots(input.time).sum(dot => dot.confidence)
    expect input.time <= stop + 400ms or confidence <= before
    before = confidence
  }
}

// The window and the hold can't be complete until 1.1 s after this stop.
test "noise doesn't let the slowest dot fire over a second after a stop" {
  selector = menu(4, Options { slowest: 60, fastest: 120 })
  stop = selector.window() - 400ms
  inputs = record(0s, stop + 3s, time => selector.dots(min(time, stop) - 100ms)[0].position)
  expect selections(selector, with_noise(inputs, 0.2, each(1..=10))).is_empty()
}

// The speed is drawn from its type, so this covers whatever speeds are allowed.
test "nothing gains from a second after a noisy stop, at any speed" (speed: Speed, seed: u32) {
  var rng = random.new(seed)

  // Leaving room above the slowest speed keeps the window, and with it the test, short.
  var selector = menu(4, Options { slowest: min(speed, 620), fastest: 720, hold: 1m })
  at = each(0, 1)
  start = 1ms * rng.below(60_000)
  stop = start + selector.window() + 1ms * rng.between(-500, 700)
  inputs = record(start, stop + 2s, time => selector.dots(min(time, stop))[at].position)

  var before = 0.0
  for input in with_noise(inputs, 0.2, seed) {
    _ = selector.observe(input.time, input.position)
    confidence = selector.dots(input.time).sum(dot => dot.confidence)
    expect input.time <= stop + 1s or confidence <= before
    before = confidence
  }
}

test "motionless input selects nothing" (position: Point, count: Eighth) {
  if not position.is_finite() { return }  // Those are refused.
  expect selections(menu(count), record(0s, 4s, _ => position)).is_empty()
}

test "a steady gaze through a noisy tracker selects nothing" (seed: u32) {
  inputs = record(0s, 6s, _ => Point { x: 0.3, y: 0.7 }, rate: 30)
  expect selections(menu(8), with_noise(inputs, 0.01, seed)).is_empty()
}

test "a straight sweep selects nothing" {
  angle = F64(each(0..8) * 45).to_radians()
  heading = Point { x: angle.cos(), y: angle.sin() }
  inputs = record(0s, 6s, time => heading.times(time.float_seconds()))
  expect selections(menu(8), inputs).is_empty()
}

test "waving from side to side selects nothing" {
  selector = menu(8)
  inputs = flattened(follow(selector, each(0..8), 0s, 6s), 0.0)
  expect selections(selector, inputs).is_empty()
}

test "five minutes of looking around select nothing" {
  var rng = random.new(1), inputs = List<Input>(), now = 0s
  while now < 5m {
    spot = Point { x: 20.0 * rng.float(), y: 15.0 * rng.float() }
    end = now + 1ms * rng.between(150, 600)
    inputs.append(record(now, end, _ => spot))
    now = end
  }

  expect selections(menu(8), with_noise(inputs, 0.3, 2)).is_empty()
}

test "five minutes of a drifting tracker select nothing" {
  var rng = random.new(1), position = Point { x: 0.0, y: 0.0 }
  inputs = record(0s, 5m, _ => {
    position = position.plus(Point { x: rng.normal(), y: rng.normal() })
    position
  })

  expect selections(menu(8), inputs).is_empty()
}

test "samples too sparse to show an orbit select nothing" {
  selector = menu(4)
  expect selections(selector, follow(selector, 0, 0s, 20s, rate: 4)).is_empty()
}

test "looking away just before a selection cancels it" {
  selector = menu(8)
  followed = follow(selector, each(0..8), 0s, 2.2s)
  away = record(2.2s, 5s, _ => Point { x: -20.0, y: 9.0 })
  expect selections(selector, with_noise(followed + away, 0.05, 1)).is_empty()
}
