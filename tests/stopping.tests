// A person who was following a dot keeps still, or looks away, before it's selected.

import random
import ../pursuit { Options, Point, Speed }
import ./visitor {
  Count, Selection, any_options, feed, follow, hand, menu, record, selections, with_noise,
}

test "stopping just before a selection cancels it" {
  selector = menu(8)
  followed = follow(selector, each(0..8), 0s, 1.9s)
  stop = followed[followed.size - 1].position
  frozen = record(1.9s, 4s, _ => stop)
  expect selections(selector, followed + with_noise(frozen, each(0.0, 0.02), 1)).is_empty()
}

test "a person who stops before any confidence has grown selects nothing, even with slow dots" {
  selector = menu(4, Options { slowest: 60, fastest: 720 })
  end = selector.window()
  followed = follow(selector, each(0..4), 0s, end)
  stop = followed[followed.size - 1].position
  frozen = record(end, end + 3s, _ => stop)
  expect selections(selector, followed + with_noise(frozen, each(0.0, 0.02), 1)).is_empty()
}

test "nothing gains from 400 ms after a stop, whatever the speeds" (count: Count, seed: u32) {
  var rng = random.new(seed)
  slowest = rng.between(60, 240)
  var selector = menu(count, Options { slowest, fastest: rng.between(slowest + 60, 720), hold: 3s })
  at = rng.below(count)
  start = 1ms * rng.below(60_000)
  stop = start + selector.window() + 1ms * rng.between(-500, 2000)
  noise = each(0.0, 0.005)
  inputs = record(start, stop + 2s, time => selector.dots(min(time, stop))[at].position, rate: 30)

  var before = 0.0
  for input in with_noise(inputs, noise, seed) {
    expect selector.observe(input.time, input.position) is none
    confidence = selector.dots(input.time).sum(dot => dot.confidence)
    expect input.time <= stop + 400ms or confidence <= before
    before = confidence
  }
}

// The window and the hold can't be complete until 1.1 s after this stop.
test "noise doesn't let the slowest dot fire over a second after a stop" {
  selector = menu(4, Options { slowest: 60, fastest: 120 })
  stop = selector.window() - 400ms
  inputs = record(0s, stop + 3s, time => selector.dots(min(time, stop) - 100ms)[0].position)
  expect selections(selector, with_noise(inputs, 0.2, each(1..=10))).is_empty()
}

// The speed is drawn from its type, so this covers whatever speeds are allowed.
test "nothing gains from a second after a noisy stop, at any speed" (speed: Speed, seed: u32) {
  var rng = random.new(seed)

  // Leaving room above the slowest speed keeps the window, and with it the test, short.
  var selector = menu(4, Options { slowest: min(speed, 620), fastest: 720, hold: 1m })
  at = each(0, 1)
  start = 1ms * rng.below(60_000)
  stop = start + selector.window() + 1ms * rng.between(-500, 700)
  inputs = record(start, stop + 2s, time => selector.dots(min(time, stop))[at].position)

  var before = 0.0
  for input in with_noise(inputs, 0.2, seed) {
    _ = selector.observe(input.time, input.position)
    confidence = selector.dots(input.time).sum(dot => dot.confidence)
    expect input.time <= stop + 1s or confidence <= before
    before = confidence
  }
}

test "a hand that stops loses its confidence, and moving off doesn't finish the selection" {
  var selector = menu(24, hand, spacing: 0.0)
  stop = (selector.window() + 500ms).round_up(20ms)
  followed = follow(selector, 0, 0s, stop + 20ms, rate: 50)
  expect feed(edit selector, followed) == [] and selector.dots(stop)[0].confidence > 0.6

  spot = followed[followed.size - 1].position
  heading = Point { x: 1.0, y: -1.0 }.divided_by(2.0.sqrt())
  moving_off = stop + 2s
  inputs = record(stop + 20ms, moving_off + 3s, time => {
    spot.plus(heading.times(max(time - moving_off, 0s).float_seconds()))
  }, rate: 50)

  for input in inputs {
    expect selector.observe(input.time, input.position) is none or input.time <= stop + 400ms
    if stop + 1s <= input.time <= moving_off {
      expect selector.dots(input.time).sum(dot => dot.confidence) == 0.0
    }
  }
}

// The hold is too long to finish, so that there's confidence to lose.
test "confidence fades from 400 ms after any stop, even among stray readings" (seed: u32) {
  var rng = random.new(seed)
  options = Options { ..each(hand, any_options(edit rng)), hold: 10s }
  var selector = menu(rng.between(2, 8), options)
  at = rng.below(selector.choices.size)
  stop = (selector.window() + 1ms * rng.between(200, 1000)).round_up(40ms)
  followed = follow(selector, at, 0s, stop + 40ms, options.max_lag / 2, rate: 25)
  expect feed(edit selector, followed) == [] and selector.dots(stop)[at].confidence > 0.0

  // At 25 Hz, every sample is judged.
  var rest = record(stop + 40ms, stop + 1.4s, _ => followed[followed.size - 1].position, rate: 25)
  if rng.chance(0.5) { rest[rng.below(8)].position = Point { x: -400.0, y: 0.0 } }
  for input in rest {
    before = selector.dots(input.time)[at].confidence
    expect selector.observe(input.time, input.position) is none
    if input.time >= stop + 400ms {
      expect selector.dots(input.time)[at].confidence.is_near(max(before - 0.008, 0.0), 1e-9)
    }
  }
}

test "a stop of 800 ms takes away all confidence, and following again earns it back" {
  var selector = menu(24, spacing: 0.0)
  inputs = record(0s, 10s, time => {
    seen = if 7.2s <= time < 8s { 7.2s } else { time }
    selector.dots(seen - 100ms)[0].position
  }, rate: 50)

  expect feed(edit selector, inputs.filter(input => input.time <= 7.52s)) == []
  expect selector.dots(7.52s)[0].confidence > 0.85
  expect feed(edit selector, inputs.filter(input => 7.52s < input.time <= 7.92s)) == []
  expect selector.dots(7.92s)[0].confidence == 0.0
  expect feed(edit selector, inputs.filter(input => input.time > 7.92s))
    == [Selection { time: 9.08s, id: "0" }]
}

test "looking away just before a selection cancels it" {
  selector = menu(8)
  followed = follow(selector, each(0..8), 0s, 2.2s)
  away = record(2.2s, 5s, _ => Point { x: -20.0, y: 9.0 })
  expect selections(selector, with_noise(followed + away, 0.05, 1)).is_empty()
}

test "after 100 ms of looking elsewhere, confidence fades twice as fast as it grew" {
  var selector = menu(4, Options { hold: 1s })
  expect feed(edit selector, follow(selector, 0, 0s, 2040ms, rate: 25)).is_empty()
  levels = record(2040ms, 2360ms, _ => Point { x: -20.0, y: 9.0 }, rate: 25).map(input => {
    _ = selector.observe(input.time, input.position)
    (selector.dots(input.time)[0].confidence * 100.0).round()
  })

  expect levels == [40.0, 40.0, 32.0, 24.0, 16.0, 8.0, 0.0, 0.0]
}
