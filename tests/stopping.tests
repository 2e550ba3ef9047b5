// Keeping exactly still cancels a choice that was nearly selected.

import random
import ../pursuit { Options, Point }
import ./visitor { Selection, any_options, feed, follow, hand, menu, record }

test "a hand that stops loses its confidence, and moving off doesn't finish the selection" {
  var selector = menu(24, hand, spacing: 0.0)
  stop = (selector.window() + 500ms).round_up(20ms)
  followed = follow(selector, 0, 0s, stop + 20ms, rate: 50)
  expect feed(edit selector, followed) == [] and selector.dots(stop)[0].confidence > 0.6

  spot = followed[followed.size - 1].position
  heading = Point { x: 1.0, y: -1.0 }.divided_by(2.0.sqrt())
  moving_off = stop + 2s
  inputs = record(stop + 20ms, moving_off + 3s, time => {
    spot.plus(heading.times(max(time - moving_off, 0s).float_seconds()))
  }, rate: 50)

  for input in inputs {
    expect selector.observe(input.time, input.position) is none or input.time <= stop + 400ms
    if stop + 1s <= input.time <= moving_off {
      expect selector.dots(input.time).sum(dot => dot.confidence) == 0.0
    }
  }
}

// The hold is too long to finish, so that there's confidence to lose.
test "confidence fades from 400 ms after any stop, even among stray readings" (seed: u32) {
  var rng = random.new(seed)
  options = Options { ..each(hand, any_options(edit rng)), hold: 10s }
  var selector = menu(rng.between(2, 8), options)
  at = rng.below(selector.choices.size)
  stop = (selector.window() + 1ms * rng.between(200, 1000)).round_up(40ms)
  followed = follow(selector, at, 0s, stop + 40ms, options.max_lag / 2, rate: 25)
  expect feed(edit selector, followed) == [] and selector.dots(stop)[at].confidence > 0.0

  // At 25 Hz, every sample is judged.
  var rest = record(stop + 40ms, stop + 1.4s, _ => followed[followed.size - 1].position, rate: 25)
  if rng.chance(0.5) { rest[rng.below(8)].position = Point { x: -400.0, y: 0.0 } }
  for input in rest {
    before = selector.dots(input.time)[at].confidence
    expect selector.observe(input.time, input.position) is none
    if input.time >= stop + 400ms {
      expect selector.dots(input.time)[at].confidence.is_near(max(before - 0.008, 0.0), 1e-9)
    }
  }
}

test "a stop of 800 ms takes away all confidence, and following again earns it back" {
  var selector = menu(24, spacing: 0.0)
  inputs = record(0s, 10s, time => {
    seen = if 7.2s <= time < 8s { 7.2s } else { time }
    selector.dots(seen - 100ms)[0].position
  }, rate: 50)

  expect feed(edit selector, inputs.filter(input => input.time <= 7.52s)) == []
  expect selector.dots(7.52s)[0].confidence > 0.85
  expect feed(edit selector, inputs.filter(input => 7.52s < input.time <= 7.92s)) == []
  expect selector.dots(7.92s)[0].confidence == 0.0
  expect feed(edit selector, inputs.filter(input => input.time > 7.92s))
    == [Selection { time: 9.08s, id: "0" }]
}
