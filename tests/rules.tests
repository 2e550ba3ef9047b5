// The rules in SPEC.md, tried from outside the package.

import random
import ../pursuit { Point }
import ./visitor {
  Eighth, any_options, feed, follow, halfway, menu, moved, record, selected_ids, selections,
  with_noise,
}

test "shifting and scaling change neither the choice nor its time" (
  at: Eighth,
  seed: u32,
  shift_x: i16,
  shift_y: i16,
  power: i8,
) {
  selector = menu(8)
  inputs = with_noise(follow(selector, at, 0s, 4s), 0.4, seed)
  expected = selections(selector, inputs)
  expect not expected.is_empty()

  shift = Point { x: F64(shift_x), y: F64(shift_y) }
  expect selections(selector, moved(inputs, 1.07.powi(power), shift)) == expected
}

test "the units can be as large or as small as floats go" {
  selector = menu(4)
  inputs = moved(with_noise(follow(selector, 1, 0s, 3s), 0.1, 1), 1.0, Point { x: -5.0, y: 0.0 })
  scaled = moved(inputs, each(1e-305, 1e308), Point { x: 0.0, y: 0.0 })
  expect selected_ids(selector, scaled) == ["1"]
  expect selections(selector, scaled) == selections(selector, inputs)
}

test "motionless input selects nothing" (position: Point, count: Eighth) {
  if not position.is_finite() { return }  // Those are refused.
  expect selections(menu(count), record(0s, 4s, _ => position)).is_empty()
}

test "a steady gaze through a noisy tracker selects nothing" (seed: u32) {
  inputs = record(0s, 6s, _ => Point { x: 0.3, y: 0.7 }, rate: 30)
  expect selections(menu(8), with_noise(inputs, 0.01, seed)).is_empty()
}

test "input halfway between two dots selects neither" {
  selector = menu(each(2, 4, 8, 12))
  lag = each(0s, 120ms, 250ms)
  for a in 0..selector.choices.size {
    for b in 0..a {
      inputs = halfway(selector, a, b, 0s, 6s, lag)
      expect selections(selector, with_noise(inputs, 0.03, a)).is_empty()
    }
  }
}

test "input halfway between two dots doesn't select the dot whose speed is between theirs" {
  selector = menu(24)
  (a, b) = each((0, 14), (9, 19))
  inputs = halfway(selector, a, b, 0s, selector.window() * 4)
  expect selected_ids(selector, with_noise(inputs, 0.03, 1)).is_empty()
}

test "halfway input selects nothing at all, whatever the options" (seed: u32) {
  var rng = random.new(seed)
  options = any_options(edit rng)
  count = rng.between(2, 24)
  selector = menu(count, options)
  [a, any_other] = rng.sample(List.filled_by(count, at => at), 2) else panic("expected two")

  // In a large menu, dots two places apart usually go the same way, with one speed between them.
  b = each(any_other, (a + 2) % count)
  if a == b { return }
  start = 1ms * rng.below(60_000)
  lag = options.max_lag * rng.between(0, 4) / 4
  inputs = halfway(selector, a, b, start, start + selector.window() * 2 + options.hold, lag)
  expect selected_ids(selector, with_noise(inputs, 0.03, seed)).is_empty()
}

test "a tracker that flips between two people, each following a dot, selects nothing" {
  selector = menu(4, spacing: 13.0)
  inputs = record(0s, 6s, time => selector.dots(time)[time / 20ms % 2].position, rate: 50)
  expect selected_ids(selector, with_noise(inputs, 0.1, 1)).is_empty()
}

test "a person who looks at each of two dots for half of every window selects nothing" {
  selector = menu(12, spacing: 13.0)
  turn = selector.window() / 2
  inputs = record(0s, 10s, time => selector.dots(time)[time / turn % 2].position, rate: 50)
  expect selected_ids(selector, with_noise(inputs, 0.1, 1)).is_empty()
}

test "a near-even split between two distant dots selects nothing, whatever the options" (
  seed: u32,
) {
  var rng = random.new(seed)
  options = any_options(edit rng)
  count = rng.between(2, 16)
  selector = menu(count, options, spacing: F64(rng.between(10, 40)))
  [a, b] = rng.sample(List.filled_by(count, at => at), 2) else panic("expected two")
  start = 1ms * rng.below(60_000)
  (cycle, percent) = each((40ms, 50), (selector.window() / rng.between(1, 4), rng.between(45, 55)))
  first_turn = cycle * percent / 100
  inputs = record(start, start + selector.window() * 2 + options.hold, time => {
    at = if (time - start) % cycle < first_turn { a } else { b }
    selector.dots(time - options.max_lag / 2)[at].position
  }, rate: 50)

  expect selected_ids(selector, with_noise(inputs, 0.1, seed)).is_empty()
}

test "a choice fires again only after a whole new window and hold" {
  selector = menu(4)
  fired = selections(selector, follow(selector, 0, 0s, 10s))
  expect fired.map(selection => selection.id) == ["0", "0", "0", "0"]
  for at in 1..fired.size { expect fired[at].time - fired[at - 1].time >= 2.3s }
}

test "after a selection, a selector acts like a new one" (first: Eighth, next: Eighth, seed: u32) {
  var selector = menu(8), now = 0s
  for input in follow(selector, first, 0s, 3s) {
    now = input.time
    if selector.observe(now, input.position) is not none { break }
  }

  expect now < 2.5s and selector.dots(now).all(dot => dot.confidence == 0.0)
  rest = with_noise(follow(selector, next, now + 10ms, now + 3s), 0.3, seed)
  expect selections(selector, rest) == selections(menu(8), rest)
}

test "a person can select one choice and then another" {
  var selector = menu(8)
  inputs = follow(selector, 6, 0s, 2.6s) + follow(selector, 1, 2.6s, 5.6s)
  expect feed(edit selector, inputs).map(selection => selection.id) == ["6", "1"]
}
