// A near tie between two choices selects neither.

import random
import ./visitor { any_options, halfway, menu, record, selected_ids, selections, with_noise }

test "input halfway between two dots selects neither" {
  selector = menu(each(2, 4, 8, 12))
  lag = each(0s, 120ms, 250ms)
  for a in 0..selector.choices.size {
    for b in 0..a {
      inputs = halfway(selector, a, b, 0s, 6s, lag)
      expect selections(selector, with_noise(inputs, 0.03, a)).is_empty()
    }
  }
}

test "input halfway between two dots doesn't select the dot whose speed is between theirs" {
  selector = menu(24)
  (a, b) = each((0, 14), (9, 19))
  inputs = halfway(selector, a, b, 0s, selector.window() * 4)
  expect selected_ids(selector, with_noise(inputs, 0.03, 1)).is_empty()
}

test "halfway input selects nothing at all, whatever the options" (seed: u32) {
  var rng = random.new(seed)
  options = any_options(edit rng)
  count = rng.between(2, 24)
  selector = menu(count, options)
  [a, any_other] = rng.sample(List.filled_by(count, at => at), 2) else panic("expected two")

  // In a large menu, dots two places apart usually go the same way, with one speed between them.
  b = each(any_other, (a + 2) % count)
  if a == b { return }
  start = 1ms * rng.below(60_000)
  lag = options.max_lag * rng.between(0, 4) / 4
  inputs = halfway(selector, a, b, start, start + selector.window() * 2 + options.hold, lag)
  expect selected_ids(selector, with_noise(inputs, 0.03, seed)).is_empty()
}

test "a tracker that flips between two people, each following a dot, selects nothing" {
  selector = menu(4, spacing: 13.0)
  inputs = record(0s, 6s, time => selector.dots(time)[time / 20ms % 2].position, rate: 50)
  expect selected_ids(selector, with_noise(inputs, 0.1, 1)).is_empty()
}

test "a person who looks at each of two dots for half of every window selects nothing" {
  selector = menu(12, spacing: 13.0)
  turn = selector.window() / 2
  inputs = record(0s, 10s, time => selector.dots(time)[time / turn % 2].position, rate: 50)
  expect selected_ids(selector, with_noise(inputs, 0.1, 1)).is_empty()
}

test "a near-even split between two distant dots selects nothing, whatever the options" (
  seed: u32,
) {
  var rng = random.new(seed)
  options = any_options(edit rng)
  count = rng.between(2, 16)
  selector = menu(count, options, spacing: F64(rng.between(10, 40)))
  [a, b] = rng.sample(List.filled_by(count, at => at), 2) else panic("expected two")
  start = 1ms * rng.below(60_000)
  (cycle, percent) = each((40ms, 50), (selector.window() / rng.between(1, 4), rng.between(45, 55)))
  first_turn = cycle * percent / 100
  inputs = record(start, start + selector.window() * 2 + options.hold, time => {
    at = if (time - start) % cycle < first_turn { a } else { b }
    selector.dots(time - options.max_lag / 2)[at].position
  }, rate: 50)

  expect selected_ids(selector, with_noise(inputs, 0.1, seed)).is_empty()
}
