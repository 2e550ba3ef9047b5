// A tracker may give stray readings. Those at regular intervals can fall in step with the judging.

import random
import ../pursuit { Options, Point }
import ./visitor {
  Selection, follow, hand, menu, selected_ids, selections, with_noise, with_strays,
}

test "a stray reading of any size doesn't keep a follower from their choice" {
  selector = menu(8)
  inputs = with_noise(follow(selector, 5, 0s, 3s), 0.2, 1)
  stray = Point { x: each(-40.0, F64.max_value()), y: 0.0 }
  expect selected_ids(selector, with_strays(inputs, 13, stray: stray)) == ["5"]
}

test "a noisy follower gets their choice though a quarter of the input is strays" {
  selector = menu(8)
  inputs = with_noise(follow(selector, 5, 0s, 3s), 0.2, 1)
  expect selected_ids(selector, with_strays(inputs, 4)) == ["5"]
}

test "regular strays don't keep a follower from their choice, whichever sample they start on" {
  selector = menu(8, spacing: 0.0)
  (rate, period) = each((100, 4), (120, 5), (1000, 40))
  inputs = with_strays(follow(selector, 5, 0s, 3.5s, rate: rate), period, each(0..period))
  expect selected_ids(selector, inputs) == ["5"]
}

test "strays in any rhythm, up to a quarter of the input, cost less than a hold" (seed: u32) {
  var rng = random.new(seed)
  options = each(Options {}, hand)
  selector = menu(4, options, spacing: 0.0)
  at = rng.below(4)
  start = 1ms * rng.below(60_000)
  end = start + selector.window() + options.hold * 2
  rate = rng.between(25, 250)
  var inputs = follow(selector, at, start, end, rate: rate)

  // Half of these periods are about a multiple of 20 ms, and so likely to fall in step.
  burst = rng.between(1, max(rate / 100, 1))
  drawn = if rng.chance(0.5) { rng.below(30) } else { (rate * rng.between(1, 5)).ceil_div(50) }
  period = max(drawn, burst * 4)
  first = rng.below(period)
  for offset in 0..burst { inputs = with_strays(inputs, period, first + offset) }
  expect selected_ids(selector, inputs) == ["{at}"]
}

test "regular strays only delay a follower if they fall on the samples that are judged" {
  selector = menu(8, spacing: 0.0)
  (first, time) = each((0, 2.56s), (1, 2.32s), (2, 2.32s), (3, 2.32s))
  inputs = with_strays(follow(selector, 5, 0s, 3s, rate: 100), 4, first)
  expect selections(selector, inputs) == [Selection { time, id: "5" }]
}
