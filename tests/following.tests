// A person who follows a dot gets its choice.

import random
import ../pursuit { Options, Point }
import ./visitor {
  Count, Eighth, Selection, any_options, flattened, follow, hand, menu, record, selected_ids,
  selections, with_noise,
}

test "every choice can be selected, at any lag that's allowed" {
  selector = menu(each(1, 2, 3, 5, 8, 12))
  lag = each(0s, 120ms, 250ms)
  for at in 0..selector.choices.size {
    inputs = follow(selector, at, 7s, 8s + selector.window(), lag)
    expect selected_ids(selector, inputs) == ["{at}"]
  }
}

test "a noisy follower gets their choice and no other" (at: Eighth, lag_ms: u8, seed: u32) {
  selector = menu(8)
  start = 1ms * Int(seed)
  inputs = follow(selector, at, start, start + 4s, 1ms * Int(lag_ms))
  expect selected_ids(selector, with_noise(inputs, 0.4, seed)) == ["{at}"]
}

test "slow dots and a long lag suit a hand" {
  selector = menu(4, hand)
  at = each(0..4)
  inputs = follow(selector, at, 0s, 5s, each(0s, 700ms), rate: 30)
  expect selected_ids(selector, with_noise(inputs, 0.2, 1)) == ["{at}"]
}

test "confidence grows for the followed choice alone" {
  var selector = menu(4), levels = List<F64>()
  for input in follow(selector, 1, 0s, 3s) {
    if selector.observe(input.time, input.position) is not none { break }
    dots = selector.dots(input.time)
    expect dots.all(dot => dot.id == "1" or dot.confidence == 0.0)
    levels.push(dots[1].confidence)
  }

  expect levels.is_sorted()
  levels.dedup()
  expect levels[0] == 0.0 and levels.size >= 10 and 0.9 < levels[levels.size - 1] < 1.0
}

test "no choices select nothing" {
  expect selections(menu(0), follow(menu(1), 0, 0s, 3s)).is_empty()
}

test "a follower gets their choice from a menu of 40" {
  selector = menu(40)
  at = each(0, 9, 14, 25, 39)
  inputs = follow(selector, at, 0s, selector.window() + 1s, rate: 20)
  expect selected_ids(selector, with_noise(inputs, 0.2, at)) == ["{at}"]
}

test "any range of speeds works" {
  (slowest, fastest) = each((60, 80), (60, 720), (100, 130), (360, 480), (600, 720))
  max_lag = each(0s, 250ms, 2s)
  selector = menu(6, Options { slowest, fastest, max_lag })
  for at in 0..6 {
    inputs = follow(selector, at, 0s, selector.window() + 1s, max_lag, rate: 25)
    expect selected_ids(selector, inputs) == ["{at}"]
  }
}

test "a follower who lags more than is allowed doesn't get another choice" {
  selector = menu(each(8, 12))
  lag = each(350ms, 450ms)
  for at in 0..selector.choices.size {
    inputs = with_noise(follow(selector, at, 0s, 8s, lag, rate: 30), 0.2, at)
    expect selected_ids(selector, inputs).all(id => id == "{at}")
  }
}

test "where a person looked before doesn't lead to a wrong choice" (x: i8, y: i8, seed: u32) {
  selector = menu(each(8, 16))
  at = seed % selector.choices.size
  spot = selector.choices[at].center.plus(Point { x: F64(x), y: F64(y) }.times(0.1))
  start = 4s + 1ms * Int(seed % 1000)
  inputs = record(0s, start, _ => spot, rate: 30)
    + follow(selector, at, start, start + selector.window() + 2s, rate: 30)

  ids = selected_ids(selector, with_noise(inputs, 0.3, seed))
  expect not ids.is_empty() and ids.all(id => id == "{at}")
}

test "a follower gets their choice on time, whatever the options" (count: Count, seed: u32) {
  var rng = random.new(seed)
  options = any_options(edit rng)
  selector = menu(count, options)
  at = rng.below(count)
  start = 1ms * rng.below(60_000)
  due = start + selector.window() + options.hold
  lag = options.max_lag * rng.between(0, 4) / 4
  inputs = follow(selector, at, start, due + 500ms, lag, rate: rng.between(10, 60))
  [only] = selections(selector, inputs) else panic("expected one selection")

  // It can be late by the 100 ms between samples, and the 40 ms before the first judgment.
  expect only.id == "{at}" and due <= only.time <= due + 140ms
}

test "a follower on a shared orbit gets their choice on time" {
  selector = menu(24, spacing: 0.0)
  expect selections(selector, follow(selector, 9, 0s, 8s, rate: 50))
    == [Selection { time: 7480ms, id: "9" }]
}

// Among so many, some dot at nearly the same speed is often better placed for the last second.
test "a follower who is always a little too late or too early gets their choice on time" {
  selector = menu(24, spacing: 0.0)
  at = each(0..24)
  expect selections(selector, follow(selector, at, 0s, 8s, each(-60ms, 330ms), rate: 25))
    == [Selection { time: 7480ms, id: "{at}" }]
}

test "a follower whose input drifts or is flattened gets their choice" {
  selector = menu(8, spacing: 0.0)
  at = each(0..8)
  (drift, height) = each((0.5, 1.0), (0.0, 0.5))
  var inputs = flattened(follow(selector, at, 0s, 3s, rate: 50), height)
  for edit input in inputs { input.position.x += drift * input.time.float_seconds() }
  expect selected_ids(selector, inputs) == ["{at}"]
}
