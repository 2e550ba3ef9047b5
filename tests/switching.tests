// A person switches from one dot to another before the first is selected.

import random
import ../pursuit { Options, Selector }
import ./visitor {
  Count, Input, Selection, feed, flattened, follow, hand, menu, record, selected_ids, selections,
  with_noise, with_strays,
}

test "a person who switches dots gets the second, and its confidence starts from nothing" {
  var selector = menu(8)
  (first, second) = (each(0..8), each(0..8))
  if first == second { return }
  expect feed(edit selector, follow(selector, first, 0s, 2.2s, rate: 25)).is_empty()
  expect selector.dots(2.2s)[first].confidence > 0.75

  var levels = List<F64>()
  for input in follow(selector, second, 2.2s, 4.6s, rate: 25) {
    if selector.observe(input.time, input.position) is some(id) {
      expect id == "{second}" and levels[0] == 0.0 and levels.count(level => level > 0.0) >= 17
      return
    }

    levels.push(selector.dots(input.time)[second].confidence)
  }

  panic("nothing was selected")
}

// The input at the second dot is dropped as strays at first, so the first dot keeps the best score.
test "a dot that was nearly selected doesn't fire once the person has left it" {
  (count, options, first, second, start, switch, end, due) = each(
    (4, Options {}, 2, 1, 2.8s, 5.08s, 7.48s, 6.92s),
    (8, hand, 6, 7, 2.2s, 9.96s, 18s, 16.36s),
  )

  var selector = menu(count, options)
  expect feed(edit selector, follow(selector, first, start, switch, rate: 25)) == []
  expect selector.dots(switch)[first].confidence > 0.85
  expect feed(edit selector, follow(selector, second, switch, end, rate: 25))
    == [Selection { time: due, id: "{second}" }]
}

test "a switch at any moment gets the second dot alone" (count: Count, seed: u32) {
  var rng = random.new(seed)
  selector = menu(count, each(Options {}, hand))
  [first, second] = rng.sample(List.filled_by(count, at => at), 2) else panic("expected two")
  start = 1ms * rng.below(60_000)
  switch = start + (selector.window() + 700ms) * rng.below(1000) / 1000
  inputs = follow(selector, first, start, switch, rate: 25)
    + follow(selector, second, switch, switch + selector.window() + 1s, rate: 25)

  expect selected_ids(selector, with_noise(inputs, 0.1, seed)) == ["{second}"]
}

// Where orbits are close, the second dot can pass for the first for a while. See README.md.
test "a switch never selects a third dot, however close the orbits are" (count: Count, seed: u32) {
  var rng = random.new(seed)
  selector = menu(count, spacing: each(0.0, 1.0, 2.5))
  [first, second] = rng.sample(List.filled_by(count, at => at), 2) else panic("expected two")
  start = 1ms * rng.below(60_000)
  switch = start + (selector.window() + 700ms) * rng.below(1000) / 1000
  inputs = follow(selector, first, start, switch, rate: 25)
    + follow(selector, second, switch, switch + selector.window() * 2 + 1s, rate: 25)

  ids = selected_ids(selector, with_noise(inputs, 0.1, seed))
  expect ids.last() == "{second}" and ids.all(id => id == "{first}" or id == "{second}")
}

test "a hand that switches dots in flattened circles doesn't get the one between their speeds" {
  selector = menu(12, hand, spacing: 0.0)
  inputs = follow(selector, 2, 0s, 8s, rate: 25) + follow(selector, 0, 8s, 25s, rate: 25)
  expect selected_ids(selector, flattened(inputs, 0.8)).first() == "0"
}

test "a hand that switches dots through noise doesn't get the one between their speeds" {
  selector = menu(12, hand, spacing: 0.0)
  inputs = follow(selector, 10, 25s, 31.9s, rate: 30) + follow(selector, 8, 31.9s, 50s, rate: 30)
  expect selected_ids(selector, with_noise(inputs, 0.2, each(0..100))).first() == "8"
}

test "a switch with a short hold and the default speeds doesn't get a third dot" {
  selector = menu(12, Options { hold: 200ms }, spacing: 0.0)
  inputs = follow(selector, 0, 30.6s, 32.3s, rate: 30) + follow(selector, 2, 32.3s, 36s, rate: 30)
  expect selected_ids(selector, with_noise(inputs, 0.3, 3)).first() == "2"
}

// The likeliest switch to mislead is one near the middle of a window, between dots that go the same
// way. A short hold and a low min_score let even a brief lead select.
test "no switch gets a dot that was never followed, whatever the options" (seed: u32) {
  set_time_limit(120s)
  var rng = random.new(seed)
  options = Options {
    ..each(Options {}, hand),
    min_score: 0.7 + 0.15 * rng.float().powi(2),
    hold: 1ms * rng.between(1, 26).pow(2),
  }

  count = rng.between(9, 12)
  selector = menu(count, options, spacing: if rng.chance(0.7) { 0.0 } else { rng.float() })
  way = selector.motions()[rng.below(count)].direction
  same_way = List.filled_by(count, at => at).filter(at => selector.motions()[at].direction == way)
  [first, second] = rng.sample(same_way, 2) else panic("expected two")
  start = 1ms * rng.below(60_000)
  switch = start + selector.window() * rng.between(40, 90) / 100
  end = switch + selector.window() + options.hold + 1s
  inputs = follow(selector, first, start, switch, options.max_lag * rng.below(101) / 100, rate: 25)
    + follow(selector, second, switch, end, options.max_lag * rng.below(101) / 100, rate: 25)

  seen = with_noise(flattened(inputs, 0.8 + 0.2 * rng.float()), 0.1 * F64(rng.between(0, 3)), seed)
  ids = selected_ids(selector, seen)
  expect not ids.is_empty()
  expect ids.filter(id => id != "{first}" and id != "{second}") == []
}

fn switching(
  selector: Selector,
  first: Size,
  second: Size,
  switch: Duration,
  end: Duration,
) -> List<Input> {
  follow(selector, first, 0s, switch, rate: 50) + follow(selector, second, switch, end, rate: 50)
}

test "on a shared orbit, a dot that was left seconds ago doesn't fire" {
  (count, options, first, second, switch, due, end) = each(
    (24, Options {}, 9, 2, 6.8s, 14.4s, 15s),
    (8, hand, 1, 4, 4.6s, 11.6s, 12s),
    (8, hand, 1, 4, 6.3s, 12.7s, 13s),
    (12, Options {}, 8, 4, 2.6s, 6.1s, 6.5s),
  )

  selector = menu(count, options, spacing: 0.0)
  fired = selections(selector, switching(selector, first, second, switch, end))
  expect fired.map(selection => selection.id) == ["{second}"]
  expect fired[0].time <= due
}

test "on a shared orbit, a dot that was left seconds ago keeps no confidence" {
  var selector = menu(24, spacing: 0.0)
  for input in switching(selector, 9, 2, 6.8s, 15s) {
    _ = selector.observe(input.time, input.position)
    expect input.time < 8.4s or selector.dots(input.time)[9].confidence == 0.0
  }
}

test "a little noise and some wild readings don't hide a switch" (seed: u32) {
  selector = menu(8, hand, spacing: 0.0)
  inputs = with_noise(switching(selector, 1, 4, 4.6s, 12s), 0.02, seed)
  expect selected_ids(selector, with_strays(inputs, 13)) == ["4"]
}

// Within the last second alone, the samples on one side of such a blink can look like strays.
test "the longest blink doesn't hide a switch" {
  var selector = menu(24, Options { hold: 1m }, spacing: 0.0)
  inputs = switching(selector, 9, 2, 7.8s, 10.6s)
  blink = 9s + 20ms * each(0..4)
  seen = inputs.filter(input => not (blink <= input.time < blink + 480ms))
  levels = seen.map(input => {
    _ = selector.observe(input.time, input.position)
    selector.dots(input.time)[9].confidence
  })

  // At 50 Hz, only every other sample is judged.
  for at, input in seen {
    if input.time > 9s { expect levels[at] < levels[at - 2] or levels[at] == 0.0 }
  }
}

// The hold is too long to finish, so that any gain shows, and not just one that would select.
test "a dot that was left only fades after 1.2 s, however close the orbits are" (seed: u32) {
  set_time_limit(120s)
  var rng = random.new(seed)
  options = Options { ..each(Options {}, hand), hold: 1m }
  count = rng.between(2, 24)
  var selector = menu(count, options, spacing: each(0.0, 3.0 * rng.float()))
  [first, any_other] = rng.sample(List.filled_by(count, at => at), 2) else panic("expected two")

  // In a large menu, dots two places apart usually go the same way, at nearly the same speed.
  second = each(any_other, (first + 2) % count)
  if second == first { return }
  start = 1ms * rng.below(60_000)
  switch = start + selector.window() + 1ms * rng.between(-1000, 3000)
  lag = options.max_lag * rng.between(0, 4) / 4
  inputs = record(start, switch + selector.window() / 2 + 1s, time => {
    selector.dots(time - lag)[if time < switch { first } else { second }].position
  }, rate: rng.between(10, 25))

  blink = switch + 1ms * rng.below(2000)
  reopened = blink + 1ms * rng.below(400)
  var before = 0.0
  for input in inputs.filter(seen => not (blink <= seen.time < reopened)) {
    _ = selector.observe(input.time, input.position)
    confidence = selector.dots(input.time)[first].confidence
    expect input.time <= switch + 1.2s or confidence < before or confidence == 0.0
    before = confidence
  }
}
