// A person who falls behind their dot, or catches up with it, goes at another dot's speed for a
// while.

import random
import ../pursuit { Options, Point, Selector }
import ./visitor { Input, Selection, hand, menu, record, selected_ids, selections, with_noise }

// A lag that changes evenly from `first` to `last`, and then stays.
data Ramp { first: Duration, last: Duration, start: Duration = 0s, length: Duration }

fn Ramp.lag_at(self, time: Duration) -> Duration {
  @first + (@last - @first) * (time - @start).clamp(0s, @length).ms() / @length.ms()
}

fn trailing(selector: Selector, at: Size, ramp: Ramp, end: Duration, rate: Int) -> List<Input> {
  record(0s, end, time => selector.dots(time - ramp.lag_at(time))[at].position, rate)
}

fn expect_own_choice(selector: Selector, at: Size, ramp: Ramp) {
  ids = selected_ids(selector, trailing(selector, at, ramp, 40s, 50))
  expect Set.of(ids).keys() == ["{at}"]
}

test "a hand that falls behind its dot gets its own choice" {
  expect_own_choice(menu(8, hand, spacing: 0.0), 7, Ramp { first: 0s, last: 700ms, length: 6s })
}

test "a person who catches up with their dot gets their own choice" {
  selector = menu(8, Options { max_lag: 600ms }, spacing: 0.0)
  expect_own_choice(selector, 2, Ramp { first: 600ms, last: 100ms, length: 4.5s })
}

test "a person who catches up from far behind gets their own choice, whichever it is" {
  selector = menu(12, Options { max_lag: 1s }, spacing: 0.0)
  expect_own_choice(selector, each(0..12), Ramp { first: 700ms, last: 100ms, length: 7s })
}

test "a long lag makes selection as slow as README.md says" {
  (options, tenths) = each(
    (hand, [39, 78, 125, 267]),
    (Options { max_lag: 600ms }, [29, 74, 118, 252]),
    (Options { max_lag: 1s }, [39, 104, 168, 362]),
  )

  times = [4, 8, 12, 24].map(count => menu(count, options).window() + options.hold)
  expect times.map(time => (time + 50ms) / 100ms) == tenths
}

// Wide changes are the likeliest to mislead, so most of these take most of what's allowed. A short
// hold and a low min_score let even a brief lead select.
test "no even change of an allowed lag gets another choice, whenever it comes" (seed: u32) {
  set_time_limit(120s)
  var rng = random.new(seed)
  slowest = rng.between(60, 300)
  fastest = slowest + rng.between(120, 240)
  drawn = Options {
    slowest,
    fastest,
    max_lag: 1s * rng.between(60, 400) / fastest,
    min_score: 0.7 + 0.25 * rng.float(),
    hold: 1ms * rng.between(50, 700),
  }

  options = each(Options {}, hand, drawn)
  selector = menu(rng.between(3, 8), options, spacing: 0.0)
  at = rng.below(selector.choices.size)
  short = options.max_lag * max(rng.between(-50, 50), 0) / 100
  long = options.max_lag * min(rng.between(50, 150), 100) / 100
  (first, last) = if rng.chance(0.5) { (short, long) } else { (long, short) }
  ramp = Ramp {
    first,
    last,
    start: selector.window() * rng.between(0, 60) / 100,
    length: selector.window() * rng.between(1, 120) / 100,
  }

  end = ramp.start + ramp.length + selector.window() + options.hold + 1s
  inputs = with_noise(trailing(selector, at, ramp, end, 25), 0.1 * F64(rng.between(0, 2)), seed)
  expect Set.of(selected_ids(selector, inputs)).keys() == ["{at}"]
}

// Keeps to one spot until a time, so that the window starts with input that's like no dot's.
fn after_a_look(inputs: [Input], spot: Point, until: Duration) -> List<Input> {
  inputs.map(input => if input.time < until { Input { ..input, position: spot } } else { input })
}

test "a person who looks at the button first, and then falls behind, gets their own choice" {
  selector = menu(8, Options { max_lag: 1s }, spacing: 0.0)
  ramp = Ramp { first: 0s, last: 1s, start: 2.4s, length: 7.5s }
  inputs = after_a_look(trailing(selector, 3, ramp, 22s, 25), Point { x: 0.0, y: 0.0 }, ramp.start)
  expect selected_ids(selector, inputs) == ["3"]
}

// The dot passes this spot, but a rest there mustn't rule out the other dots.
test "a rest on the orbit doesn't hasten the selection of a hand that then catches up" {
  selector = menu(8, hand, spacing: 0.0)
  ramp = Ramp { first: 700ms, last: 0s, start: 2.5s, length: 7.5s }
  inputs = after_a_look(trailing(selector, 0, ramp, 12s, 50), Point { x: 0.0, y: 1.0 }, ramp.start)
  expect selections(selector, inputs).first() == Selection { time: 10.9s, id: "0" }
}

// The seeds are fixed, since the look passes for following with about one in 10,000, which is a
// limit that README.md gives. The last one once got another choice.
test "a look near the button before a changing lag doesn't get a person another choice" {
  set_time_limit(120s)
  seed = each(each(0..200), 793_293_755)
  var rng = random.new(seed)
  options = Options {
    ..each(hand, Options { max_lag: 1s }),
    min_score: 0.7 + 0.15 * rng.float(),
    hold: 300ms,
  }

  selector = menu(rng.between(5, 8), options, spacing: 0.0)
  at = rng.below(selector.choices.size)
  (first, last) = if rng.chance(0.5) { (0s, options.max_lag) } else { (options.max_lag, 0s) }
  start = selector.window() * rng.between(5, 40) / 100
  ramp = Ramp { first, last, start, length: selector.window() * rng.between(50, 90) / 100 }
  spot = Point { x: rng.normal(), y: rng.normal() }.times(rng.float())
  end = start + ramp.length + selector.window() + options.hold + 1s
  inputs = after_a_look(trailing(selector, at, ramp, end, 25), spot, start)
  expect Set.of(selected_ids(selector, with_noise(inputs, 0.2, seed))).keys() == ["{at}"]
}
