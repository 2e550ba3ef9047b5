// Samples may come at any rate and at any time, and may be bad.

import ../pursuit { Point }
import ./visitor { Input, Selection, feed, follow, menu, selected_ids, selections }

test "a selection takes the window and the hold, at any sample rate" {
  selector = menu(4)
  [only] = selections(selector, follow(selector, 2, 0s, 3s, rate: each(10, 30, 60, 1000)))
    else panic("expected one selection")
  expect only.id == "2" and 2.3s <= only.time <= 2.4s
}

test "a follower whose samples are unevenly spaced gets their choice on time" {
  selector = menu(8, spacing: 0.0)
  inputs = List.filled_by(100, step => {
    time = 90ms * (step / 3) + [0ms, 5ms, 20ms][step % 3]
    Input { time, position: selector.dots(time - 100ms)[3].position }
  })

  expect selections(selector, inputs) == [Selection { time: 2.34s, id: "3" }]
}

test "samples too sparse to show an orbit select nothing" {
  selector = menu(4)
  expect selections(selector, follow(selector, 0, 0s, 20s, rate: 4)).is_empty()
}

test "times can be negative, or counted from 1970" {
  selector = menu(4)
  start = each(-1s, 500_000h)
  expect selected_ids(selector, follow(selector, 1, start, start + 3s)) == ["1"]
}

test "a bad or repeated sample changes nothing" {
  var selector = menu(4)
  _ = feed(edit selector, follow(selector, 0, 0s, 2s))
  _ = selector.observe(2s, selector.dots(1.9s)[0].position)
  before = selector

  expect selector.observe(3s, Point { x: F64.nan(), y: 0.0 }) fails :not_finite
  expect selector.observe(3s, Point { x: 0.0, y: F64.infinity() }) fails :not_finite
  expect selector.observe(1s, Point { x: 0.0, y: 0.0 }) fails :out_of_order
  expect selector.observe(2s, Point { x: 9.0, y: 9.0 }) is none

  rest = follow(selector, 0, 2010ms, 3s)
  expect selected_ids(selector, rest) == ["0"]
  expect selections(selector, rest) == selections(before, rest)
}

test "no input panics or takes a confidence out of range" (
  start: Duration,
  steps: List<(u8, Point)>,
) {
  var selector = menu(3), now = start
  _ = feed(edit selector, follow(selector, 0, start - 2s, start))
  for (ms, position) in steps {
    now += 1ms * Int(ms)
    _ = selector.observe(now, position) catch e {
      expect e == :not_finite and not position.is_finite()
      continue
    }

    expect selector.dots(now).all(dot => 0.0 <= dot.confidence <= 1.0)
  }
}
