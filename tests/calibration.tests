// Shifting and scaling change nothing that a person can see, whatever they do.

import random
import ../pursuit { Options, Point, Selector }
import ./menus { play }
import ./visitor {
  Count, Eighth, Input, Selection, any_options, follow, halfway, hand, menu, moved, record,
  selected_ids, selections, with_noise,
}

test "shifting and scaling change neither the choice nor its time" (
  at: Eighth,
  seed: u32,
  shift_x: i16,
  shift_y: i16,
  power: i8,
) {
  selector = menu(8)
  inputs = with_noise(follow(selector, at, 0s, 4s), 0.4, seed)
  expected = selections(selector, inputs)
  expect not expected.is_empty()

  shift = Point { x: F64(shift_x), y: F64(shift_y) }
  expect selections(selector, moved(inputs, 1.07.powi(power), shift)) == expected
}

test "the units can be as large or as small as floats go" {
  selector = menu(4)
  inputs = moved(with_noise(follow(selector, 1, 0s, 3s), 0.1, 1), 1.0, Point { x: -5.0, y: 0.0 })
  scaled = moved(inputs, each(1e-305, 1e308), Point { x: 0.0, y: 0.0 })
  expect selected_ids(selector, scaled) == ["1"]
  expect selections(selector, scaled) == selections(selector, inputs)
}

// To stare is to keep still through a noisy tracker, and to freeze is to repeat one reading.
type Act = follow(u8) | glance(u8) | between(u8, u8) | stare | freeze | drift | blink | leave
type Acts = List<Act> where it.size <= 6

// Returns the input of a person who does one thing after another.
fn visit(selector: Selector, options: Options, acts: [Act], seed: Int) -> List<Input> {
  var rng = random.new(seed), inputs = List<Input>(), now = 0s, spot = Point { x: 2.0, y: 1.0 }
  count = selector.choices.size
  lag = options.max_lag / 2
  for act in acts {
    end = now + match act {
      :glance(_) => selector.window() + options.hold / 2
      :blink => 200ms
      else => selector.window() + options.hold + 500ms
    }

    path = match act {
      :follow(at) | :glance(at) => follow(selector, Int(at) % count, now, end, lag, rate: 30)
      :between(a, b) => halfway(selector, Int(a) % count, Int(b) % count, now, end, lag, rate: 30)
      :stare | :freeze => record(now, end, _ => spot, rate: 30)
      :drift => record(now, end, _ => {
        spot = spot.plus(Point { x: rng.normal(), y: rng.normal() }.times(0.2))
        spot
      }, rate: 30)
      :blink | :leave => List<Input>()
    }

    inputs.append(with_noise(path, if act is :freeze { 0.0 } else { 0.15 }, rng.below(1000)))
    if inputs.last() is some(last) { spot = last.position }
    now = end
  }

  inputs
}

test "input that selects nothing, or several choices, does the same when shifted and scaled" {
  options = each(Options {}, hand, Options { min_score: 0.95, hold: 1.5s })
  scripts: List<(List<Act>, List<Text>)> = [
    ([:stare, :freeze, :drift, :between(0, 1), :leave, :glance(2)], []),
    (
      [:follow(3), :leave, :follow(0), :blink, :follow(0), :leave, :follow(1)],
      ["3", "0", "0", "1"],
    ),
  ]

  (acts, ids) = each(scripts)
  selector = menu(4, options)
  inputs = visit(selector, options, acts, 1)
  expect selected_ids(selector, inputs) == ids

  expected = play(selector, inputs)
  for (scale, shift) in [(1.0, -5e6), (3e-9, 0.0), (0.003, 0.5), (77.7, 960.0), (1e200, 1e203)] {
    expect play(selector, moved(inputs, scale, Point { x: shift, y: -shift })) == expected
  }
}

test "any visit goes the same way when it's shifted and scaled, whatever the options" (
  count: Count,
  acts: Acts,
  seed: u32,
  shift_x: i16,
  shift_y: i16,
  power: i8,
) {
  var rng = random.new(seed)
  options = any_options(edit rng)
  selector = menu(count, options, spacing: each(5.0, 0.0))
  inputs = visit(selector, options, acts, seed)

  // The shift is in the new units, so that it can't round the motion away.
  scale = 1.7.powi(power)
  shift = Point { x: F64(shift_x), y: F64(shift_y) }.times(scale)
  expect play(selector, moved(inputs, scale, shift)) == play(selector, inputs)
}

// Whole pixels give many equal readings and distances. Nothing is rounded in moving them by whole
// pixels or doubling them, so even those ties have to come out the same.
test "a visit in coarse pixels goes the same way when it's shifted and scaled" (
  acts: Acts,
  seed: u32,
  shift: i32,
  power: i8,
) {
  selector = menu(4)
  inputs = visit(selector, Options {}, acts, seed).map(input => {
    fine = input.position.times(3.0)
    Input { ..input, position: Point { x: fine.x.round(), y: fine.y.round() } }
  })

  scale = 2.0.powi(power)
  offset = Point { x: F64(shift), y: 7.0 }.times(scale)
  expect play(selector, moved(inputs, scale, offset)) == play(selector, inputs)
}

test "a switch on a shared orbit goes the same way when it's shifted and scaled" {
  selector = menu(24, spacing: 0.0)
  inputs = follow(selector, 9, 0s, 6.8s, rate: 50) + follow(selector, 2, 6.8s, 15s, rate: 50)
  fired = selections(selector, moved(inputs, 0.001, Point { x: 5.0, y: -3.0 }))
  expect fired.map(selection => selection.id) == ["2"]
  expect fired == selections(selector, inputs)
}

test "input that's turned by 20 degrees either way selects the same choice on time" {
  selector = menu(8, spacing: 0.0)
  at = each(0..8)
  angle = each(20.0, -20.0).to_radians()
  inputs = follow(selector, at, 0s, 3s, rate: 50).map(input => {
    Input { ..input, position: input.position.turned(Point { x: angle.cos(), y: angle.sin() }) }
  })

  expect selections(selector, inputs) == [Selection { time: 2.32s, id: "{at}" }]
}

test "a negative factor turns the input by half a turn, and selects the opposite dot" {
  selector = menu(8, spacing: 0.0)
  at = each(0..8)
  inputs = moved(follow(selector, at, 0s, 3s, rate: 50), -1.0, Point { x: 0.0, y: 0.0 })
  expect selections(selector, inputs) == [Selection { time: 2.32s, id: "{(at + 4) % 8}" }]
}
