// A person who isn't following any dot shouldn't select anything.

import random
import ../pursuit { Point }
import ./visitor { Eighth, Input, flattened, follow, menu, record, selections, with_noise }

test "motionless input selects nothing" (position: Point, count: Eighth) {
  if not position.is_finite() { return }  // Those are refused.
  expect selections(menu(count), record(0s, 4s, _ => position)).is_empty()
}

test "a steady gaze through a noisy tracker selects nothing" (seed: u32) {
  inputs = record(0s, 6s, _ => Point { x: 0.3, y: 0.7 }, rate: 30)
  expect selections(menu(8), with_noise(inputs, 0.01, seed)).is_empty()
}

test "a straight sweep selects nothing" {
  angle = F64(each(0..8) * 45).to_radians()
  heading = Point { x: angle.cos(), y: angle.sin() }
  inputs = record(0s, 6s, time => heading.times(time.float_seconds()))
  expect selections(menu(8), inputs).is_empty()
}

test "waving from side to side selects nothing" {
  selector = menu(8)
  inputs = flattened(follow(selector, each(0..8), 0s, 6s), 0.0)
  expect selections(selector, inputs).is_empty()
}

test "five minutes of looking around select nothing" {
  var rng = random.new(1), inputs = List<Input>(), now = 0s
  while now < 5m {
    spot = Point { x: 20.0 * rng.float(), y: 15.0 * rng.float() }
    end = now + 1ms * rng.between(150, 600)
    inputs.append(record(now, end, _ => spot))
    now = end
  }

  expect selections(menu(8), with_noise(inputs, 0.3, 2)).is_empty()
}

test "five minutes of a drifting tracker select nothing" {
  var rng = random.new(1), position = Point { x: 0.0, y: 0.0 }
  inputs = record(0s, 5m, _ => {
    position = position.plus(Point { x: rng.normal(), y: rng.normal() })
    position
  })

  expect selections(menu(8), inputs).is_empty()
}
