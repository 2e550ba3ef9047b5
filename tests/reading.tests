// Eyes that read a menu rest on its buttons and jump between them. That isn't following, even if
// they go around as fast as a dot.

import math { tau }
import random
import ../pursuit { Choice, Options, Point, Selector }
import ./visitor {
  Input, Selection, any_options, follow, hand, menu, record, selections, with_noise,
}

fn on_ring(at: Int, count: Int) -> Point {
  angle = tau * F64(at) / F64(count)
  Point { x: angle.cos(), y: angle.sin() }.times(10.0)
}

fn round_menu() -> Selector {
  choices = List.filled_by(8, at => Choice { id: "{at}", center: on_ring(at, 8), radius: 1.0 })
  Selector.new(choices) catch e { panic("{e}") }
}

data Rest { spot: Point, length: Duration }

// Returns a gaze that takes each rest in turn. The jump from one to the next takes `jump_time`.
fn gaze(rests: [Rest], rate: Int, jump_time: Duration = 0s) -> List<Input> {
  var at = 0, arrived = 0s
  record(0s, rests.sum(rest => rest.length) + jump_time * (rests.size - 1), time => {
    if time >= arrived + rests[at].length + jump_time {
      arrived += rests[at].length + jump_time
      at += 1
    }

    spot = rests[at].spot
    under_way = time - arrived - rests[at].length
    if under_way < 0s { return spot }
    share = under_way.float_seconds() / jump_time.float_seconds()
    spot.plus(rests[at + 1].spot.minus(spot).times(share))
  }, rate)
}

test "looking at each button of a round menu in turn selects nothing" {
  way = each(1, -1)
  rests = List.filled_by(24, step => Rest { spot: on_ring(way * step, 8), length: 300ms })
  expect selections(round_menu(), gaze(rests, 50)) == []
}

test "reading a round menu with noise and an uneven pace selects nothing" {
  seed = each(0..200)
  var rng = random.new(seed)
  var rests: List<Rest> = [Rest { spot: Point { x: 0.0, y: 0.0 }, length: 3s }]
  first = rng.below(8)
  way = if rng.chance(0.5) { 1 } else { -1 }
  for step in 0..16 {
    rests.push(Rest { spot: on_ring(first + way * step, 8), length: 1ms * rng.between(200, 400) })
  }

  expect selections(round_menu(), with_noise(gaze(rests, 60), 0.3, seed)) == []
}

// This is the hardest reader to tell from a follower, since they keep up with one of the dots. The
// ring can be uneven or squashed, and 4 buttons on it make a grid.
test "no tour of any buttons selects anything, whatever its pace" (seed: u32) {
  var rng = random.new(seed)
  options = each(Options {}, hand, any_options(edit rng))
  selector = menu(rng.between(1, 6), options)
  mimicked = selector.motions()[rng.below(selector.choices.size)]
  lap = 360s / mimicked.degrees_per_second.to_int_clamped(60, 720)
  count = rng.between(3, max(lap / 200ms, 3))
  way = if mimicked.direction is :clockwise { 1 } else { -1 }
  (height, unevenness) = (0.6 + 0.4 * rng.float(), rng.float() / F64(count))
  first = rng.below(count)
  spots = List.filled_by(count, at => {
    spot = on_ring(first + way * at, count).times(1.0 + unevenness * rng.float())
    Point { ..spot, y: spot.y * height }
  })

  jump_time = 10ms * rng.between(0, 5)
  swing = rng.between(0, 30)
  rests = List.filled_by(count * ((selector.window() + options.hold) / lap + 3), step => {
    length = lap / count * rng.between(100 - swing, 100 + swing) / 100 - jump_time
    Rest { spot: spots[step % count], length: max(length, 200ms) }
  })

  jumps = List.filled_by(count, at => spots[(at + 1) % count].minus(spots[at]).length())
  noise = (jumps.min() else panic("expected jumps")) / 20.0 * F64(rng.between(0, 2)) / 2.0
  inputs = gaze(rests, rng.between(25, 90), jump_time)
  expect selections(selector, with_noise(inputs, noise, seed)) == []
}

test "a follower isn't taken for a reader" {
  selector = menu(8, spacing: 0.0)
  at = each(0..8)
  expect selections(selector, follow(selector, at, 0s, 3s, rate: 50))
    == [Selection { time: 2.32s, id: "{at}" }]
}

test "a follower isn't taken for a reader if readings repeat for 100 ms, or eyes keep catching up" {
  selector = menu(8, spacing: 0.0)
  at = each(0..8)
  repeats = each(true, false)
  inputs = record(0s, 2.5s, time => {
    seen = if repeats { time.round_down(100ms) } else { time - time % 300ms * 3 / 10 }
    selector.dots(seen - 100ms)[at].position
  }, rate: 50)

  expect selections(selector, inputs).map(selection => selection.id) == ["{at}"]
}

// The jitter hides these rests from the shorter of the two spans that steps are measured over.
test "long rests through a jittery tracker select nothing, even with slow dots" {
  var inputs = gaze(List.filled_by(32, step => Rest { spot: on_ring(step, 8), length: 500ms }), 50)
  for at, edit input in inputs {
    input.position.x += if at % 2 == 0 { 0.5 } else { -0.5 }
  }

  expect selections(menu(4, hand, spacing: 0.0), inputs) == []
}
