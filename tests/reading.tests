// Eyes that read a menu rest on its buttons and jump between them. That isn't following, even if
// they go around as fast as a dot.

import math { tau }
import random
import ../pursuit { Choice, Point, Selector }
import ./visitor { Input, Selection, follow, menu, record, selections, with_noise }

fn on_ring(at: Int, count: Int) -> Point {
  angle = tau * F64(at) / F64(count)
  Point { x: angle.cos(), y: angle.sin() }.times(10.0)
}

fn round_menu() -> Selector {
  choices = List.filled_by(8, at => Choice { id: "{at}", center: on_ring(at, 8), radius: 1.0 })
  Selector.new(choices) catch e { panic("{e}") }
}

data Rest { spot: Point, length: Duration }

// Returns a gaze that takes each rest in turn. The jump from one to the next takes `jump_time`.
fn gaze(rests: [Rest], rate: Int, jump_time: Duration = 0s) -> List<Input> {
  var at = 0, arrived = 0s
  record(0s, rests.sum(rest => rest.length) + jump_time * (rests.size - 1), time => {
    if time >= arrived + rests[at].length + jump_time {
      arrived += rests[at].length + jump_time
      at += 1
    }

    spot = rests[at].spot
    under_way = time - arrived - rests[at].length
    if under_way < 0s { return spot }
    share = under_way.float_seconds() / jump_time.float_seconds()
    spot.plus(rests[at + 1].spot.minus(spot).times(share))
  }, rate)
}

test "looking at each button of a round menu in turn selects nothing" {
  way = each(1, -1)
  rests = List.filled_by(24, step => Rest { spot: on_ring(way * step, 8), length: 300ms })
  expect selections(round_menu(), gaze(rests, 50)) == []
}

test "nor does it with noise and an uneven pace" {
  seed = each(0..200)
  var rng = random.new(seed)
  var rests: List<Rest> = [Rest { spot: Point { x: 0.0, y: 0.0 }, length: 3s }]
  first = rng.below(8)
  way = if rng.chance(0.5) { 1 } else { -1 }
  for step in 0..16 {
    rests.push(Rest { spot: on_ring(first + way * step, 8), length: 1ms * rng.between(200, 400) })
  }

  expect selections(round_menu(), with_noise(gaze(rests, 60), 0.3, seed)) == []
}

test "a follower isn't taken for a reader" {
  selector = menu(8, spacing: 0.0)
  at = each(0..8)
  expect selections(selector, follow(selector, at, 0s, 3s, rate: 50))
    == [Selection { time: 2.32s, id: "{at}" }]
}

test "nor is one whose tracker repeats each reading for 100 ms, or whose eyes keep catching up" {
  selector = menu(8, spacing: 0.0)
  at = each(0..8)
  repeats = each(true, false)
  inputs = record(0s, 2.5s, time => {
    seen = if repeats { time.round_down(100ms) } else { time - time % 300ms * 3 / 10 }
    selector.dots(seen - 100ms)[at].position
  }, rate: 50)

  expect selections(selector, inputs).map(selection => selection.id) == ["{at}"]
}
