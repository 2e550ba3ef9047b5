// A choice that's new, or enabled again, inherits nothing that was done before.

import random
import ../pursuit { BadChoice, Point, Selector }
import ./menus {
  SmallRoom, any_list, change, direction_of, expect_no_confidence, fired, following, listed,
  motion_numbers, play, wander,
}
import ./visitor { Selection, any_options, feed, follow, menu, record }

test "a choice that replaces one that was nearly selected waits a window and a hold" {
  selector = Selector.new(listed("a b c d"))
  frames = play(selector, following(4, 1, 0s, 5s), [change(2.2s, "a e c d")])
  expect frames.any(frame => frame.time == 2.18s and frame.dots[1].confidence > 0.75)
  expect_no_confidence(frames, "e", 2.2s, 3.8s)
  expect fired(frames) == [Selection { time: 4.52s, id: "e" }]

  var changed = selector
  changed.set_choices(listed("a e c d"))
  expect motion_numbers(changed, 4) == [0, 1, 2, 3]
}

test "giving the current list again before every sample makes no difference" {
  selector = Selector.new(listed("a b c d"))
  inputs = following(4, 1, 0s, 5s)
  changes = inputs.map(input => {
    change(input.time, if input.time < 2.2s { "a b c d" } else { "a e c d" })
  })

  expect play(selector, inputs, changes) == play(selector, inputs, [change(2.2s, "a e c d")])
}

test "a person who keeps still during the wait gets nothing" {
  moving = following(4, 1, 0s, 3020ms)
  inputs = moving + record(3020ms, 8s, _ => moving[moving.size - 1].position, rate: 50)
  expect fired(play(Selector.new(listed("a b c d")), inputs, [change(2.2s, "a e c d")])).is_empty()
}

test "a choice that's enabled after it has long been followed still waits" {
  selector = Selector.new(listed("a (b) c d"))
  frames = play(selector, following(4, 1, 0s, 13s), [change(10s, "a b c d")])
  for id in ["a", "b", "c", "d"] { expect_no_confidence(frames, id, 0s, 11.6s) }
  expect fired(frames) == [Selection { time: 12.32s, id: "b" }]
}

test "a choice that was only disabled or removed between two samples still waits" {
  var selector = Selector.new(listed("a b c d"))
  expect feed(edit selector, following(4, 1, 0s, 2.2s)).is_empty()
  expect selector.dots(2.2s)[1].confidence > 0.75
  for words in [each("a (b) c d", "a c d"), "a b c d"] {
    selector.set_choices(listed(words))
    expect selector.dots(2.2s).all(dot => dot.confidence == 0.0)
  }

  expect feed(edit selector, following(4, 1, 2.2s, 5s)) == [Selection { time: 4.52s, id: "b" }]
}

test "a choice that's added to an empty menu waits too" {
  frames = play(Selector.with_room([], 4), following(4, 0, 0s, 6s), [change(3s, "a")])
  expect frames.all(frame => frame.dots.is_empty() == (frame.time < 3s))
  expect fired(frames) == [Selection { time: 5.32s, id: "a" }]
}

// Input is judged every 40 ms, and this wait ends halfway between two judgments.
test "the part of a judgment that's within the wait doesn't count" {
  frames = play(Selector.with_room([], 4), following(4, 0, 0s, 6s), [change(3020ms, "a")])
  expect_no_confidence(frames, "a", 3020ms, 4620ms)
  first_gain = frames.first_where(frame => frame.time == 4640ms) else panic("expected a frame")
  expect first_gain.dots[0].confidence.is_near(20.0 / 700.0, 1e-9)
}

test "a sample that's ignored or refused doesn't start the wait" {
  var selector = Selector.with_room([], 4)
  expect feed(edit selector, following(4, 0, 0s, 3020ms)).is_empty()
  selector.set_choices(listed("a"))
  expect selector.observe(3s, Point { x: 0.0, y: 0.0 }) is none
  expect selector.observe(2s, Point { x: 0.0, y: 0.0 }) fails :out_of_order
  expect selector.observe(3020ms, Point { x: F64.nan(), y: 0.0 }) fails :not_finite
  expect feed(edit selector, following(4, 0, 3.4s, 6s)) == [Selection { time: 5.72s, id: "a" }]
}

test "a reset forgets a wait, since the clock may have been set back" {
  var selector = Selector.new(listed("a (b) c d"))
  expect feed(edit selector, following(4, 1, 60s, 62s)).is_empty()
  selector.set_choices(listed("(a) b c d"))
  expect feed(edit selector, following(4, 1, 62s, 63s)).is_empty()
  selector.reset()
  expect selector.dots(0s).map(dot => dot.enabled) == [false, true, true, true]
  expect feed(edit selector, following(4, 1, 0s, 3s)) == [Selection { time: 2.32s, id: "b" }]
}

test "no choice is selected until it has been enabled for a window and a hold" (
  room: SmallRoom,
  seed: u32,
) {
  var rng = random.new(seed)
  options = any_options(edit rng)
  var selector = Selector.with_room(any_list(edit rng, room), room, options)
  window = selector.window()
  asking = each(0.0, 0.5)

  // The first sample since each choice was last missing, disabled or turned around.
  var since = Map<Text, Duration>()
  for input in wander(edit rng, menu(room, options, spacing: 0.0), window + options.hold) {
    // A choice is often taken away and brought back with no sample between.
    if rng.chance(0.02) {
      former = copy selector.choices
      changes = [any_list(edit rng, room, asking), former]
      for choices in changes[..rng.between(1, 2)] {
        before = copy selector
        selector.set_choices(choices) catch BadChoice.no_motion(_) { continue }
        since.retain((id, _) => choices.any(choice => choice.id == id and choice.enabled))
        since.retain((id, _) => direction_of(selector, id) == direction_of(before, id))
      }
    }

    for choice in selector.choices {
      if choice.enabled and not since.has(choice.id) { since[choice.id] = input.time }
    }

    if selector.observe(input.time, input.position) is some(id) {
      expect since.get(id) is some(start) and input.time - start >= window + options.hold
    }

    for dot in selector.dots(input.time) {
      expect dot.confidence == 0.0
        or (since.get(dot.id) is some(start) and input.time > start + window)
    }
  }
}

test "a follower gets a new choice on time, whatever the options" (room: SmallRoom, seed: u32) {
  var rng = random.new(seed)
  options = any_options(edit rng)
  full = menu(room, options, spacing: 0.0)
  selection_time = full.window() + options.hold
  added = 20ms * rng.below(300)
  inputs = follow(full, 0, 0s, added + selection_time + 100ms, 0s, rate: 50)
  frames = play(Selector.with_room([], room, options), inputs, [change(added, "a")])
  [selection] = fired(frames) else panic("expected one selection")
  expect 0s <= selection.time - (added + selection_time) <= 40ms
}
