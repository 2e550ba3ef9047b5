// A choice asks which way its dot goes. With room for up to 8, motions 0, 3, 4 and 7 go clockwise.

import random
import ../pursuit { BadChoice, Direction, Options, Selector }
import ./menus { SmallRoom, any_list, following, listed, motion_numbers }
import ./visitor { Selection, feed, selections }

test "quieter and louder go the ways that they ask, and keep their order" {
  selector = Selector.new(listed("quieter- louder+"))
  expect motion_numbers(selector, 2) == [1, 0]
  expect selector.motions().map(motion => motion.direction) == [:counterclockwise, :clockwise]
  expect selector.dots(0s).map(dot => dot.id) == ["quieter", "louder"]
  expect selections(selector, following(2, 0, 0s, 3s)) == [Selection { time: 2.32s, id: "louder" }]
}

test "starting choices that ask for a direction take their motions first" {
  expect motion_numbers(Selector.new(listed("a b c+ d+")), 4) == [1, 2, 0, 3]
}

test "a disabled choice can ask for a direction" {
  selector = Selector.with_room(listed("a (b+)"), 4)
  expect motion_numbers(selector, 4) == [1, 0]
  expect selections(selector, following(4, 0, 0s, 5s)).is_empty()
}

test "a start is refused if too many ask for one direction, until there's more room" {
  (words, id, room) = each(("a+ b+", "b", 4), ("a-", "a", 2), ("a+ b- c+", "c", 4))
  choices = listed(words)
  expect Selector.new(choices) fails BadChoice.no_motion(id)
  expect Selector.with_room(choices, room - 1) fails BadChoice.no_motion(id)
  expect Selector.with_room(choices, room) succeeds
}

test "new choices that ask for a direction go first, and take the longest free motion that suits" {
  var selector = Selector.with_room(listed("a b c d"), 8)
  for words in ["b c d", "b c d e f- g+ h+"] { selector.set_choices(listed(words)) }
  expect motion_numbers(selector, 8) == [1, 2, 3, 6, 5, 4, 7]
  selector.reset()
  expect motion_numbers(selector, 8) == [1, 2, 3, 6, 5, 4, 7]
  selector.set_choices(listed("b c d e f- g+ h+ i+"))
  expect motion_numbers(selector, 8) == [1, 2, 3, 6, 5, 4, 7, 0]
}

test "a motion that's passed over keeps its place in the queue" {
  var selector = Selector.with_room(listed("a"), 8)
  for words in ["a b+", "a b+ c d e"] { selector.set_choices(listed(words)) }
  expect motion_numbers(selector, 8) == [0, 3, 1, 2, 4]
}

test "a change is refused if no free motion goes the right way, and changes nothing" {
  var selector = Selector.with_room(listed("a b"), 4)
  expect feed(edit selector, following(4, 1, 0s, 2s)).is_empty()
  before = selector.dots(2s)

  // The motion that a has would suit, but a stays. Each list also leaves out b.
  words = each("a c+ d+", "(a) c+ (d+)", "c+ d+ e+ a")
  expect selector.set_choices(listed(words)) fails BadChoice.no_motion("d")
  expect selector.dots(2s) == before and selector.choices == listed("a b")
  expect feed(edit selector, following(4, 1, 2s, 3s)) == [Selection { time: 2.32s, id: "b" }]

  selector.set_choices(listed("a b c d"))
  expect motion_numbers(selector, 4) == [0, 1, 2, 3]
}

// Returns the way that a dot is seen to go, on a display whose y axis points down.
fn seen_direction(selector: Selector, at: Size, time: Duration) -> Direction {
  center = selector.choices[at].center
  from = selector.dots(time)[at].position.minus(center)
  to = selector.dots(time + 20ms)[at].position.minus(center)
  if from.x * to.y > from.y * to.x { :clockwise } else { :counterclockwise }
}

fn expect_dots_go_as_asked(selector: Selector, time: Duration) {
  for at, choice in selector.choices {
    if choice.direction is some(asked) { expect seen_direction(selector, at, time) == asked }
  }
}

test "a dot is never seen to go against its choice, even after a refusal" (
  room: SmallRoom,
  options: Options,
  seed: u32,
) {
  var rng = random.new(seed), selector = Selector.with_room([], room, options)
  for _ in 0..20 {
    selector.set_choices(any_list(edit rng, room, 0.6)) catch BadChoice.no_motion(_) {}
    expect_dots_go_as_asked(selector, 1ms * rng.below(60_000))
  }
}

test "with room for twice the longest list, every direction is granted" (
  options: Options,
  seed: u32,
) {
  var rng = random.new(seed)
  most = rng.between(1, 8)
  var selector = Selector.with_room(any_list(edit rng, most, 1.0), most * 2, options)
  for _ in 0..20 {
    expect_dots_go_as_asked(selector, 1ms * rng.below(60_000))
    selector.set_choices(any_list(edit rng, most, 0.8))
  }
}
