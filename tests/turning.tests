// A choice that's already on the menu starts or stops asking for a direction.

import ../pursuit { BadChoice, Selector }
import ./menus {
  change, expect_no_confidence, fired, following, listed, motion_numbers, play, shows_no_confidence,
}
import ./visitor { Selection, feed }

test "nothing changes if a choice asks for the way that it's going, and then stops asking" {
  selector = Selector.with_room(listed("a b"), 4)
  inputs = following(4, 1, 0s, 3s)
  frames = play(selector, inputs, [change(1s, "a b-"), change(2s, "a b")])
  expect frames == play(selector, inputs)
  expect fired(frames) == [Selection { time: 2.32s, id: "b" }]
}

test "a choice that turns around has a new motion and no confidence at once" {
  var selector = Selector.with_room(listed("a b"), 4)
  expect feed(edit selector, following(4, 1, 0s, 2.2s)).is_empty()
  expect selector.dots(2.2s)[1].confidence > 0.75
  selector.set_choices(listed("a b+"))
  expect motion_numbers(selector, 4) == [0, 3] and shows_no_confidence(selector, 2.2s)
  expect feed(edit selector, following(4, 1, 2.2s, 5s)).is_empty()
}

test "a choice that turns around waits, even if its new motion was followed all along" {
  selector = Selector.with_room(listed("a b"), 4)
  frames = play(selector, following(4, 3, 0s, 5s), [change(2.2s, "a b+")])
  expect_no_confidence(frames, "b", 0s, 3.8s)
  expect fired(frames) == [Selection { time: 4.52s, id: "b" }]
}

test "giving the list again before every sample doesn't turn a choice around again" {
  selector = Selector.with_room(listed("a b"), 4)
  inputs = following(4, each(1, 3), 0s, 5s)
  changes = inputs.map(input => change(input.time, if input.time < 2.2s { "a b" } else { "a b+" }))
  expect play(selector, inputs, changes) == play(selector, inputs, [change(2.2s, "a b+")])
}

test "two choices can swap directions in a full room, and neither inherits from the other" {
  var selector = Selector.new(listed("a+ b-"))
  expect feed(edit selector, following(2, 0, 0s, 2.2s)).is_empty()
  selector.set_choices(listed("a- b+"))
  expect motion_numbers(selector, 2) == [1, 0] and shows_no_confidence(selector, 2.2s)
  expect feed(edit selector, following(2, 0, 2.2s, 5s)) == [Selection { time: 4.52s, id: "b" }]
}

test "a choice that turns around and back between two samples still waits" {
  var selector = Selector.with_room(listed("a"), 2)
  expect feed(edit selector, following(2, 0, 0s, 2.2s)).is_empty()
  for words in ["a-", "a+"] { selector.set_choices(listed(words)) }
  expect feed(edit selector, following(2, 0, 2.2s, 5s)) == [Selection { time: 4.52s, id: "a" }]
}

test "a turn with no motion to take is refused, and the choice goes on as it was" {
  var selector = Selector.new(listed("a b"))
  expect feed(edit selector, following(2, 1, 0s, 2.2s)).is_empty()
  expect selector.set_choices(listed("a b+")) fails BadChoice.no_motion("b")
  expect feed(edit selector, following(2, 1, 2.2s, 3s)) == [Selection { time: 2.32s, id: "b" }]
}
