// A selector with spare room moves and judges like a full menu of that size.

import ../pursuit { BadChoice, Choice, Point, Selector, TooManyChoices }
import ./menus { following, listed }
import ./visitor { Selection, menu, selections }

test "a selection takes as long as it would if the room were full" {
  (room, time) = each((2, 2.32s), (8, 2.32s), (12, 3.42s), (24, 7.48s))
  inputs = following(room, 1, 0s, time + 1s)
  expect selections(Selector.with_room(listed("a b"), room), inputs)
    == [Selection { time, id: "b" }]
  expect selections(menu(room), inputs) == [Selection { time, id: "1" }]
}

test "following a free motion selects nothing" {
  selector = Selector.with_room(listed("a b c"), 8)
  expect selections(selector, following(8, each(3..8), 0s, 5s)).is_empty()
}

test "starting with more choices than room is refused" {
  expect Selector.with_room(listed(each("a b c", "a b (c)")), 2) fails TooManyChoices {
    count: 3,
    room: 2,
  }

  expect "{TooManyChoices { count: 3, room: 2 }}" == "there's room for 2 choices, not 3"
}

test "spare room doesn't let a bad choice in" {
  expect Selector.with_room(listed("a b (a)"), 8) fails BadChoice.repeated_id("a")
}

test "a list is refused for its first repeated id or bad orbit, even if it's also too long" {
  a = Choice { id: "a", center: Point { x: 0.0, y: 0.0 }, radius: 1.0 }
  b = Choice { ..a, id: "b", radius: 0.0 }
  expect Selector.with_room([a, b, a], 1) fails BadChoice.bad_orbit("b")
  expect Selector.with_room([a, a, b], 1) fails BadChoice.repeated_id("a")

  var selector = Selector.with_room([], 1)
  expect selector.set_choices([a, b, a]) fails BadChoice.bad_orbit("b")
  expect selector.set_choices([a, a, b]) fails BadChoice.repeated_id("a")
}
