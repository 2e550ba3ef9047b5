// Lists that are refused, and the reasons that are given. Those about a direction alone are in
// directions.tests.

import ../pursuit { BadChoice, BadSample, Choice, Point, Selector, TooManyChoices }
import ./menus { button, following, listed }
import ./visitor { Selection, feed }

test "two choices can't share an id" {
  expect Selector.new([button("map"), button("help"), button("map")]) fails :repeated_id("map")
}

test "an orbit that can't be drawn is refused" {
  bad = each(
    button("map", radius: 0.0),
    button("map", radius: -1.0),
    button("map", radius: F64.nan()),
    button("map", F64.infinity()),
    button("map", F64.max_value(), F64.max_value()),
    button("map", -F64.max_value(), F64.max_value()),
    Choice { id: "map", center: Point { x: 0.0, y: F64.nan() }, radius: 1.0 },
    Choice { id: "map", center: Point { x: 0.0, y: -F64.max_value() }, radius: F64.max_value() },
  )

  expect Selector.new([bad]) fails :bad_orbit("map")
}

test "an orbit can have any size, since the display's units are unknown" {
  expect Selector.new([button("map", 0.0, each(1e-300, 0.01, 1e300))]) succeeds
}

test "starting with more choices than room is refused" {
  expect Selector.with_room(listed(each("a b c", "a b (c)")), 2) fails TooManyChoices {
    count: 3,
    room: 2,
  }

  expect "{TooManyChoices { count: 3, room: 2 }}" == "there's room for 2 choices, not 3"
}

test "spare room doesn't let a bad choice in" {
  expect Selector.with_room(listed("a b (a)"), 8) fails BadChoice.repeated_id("a")
}

test "a list is refused for its first repeated id or bad orbit, even if it's also too long" {
  (a, b) = (button("a", radius: 1.0), button("b", radius: 0.0))
  expect Selector.with_room([a, b, a], 1) fails BadChoice.bad_orbit("b")
  expect Selector.with_room([a, a, b], 1) fails BadChoice.repeated_id("a")

  var selector = Selector.with_room([], 1)
  expect selector.set_choices([a, b, a]) fails BadChoice.bad_orbit("b")
  expect selector.set_choices([a, a, b]) fails BadChoice.repeated_id("a")
}

test "a list's other faults come before its directions" {
  expect Selector.new(listed("a+ b+ c+ a")) fails BadChoice.repeated_id("a")
  expect Selector.with_room(listed("a+ b+ c+ d e"), 4) fails TooManyChoices { count: 5, room: 4 }

  var selector = Selector.with_room([], 4)
  expect selector.set_choices(listed("a+ b+ c+ a")) fails BadChoice.repeated_id("a")
  expect selector.set_choices(listed("a+ b+ c+ d e")) fails TooManyChoices { count: 5, room: 4 }
}

test "a list that's refused changes nothing" {
  var selector = Selector.new(listed("a b c d"))
  expect feed(edit selector, following(4, 1, 0s, 2s)).is_empty()
  before = selector.dots(2s)

  var flat = listed("a c d")
  flat[2].radius = 0.0
  expect selector.set_choices(listed("a c d e f")) fails TooManyChoices { count: 5, room: 4 }
  expect selector.set_choices(listed("a a c d")) fails BadChoice.repeated_id("a")
  expect selector.set_choices(flat) fails BadChoice.bad_orbit("d")
  expect selector.dots(2s) == before
  expect feed(edit selector, following(4, 1, 2s, 3s)) == [Selection { time: 2.32s, id: "b" }]
}

test "a refusal says what was wrong" {
  expect "{BadChoice.repeated_id("map")}" == "two choices have the id map"
  expect "{BadChoice.bad_orbit("map")}"
    == "choice map needs a finite center and a finite radius above 0"
  expect "{BadChoice.no_motion("map")}"
    == "choice map asks for a direction in which no motion is free"
  expect "{BadSample.not_finite}" == "the sample's position isn't finite"
  expect "{BadSample.out_of_order}" == "the sample's time is before the previous sample's"
}
