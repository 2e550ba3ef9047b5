// Choices come, go and move while someone is choosing.

import ../pursuit { BadChoice, Choice, Motion, Point, Selector, TooManyChoices }
import ./menus { Change, change, fired, following, listed, motion_numbers, play }
import ./visitor { Selection, feed, menu, moved }

test "a choice that stays goes on as it would in a menu that never changed" {
  inputs = following(8, 1, 0s, 2340ms)
  changes = [change(1s, "a b c d"), change(1.5s, "b c d"), change(2s, "d c b")]
  frames = play(Selector.with_room(listed("a b c"), 8), inputs, changes)
  expect fired(frames) == [Selection { time: 2.32s, id: "b" }]
  expect frames.last()?.dots.map(dot => dot.id) == ["d", "c", "b"]

  for at, unchanged in play(menu(8, spacing: 0.0), inputs) {
    expect frames[at].dot("b")?.position == unchanged.dots[1].position
    expect frames[at].dot("b")?.confidence == unchanged.dots[1].confidence
  }
}

test "motions are reported for just the new choices, in the new order" {
  var selector = Selector.with_room(listed("a b c"), 8)
  for words in ["a b c d", "b c d", "d c b"] { selector.set_choices(listed(words)) }
  expect motion_numbers(selector, 8) == [3, 2, 1]
  expect selector.motions()[0]
    == Motion { degrees_per_second: 300.0, direction: :clockwise, start_degrees: 135.0 }

  selector.set_choices([])
  expect selector.dots(0s).is_empty() and selector.motions().is_empty()
}

test "new choices take the motions that have been free the longest, and a reset keeps them" {
  var selector = Selector.with_room(listed("a b c d"), 6)
  for words in ["a b d", "b d", "b d e f g h"] {
    if each(false, true) { selector.reset() }
    selector.set_choices(listed(words))
  }

  expect motion_numbers(selector, 6) == [1, 3, 4, 5, 2, 0]
  selector.reset()
  expect motion_numbers(selector, 6) == [1, 3, 4, 5, 2, 0]
  expect selector.set_choices(listed("b d e f g h i")) fails TooManyChoices { count: 7, room: 6 }
}

test "a full menu can be replaced in one change" {
  var selector = Selector.new(listed("a b c d"))
  selector.set_choices(listed("d c b a"))
  selector.set_choices(listed("w x y z"))
  expect motion_numbers(selector, 4) == [0, 1, 2, 3]
}

test "a list that's refused changes nothing" {
  var selector = Selector.new(listed("a b c d"))
  expect feed(edit selector, following(4, 1, 0s, 2s)).is_empty()
  before = selector.dots(2s)

  var flat = listed("a c d")
  flat[2].radius = 0.0
  expect selector.set_choices(listed("a c d e f")) fails TooManyChoices { count: 5, room: 4 }
  expect selector.set_choices(listed("a a c d")) fails BadChoice.repeated_id("a")
  expect selector.set_choices(flat) fails BadChoice.bad_orbit("d")
  expect selector.dots(2s) == before
  expect feed(edit selector, following(4, 1, 2s, 3s)) == [Selection { time: 2.32s, id: "b" }]
}

const new_center = Point { x: 10.0, y: 5.0 }

fn with_b_moved() -> List<Choice> {
  var choices = listed("a b c d")
  choices[1] = Choice { id: "b", center: new_center, radius: 2.0 }
  choices
}

test "a choice that moves is drawn there at once, and a hand that stays put gets it on time" {
  var selector = Selector.new(listed("a b c d"))
  expect feed(edit selector, following(4, 1, 0s, 2s)).is_empty()
  before = selector.dots(2s)[1]
  selector.set_choices(with_b_moved())
  after = selector.dots(2s)[1]
  expect after.position == new_center.plus(before.position.times(2.0))
  expect after.confidence == before.confidence and before.confidence > 0.5
  expect feed(edit selector, following(4, 1, 2s, 3s)) == [Selection { time: 2.32s, id: "b" }]
}

test "eyes that jump along with a choice still get it" {
  inputs = following(4, 1, 0s, 2s) + moved(following(4, 1, 2s, 4020ms), 2.0, new_center)
  changes = [Change { time: 2s, choices: with_b_moved() }]
  expect fired(play(Selector.new(listed("a b c d")), inputs, changes)).first()?.id == "b"
}

test "taking a choice away doesn't hand its selection to another" {
  inputs = following(12, 8, 0s, 2.6s) + following(12, 4, 2.6s, 10s)
  taken_away = change(1s, each("0 1 2 3 (4) 5 6 7 8 9 10 11", "0 1 2 3 5 6 7 8 9 10 11"))
  expect fired(play(menu(12, spacing: 0.0), inputs, [taken_away])).is_empty()
}
