// Choices come, go and move while someone is choosing.

import random
import ../pursuit { BadChoice, Choice, Point, Selector }
import ./menus {
  Change, SmallRoom, any_list, change, direction_of, fired, following, listed, play, wander,
}
import ./visitor { Selection, any_options, feed, menu, moved }

test "a choice that stays goes on as it would in a menu that never changed" {
  inputs = following(8, 1, 0s, 2340ms)
  changes = [change(1s, "a b c d"), change(1.5s, "b c d"), change(2s, "d c b")]
  frames = play(Selector.with_room(listed("a b c"), 8), inputs, changes)
  expect fired(frames) == [Selection { time: 2.32s, id: "b" }]
  expect frames.last()?.dots.map(dot => dot.id) == ["d", "c", "b"]

  for at, unchanged in play(menu(8, spacing: 0.0), inputs) {
    expect frames[at].dot("b")?.position == unchanged.dots[1].position
    expect frames[at].dot("b")?.confidence == unchanged.dots[1].confidence
  }
}

test "changes to other choices don't alter my dot, my confidence or when I get my choice" (
  room: SmallRoom,
  seed: u32,
) {
  var rng = random.new(seed)
  options = any_options(edit rng)
  full = menu(room, options, spacing: 0.0)
  at = rng.below(room)
  mine = full.choices[at]
  inputs = wander(edit rng, full, full.window() + options.hold)
  selector = Selector.with_room(full.choices[..rng.between(at + 1, room)], room, options)

  // The others may ask for any direction, and mine for the one that it has. `play` only takes lists
  // that are accepted.
  asking = each(0.0, 0.5)
  var rehearsal = copy selector
  changes = inputs.filter(_ => rng.chance(0.3)).filter_map(input => {
    var choices = any_list(edit rng, room - 1, asking)
    direction = if rng.chance(asking) { direction_of(full, mine.id) } else { none }
    choices.insert(rng.between(0, choices.size), Choice { ..mine, direction })
    rehearsal.set_choices(choices) catch BadChoice.no_motion(_) { return none }
    Change { time: input.time, choices }
  })

  frames = play(selector, inputs, changes)
  for step, unchanged in play(selector, inputs) {
    if [frames[step], unchanged].any(frame => frame.selected is some(id) and id != mine.id) {
      break
    }

    expect frames[step].dot(mine.id) == unchanged.dot(mine.id)
    expect frames[step].selected == unchanged.selected
  }
}

const new_center = Point { x: 10.0, y: 5.0 }

fn with_b_moved() -> List<Choice> {
  var choices = listed("a b c d")
  choices[1] = Choice { id: "b", center: new_center, radius: 2.0 }
  choices
}

test "a choice that moves is drawn there at once, and a hand that stays put gets it on time" {
  var selector = Selector.new(listed("a b c d"))
  expect feed(edit selector, following(4, 1, 0s, 2s)).is_empty()
  before = selector.dots(2s)[1]
  selector.set_choices(with_b_moved())
  after = selector.dots(2s)[1]
  expect after.position == new_center.plus(before.position.times(2.0))
  expect after.confidence == before.confidence and before.confidence > 0.5
  expect feed(edit selector, following(4, 1, 2s, 3s)) == [Selection { time: 2.32s, id: "b" }]
}

test "eyes that jump along with a choice still get it" {
  inputs = following(4, 1, 0s, 2s) + moved(following(4, 1, 2s, 4020ms), 2.0, new_center)
  changes = [Change { time: 2s, choices: with_b_moved() }]
  expect fired(play(Selector.new(listed("a b c d")), inputs, changes)).first()?.id == "b"
}

test "taking a choice away doesn't hand its selection to another" {
  inputs = following(12, 8, 0s, 2.6s) + following(12, 4, 2.6s, 10s)
  taken_away = change(1s, each("0 1 2 3 (4) 5 6 7 8 9 10 11", "0 1 2 3 5 6 7 8 9 10 11"))
  expect fired(play(menu(12, spacing: 0.0), inputs, [taken_away])).is_empty()
}
