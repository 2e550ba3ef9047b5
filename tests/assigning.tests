// Which of the room's motions each choice is given.

import random
import ../pursuit { BadChoice, Choice, Direction, Motion, Options, Selector, TooManyChoices }
import ./menus { SmallRoom, any_list, listed, motion_numbers }
import ./visitor { any_options, menu }

type Spare = Int where 0 <= it <= 30

test "the starting choices take the first motions of a full menu" (spare: Spare, options: Options) {
  selector = Selector.with_room(listed("a b c"), 3 + spare, options)
  full = menu(3 + spare, options)
  expect selector.motions() == full.motions()[..3] and selector.window() == full.window()
  expect selector.dots(0s).map(dot => dot.id) == ["a", "b", "c"]
}

test "motions are reported for just the new choices, in the new order" {
  var selector = Selector.with_room(listed("a b c"), 8)
  for words in ["a b c d", "b c d", "d c b"] { selector.set_choices(listed(words)) }
  expect motion_numbers(selector, 8) == [3, 2, 1]
  expect selector.motions()[0]
    == Motion { degrees_per_second: 300.0, direction: :clockwise, start_degrees: 135.0 }

  selector.set_choices([])
  expect selector.dots(0s).is_empty() and selector.motions().is_empty()
}

test "new choices take the motions that have been free the longest, and a reset keeps them" {
  var selector = Selector.with_room(listed("a b c d"), 6)
  for words in ["a b d", "b d", "b d e f g h"] {
    if each(false, true) { selector.reset() }
    selector.set_choices(listed(words))
  }

  expect motion_numbers(selector, 6) == [1, 3, 4, 5, 2, 0]
  selector.reset()
  expect motion_numbers(selector, 6) == [1, 3, 4, 5, 2, 0]
  expect selector.set_choices(listed("b d e f g h i")) fails TooManyChoices { count: 7, room: 6 }
}

test "a full menu can be replaced in one change" {
  var selector = Selector.new(listed("a b c d"))
  selector.set_choices(listed("d c b a"))
  selector.set_choices(listed("w x y z"))
  expect motion_numbers(selector, 4) == [0, 1, 2, 3]
}

// A plain model of one motion. One that was never used was freed at change 0.
data Seat { direction: Direction, owner: Text? = none, freed_at: Int = 0 }

fn empty_seats(room: Size, options: Options) -> List<Seat> {
  menu(room, options).motions().map(motion => Seat { direction: motion.direction })
}

fn Seat.suits(self, choice: Choice) -> Bool {
  choice.direction is none or choice.direction == @direction
}

// Returns the id of the choice that finds no seat, if there's one, and then changes nothing.
fn change_model(edit seats: List<Seat>, choices: [Choice], change_number: Int) -> Text? {
  var next = copy seats
  for edit seat in next {
    if seat.owner is some(id)
        and not choices.any(choice => choice.id == id and seat.suits(choice)) {
      seat = Seat { ..seat, owner: none, freed_at: change_number }
    }
  }

  for choice in choices.sorted_by(choice => choice.direction is none) {
    if next.any(seat => seat.owner == choice.id) { continue }
    free = List
      .filled_by(next.size, at => at)
      .filter(at => next[at].owner is none and next[at].suits(choice))
    longest = free.min_by(at => (next[at].freed_at, at)) else return choice.id
    next[longest].owner = choice.id
  }

  seats = next
  none
}

test "motions are given out as in a plain model" (room: SmallRoom, seed: u32) {
  var rng = random.new(seed)
  (options, asking) = each((Options {}, 0.0), (Options {}, 0.5), (any_options(edit rng), 0.9))
  var seats = empty_seats(room, options), current = any_list(edit rng, room, asking)
  while change_model(edit seats, current, 0) is some(id) {
    expect Selector.with_room(current, room, options) fails BadChoice.no_motion(id)
    current = any_list(edit rng, room, asking)
  }

  var selector = Selector.with_room(current, room, options)
  full = menu(room, options)
  for change_number in 1..=30 {
    choices = any_list(edit rng, room + 1, asking)
    if rng.chance(0.2) { selector.reset() }
    if choices.size > room {
      expect selector.set_choices(choices) fails TooManyChoices { .. }
    } else if change_model(edit seats, choices, change_number) is some(id) {
      expect selector.set_choices(choices) fails BadChoice.no_motion(id)
    } else {
      selector.set_choices(choices)
      current = choices
    }

    expect selector.choices == current
    expect selector.motions().map(motion => full.motions().find(motion))
      == current.map(choice => seats.find_where(seat => seat.owner == choice.id))
  }
}
