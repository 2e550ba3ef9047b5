// The rules for a changing menu, tried on generated changes.

import random
import ../pursuit { BadChoice, Choice, Direction, Options, Point, Selector, TooManyChoices }
import ./menus { Change, change, fired, listed, play }
import ./visitor { Input, any_options, follow, menu, with_noise }

type SmallRoom = Int where 1 <= it <= 6

// Returns up to `most` choices in any order, drawn from few ids so that they often come back.
// `asking` is the chance that each asks for a direction.
fn any_list(edit rng: random.Rng, most: Size, asking: F64 = 0.0) -> List<Choice> {
  rng.sample(listed("a b c d e f g h"), rng.between(0, most)).map(choice => {
    Choice {
      ..choice,
      center: Point { x: rng.float(), y: 0.0 },
      enabled: rng.chance(0.8),
      direction: if rng.chance(asking) { Direction.all[rng.below(2)] } else { none },
    }
  })
}

// A plain model of one motion. One that was never used was freed at change 0.
data Seat { direction: Direction, owner: Text? = none, freed_at: Int = 0 }

fn empty_seats(room: Size, options: Options) -> List<Seat> {
  menu(room, options).motions().map(motion => Seat { direction: motion.direction })
}

fn Seat.suits(self, choice: Choice) -> Bool {
  choice.direction is none or choice.direction == @direction
}

// Returns the id of the choice that finds no seat, if there's one, and then changes nothing.
fn change_model(edit seats: List<Seat>, choices: [Choice], change_number: Int) -> Text? {
  var next = copy seats
  for edit seat in next {
    if seat.owner is some(id)
        and not choices.any(choice => choice.id == id and seat.suits(choice)) {
      seat = Seat { ..seat, owner: none, freed_at: change_number }
    }
  }

  for choice in choices.sorted_by(choice => choice.direction is none) {
    if next.any(seat => seat.owner == choice.id) { continue }
    free = List
      .filled_by(next.size, at => at)
      .filter(at => next[at].owner is none and next[at].suits(choice))
    longest = free.min_by(at => (next[at].freed_at, at)) else return choice.id
    next[longest].owner = choice.id
  }

  seats = next
  none
}

test "motions are given out as in a plain model" (room: SmallRoom, seed: u32) {
  var rng = random.new(seed)
  (options, asking) = each((Options {}, 0.0), (Options {}, 0.5), (any_options(edit rng), 0.9))
  var seats = empty_seats(room, options), current = any_list(edit rng, room, asking)
  while change_model(edit seats, current, 0) is some(id) {
    expect Selector.with_room(current, room, options) fails BadChoice.no_motion(id)
    current = any_list(edit rng, room, asking)
  }

  var selector = Selector.with_room(current, room, options)
  full = menu(room, options)
  for change_number in 1..=30 {
    choices = any_list(edit rng, room + 1, asking)
    if rng.chance(0.2) { selector.reset() }
    if choices.size > room {
      expect selector.set_choices(choices) fails TooManyChoices { .. }
    } else if change_model(edit seats, choices, change_number) is some(id) {
      expect selector.set_choices(choices) fails BadChoice.no_motion(id)
    } else {
      selector.set_choices(choices)
      current = choices
    }

    expect selector.choices == current
    expect selector.motions().map(motion => full.motions().find(motion))
      == current.map(choice => seats.find_where(seat => seat.owner == choice.id))
  }
}

// Returns the way that a dot is seen to go, on a display whose y axis points down.
fn seen_direction(selector: Selector, at: Size, time: Duration) -> Direction {
  center = selector.choices[at].center
  from = selector.dots(time)[at].position.minus(center)
  to = selector.dots(time + 20ms)[at].position.minus(center)
  if from.x * to.y > from.y * to.x { :clockwise } else { :counterclockwise }
}

fn expect_dots_go_as_asked(selector: Selector, time: Duration) {
  for at, choice in selector.choices {
    if choice.direction is some(asked) { expect seen_direction(selector, at, time) == asked }
  }
}

test "a dot is never seen to go against its choice, even after a refusal" (
  room: SmallRoom,
  options: Options,
  seed: u32,
) {
  var rng = random.new(seed), selector = Selector.with_room([], room, options)
  for _ in 0..20 {
    selector.set_choices(any_list(edit rng, room, 0.6)) catch BadChoice.no_motion(_) {}
    expect_dots_go_as_asked(selector, 1ms * rng.below(60_000))
  }
}

test "with room for twice the longest list, every direction is granted" (
  options: Options,
  seed: u32,
) {
  var rng = random.new(seed)
  most = rng.between(1, 8)
  var selector = Selector.with_room(any_list(edit rng, most, 1.0), most * 2, options)
  for _ in 0..20 {
    expect_dots_go_as_asked(selector, 1ms * rng.below(60_000))
    selector.set_choices(any_list(edit rng, most, 0.8))
  }
}

// Follows one motion after another, each for up to twice as long as a selection takes, and
// sometimes blinks or pauses in between.
fn wander(edit rng: random.Rng, full: Selector, selection_time: Duration) -> List<Input> {
  var inputs = List<Input>(), now = 1ms * rng.below(60_000)
  for _ in 0..3 {
    end = now + selection_time * rng.between(50, 200) / 100
    inputs.append(follow(full, rng.below(full.choices.size), now, end, 0s, rng.between(15, 40)))
    now = end + if rng.chance(0.3) { 1ms * rng.below(800) } else { 0s }
  }

  with_noise(inputs, 0.05, rng.below(1000))
}

fn direction_of(selector: Selector, id: Str) -> Direction? {
  at = try selector.choices.find_where(choice => choice.id == id)
  selector.motions()[at].direction
}

test "no choice is selected until it has been enabled for a window and a hold" (
  room: SmallRoom,
  seed: u32,
) {
  var rng = random.new(seed)
  options = any_options(edit rng)
  var selector = Selector.with_room(any_list(edit rng, room), room, options)
  window = selector.window()
  asking = each(0.0, 0.5)

  // The first sample since each choice was last missing, disabled or turned around.
  var since = Map<Text, Duration>()
  for input in wander(edit rng, menu(room, options, spacing: 0.0), window + options.hold) {
    // A choice is often taken away and brought back with no sample between.
    if rng.chance(0.02) {
      former = copy selector.choices
      changes = [any_list(edit rng, room, asking), former]
      for choices in changes[..rng.between(1, 2)] {
        before = copy selector
        selector.set_choices(choices) catch BadChoice.no_motion(_) { continue }
        since.retain((id, _) => choices.any(choice => choice.id == id and choice.enabled))
        since.retain((id, _) => direction_of(selector, id) == direction_of(before, id))
      }
    }

    for choice in selector.choices {
      if choice.enabled and not since.has(choice.id) { since[choice.id] = input.time }
    }

    if selector.observe(input.time, input.position) is some(id) {
      expect since.get(id) is some(start) and input.time - start >= window + options.hold
    }

    for dot in selector.dots(input.time) {
      expect dot.confidence == 0.0
        or (since.get(dot.id) is some(start) and input.time > start + window)
    }
  }
}

test "changes to other choices don't alter my dot, my confidence or when I get my choice" (
  room: SmallRoom,
  seed: u32,
) {
  var rng = random.new(seed)
  options = any_options(edit rng)
  full = menu(room, options, spacing: 0.0)
  at = rng.below(room)
  mine = full.choices[at]
  inputs = wander(edit rng, full, full.window() + options.hold)
  selector = Selector.with_room(full.choices[..rng.between(at + 1, room)], room, options)

  // The others may ask for any direction, and mine for the one that it has. `play` only takes lists
  // that are accepted.
  asking = each(0.0, 0.5)
  var rehearsal = copy selector
  changes = inputs.filter(_ => rng.chance(0.3)).filter_map(input => {
    var choices = any_list(edit rng, room - 1, asking)
    direction = if rng.chance(asking) { direction_of(full, mine.id) } else { none }
    choices.insert(rng.between(0, choices.size), Choice { ..mine, direction })
    rehearsal.set_choices(choices) catch BadChoice.no_motion(_) { return none }
    Change { time: input.time, choices }
  })

  frames = play(selector, inputs, changes)
  for step, unchanged in play(selector, inputs) {
    if [frames[step], unchanged].any(frame => frame.selected is some(id) and id != mine.id) {
      break
    }

    expect frames[step].dot(mine.id) == unchanged.dot(mine.id)
    expect frames[step].selected == unchanged.selected
  }
}

test "a follower gets a new choice on time, whatever the options" (room: SmallRoom, seed: u32) {
  var rng = random.new(seed)
  options = any_options(edit rng)
  full = menu(room, options, spacing: 0.0)
  selection_time = full.window() + options.hold
  added = 20ms * rng.below(300)
  inputs = follow(full, 0, 0s, added + selection_time + 100ms, 0s, rate: 50)
  frames = play(Selector.with_room([], room, options), inputs, [change(added, "a")])
  [selection] = fired(frames) else panic("expected one selection")
  expect 0s <= selection.time - (added + selection_time) <= 40ms
}
