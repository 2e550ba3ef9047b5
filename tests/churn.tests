// The rules for a changing menu, tried on generated changes.

import random
import ../pursuit { Choice, Point, Selector, TooManyChoices }
import ./menus { Change, change, fired, listed, motion_numbers, play }
import ./visitor { Input, any_options, follow, menu, with_noise }

type SmallRoom = Int where 1 <= it <= 6

// Returns up to `most` choices in any order, drawn from few ids so that they often come back.
fn any_list(edit rng: random.Rng, most: Size) -> List<Choice> {
  rng.sample(listed("a b c d e f g h"), rng.between(0, most)).map(choice => {
    Choice { ..choice, center: Point { x: rng.float(), y: 0.0 }, enabled: rng.chance(0.8) }
  })
}

// A plain model of one motion. One that was never used was freed at change 0.
data Seat { owner: Text?, freed_at: Int }

fn change_model(edit seats: List<Seat>, choices: [Choice], change_number: Int) {
  for edit seat in seats {
    if seat.owner is some(id) and not choices.any(choice => choice.id == id) {
      seat = Seat { owner: none, freed_at: change_number }
    }
  }

  for choice in choices {
    if seats.any(seat => seat.owner == choice.id) { continue }
    free = List.filled_by(seats.size, at => at).filter(at => seats[at].owner is none)
    longest = free.min_by(at => (seats[at].freed_at, at)) else panic("expected a free motion")
    seats[longest].owner = choice.id
  }
}

test "motions are given out as in a plain model" (room: SmallRoom, seed: u32) {
  var rng = random.new(seed), seats = List.filled(room, Seat { owner: none, freed_at: 0 })
  var current = any_list(edit rng, room)
  var selector = Selector.with_room(current, room)
  change_model(edit seats, current, 0)
  for change_number in 1..=30 {
    choices = any_list(edit rng, room + 1)
    if rng.chance(0.2) { selector.reset() }
    if choices.size > room {
      expect selector.set_choices(choices) fails TooManyChoices { .. }
    } else {
      selector.set_choices(choices)
      change_model(edit seats, choices, change_number)
      current = choices
    }

    expect selector.choices == current
    expect motion_numbers(selector, room)
      == current.map(choice => seats.find_where(seat => seat.owner == choice.id))
  }
}

// Follows one motion after another, each for up to twice as long as a selection takes, and
// sometimes blinks or pauses in between.
fn wander(edit rng: random.Rng, full: Selector, selection_time: Duration) -> List<Input> {
  var inputs = List<Input>(), now = 1ms * rng.below(60_000)
  for _ in 0..3 {
    end = now + selection_time * rng.between(50, 200) / 100
    inputs.append(follow(full, rng.below(full.choices.size), now, end, 0s, rng.between(15, 40)))
    now = end + if rng.chance(0.3) { 1ms * rng.below(800) } else { 0s }
  }

  with_noise(inputs, 0.05, rng.below(1000))
}

test "no choice is selected until it has been enabled for a window and a hold" (
  room: SmallRoom,
  seed: u32,
) {
  var rng = random.new(seed)
  options = any_options(edit rng)
  var selector = Selector.with_room(any_list(edit rng, room), room, options)
  window = selector.window()

  // The first sample since each choice was last missing or disabled.
  var since = Map<Text, Duration>()
  for input in wander(edit rng, menu(room, options, spacing: 0.0), window + options.hold) {
    // A choice is often taken away and brought back with no sample between.
    if rng.chance(0.02) {
      former = copy selector.choices
      changes = [any_list(edit rng, room), former]
      for choices in changes[..rng.between(1, 2)] {
        selector.set_choices(choices)
        since.retain((id, _) => choices.any(choice => choice.id == id and choice.enabled))
      }
    }

    for choice in selector.choices {
      if choice.enabled and not since.has(choice.id) { since[choice.id] = input.time }
    }

    if selector.observe(input.time, input.position) is some(id) {
      expect since.get(id) is some(start) and input.time - start >= window + options.hold
    }

    for dot in selector.dots(input.time) {
      expect dot.confidence == 0.0
        or (since.get(dot.id) is some(start) and input.time > start + window)
    }
  }
}

test "changes to the others don't alter my dot, my confidence or when I get my choice" (
  room: SmallRoom,
  seed: u32,
) {
  var rng = random.new(seed)
  options = any_options(edit rng)
  full = menu(room, options, spacing: 0.0)
  at = rng.below(room)
  mine = full.choices[at]
  inputs = wander(edit rng, full, full.window() + options.hold)
  changes = inputs.filter(_ => rng.chance(0.3)).map(input => {
    var choices = any_list(edit rng, room - 1)
    choices.insert(rng.between(0, choices.size), mine)
    Change { time: input.time, choices }
  })

  selector = Selector.with_room(full.choices[..rng.between(at + 1, room)], room, options)
  frames = play(selector, inputs, changes)
  for step, unchanged in play(selector, inputs, []) {
    if [frames[step], unchanged].any(frame => frame.selected is some(id) and id != mine.id) {
      break
    }

    expect frames[step].dot(mine.id) == unchanged.dot(mine.id)
    expect frames[step].selected == unchanged.selected
  }
}

test "a follower gets a new choice on time, whatever the options" (room: SmallRoom, seed: u32) {
  var rng = random.new(seed)
  options = any_options(edit rng)
  full = menu(room, options, spacing: 0.0)
  selection_time = full.window() + options.hold
  added = 20ms * rng.below(300)
  inputs = follow(full, 0, 0s, added + selection_time + 100ms, 0s, rate: 50)
  frames = play(Selector.with_room([], room, options), inputs, [change(added, "a")])
  [selection] = fired(frames) else panic("expected one selection")
  expect 0s <= selection.time - (added + selection_time) <= 40ms
}
