// Shares out a fixed number of motions among choices that come and go. A motion is known here by
// its number.

part proofs/room

import ./motion { Direction, Motion }

pub type Room {
  // Each choice's motion, in the order of the choices.
  pub readonly taken: List<Size>,

  // The other motions, starting with the one that has been free the longest.
  pub readonly free: List<Size>,
}
  claim every number in @taken + @free { number < @taken.size + @free.size }

  // No two choices share a motion, and none has a free one.
  claim (@taken + @free).all_distinct(number => number)

// The choice at this place in the list asks for a direction, and no motion is left that goes that
// way.
pub data NoMotion { at: Size }

// Takes the direction that each starting choice asks for, and treats them all as new.
pub fn Room.new(asked: [Direction?], motions: [Motion]) -> Room fails NoMotion {
  require asked.size <= motions.size

  claim if succeeds {
    result.size() == motions.size and result.taken.size == asked.size
  }

  claim if succeeds and asked.all(direction => direction is none) {
    every at, number in result.taken { number == at }
  }

  var room = Room { taken: [], free: List.filled_by(motions.size, number => number) }
  room.reassign(List.filled(asked.size, none), asked, motions)
  room
}

pub fn Room.size(self) -> Int { @taken.size + @free.size }

// Takes the motion that each choice on a new list keeps, which is none for a new choice, and the
// direction that each asks for. New choices that ask are served first. A call that fails changes
// nothing.
pub fn Room.reassign(edit self, kept: [Size?], asked: [Direction?], motions: [Motion])
    fails NoMotion {
  require kept.size <= @size(), asked.size == kept.size, motions.size == @size()
  proved require are_some_of(kept, @taken)

  claim @size() == (old self).size() and @taken.size == kept.size
  claim every at, own in kept {
    if own is some(number) { @taken[at] == number }
  }

  staying = Set.of(kept.filter_map(number => number))
  var queue = @free + @taken.filter(number => not staying.has(number)).sorted()

  spec stay = kept.filter_map(number => number)
  proof queue_has_the_rest(self, kept, queue)

  // The two directions never want the same motion, so it doesn't matter which goes first.
  var placed = copy kept
  for direction in Direction.all { serve(edit placed, edit queue, direction, asked, motions) }
  for at, own in placed {
    if own is none and asked[at] is not none { fail NoMotion { at } }
  }

  (taken, given) = fill_gaps(placed, queue)
  proof is_still_a_room(self, stay, queue, taken, given)
  self = Room { taken, free: queue[given..] }
}

// Moves the queue's first motions that go one way to the gaps that ask for it, until either runs
// out.
fn serve(
  edit placed: [Size?],
  edit queue: List<Size>,
  direction: Direction,
  asked: [Direction?],
  motions: [Motion],
) {
  var gaps = List<Size>()
  for at, own in placed {
    if own is none and asked[at] == direction { gaps.push(at) }
  }

  if gaps.is_empty() { return }

  var rest = List<Size>(), served = 0
  for number in queue {
    if served < gaps.size and motions[number].direction == direction {
      placed[gaps[served]] = number
      served += 1
    } else {
      rest.push(number)
    }
  }

  queue = rest
}

// Fills the gaps in `kept` from the front of the queue. Also returns how many that took.
fn fill_gaps(kept: [Size?], queue: [Size]) -> (List<Size>, Size) {
  spec stay = kept.filter_map(number => number)
  proved require kept.size <= stay.size + queue.size

  claim result.0.size == kept.size and result.1 <= queue.size
  claim is_permutation(result.0, stay + queue[..result.1])
  claim every at, own in kept {
    if own is some(number) { result.0[at] == number }
  }

  var filled = List<Size>(), given = 0
  for at, own in kept {
    spec done = kept[..at].filter_map(number => number)

    invariant filled.size == at and 0 <= given <= queue.size and given + done.size == at
    invariant every n: Size {
      filled.count_of(n) == done.count_of(n) + queue[..given].count_of(n)
    }

    invariant every before in 0..at {
      if kept[before] is some(number) { filled[before] == number }
    }

    if own is some(number) {
      filled.push(number)
    } else {
      prove stay == done + kept[at + 1..].filter_map(number => number)
      filled.push(queue[given])
      given += 1
    }
  }

  (filled, given)
}

// Says that the motions that are kept were taken, and that none is kept twice.
pub spec fn are_some_of(kept: [Size?], taken: [Size]) -> Bool {
  every b, own in kept {
    if own is some(number) {
      taken.has(number) and every a in 0..b { kept[a] != own }
    }
  }
}
