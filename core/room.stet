// Shares out a fixed number of motions among choices that come and go. A motion is known here by
// its number.

part proofs/room

import ./motion { Direction, Motion }

pub type Room {
  // Each choice's motion, in the order of the choices.
  pub readonly taken: List<Size>,

  // The other motions, starting with the one that has been free the longest.
  pub readonly free: List<Size>,
}
  claim every number in @taken + @free { number < @taken.size + @free.size }

  // No two choices share a motion, and none has a free one.
  claim (@taken + @free).all_distinct(number => number)

// The choice at this place in the list asks for a direction, and no motion is left that goes that
// way.
pub data NoMotion { at: Size }

// Takes the direction that each starting choice asks for, and treats them all as new.
pub fn Room.new(asked: [Direction?], motions: [Motion]) -> Room fails NoMotion {
  require asked.size <= motions.size

  claim succeeds == every way: Direction { asked.count_of(way) <= supply(motions, way) }
  claim if fails NoMotion { at } { at < asked.size }
  claim if succeeds {
    result.size() == motions.size and result.taken.size == asked.size
  }

  claim if succeeds {
    every at, number in result.taken { goes_as_asked(motions[number], asked[at]) }
  }

  claim if succeeds and asked.all(direction => direction is none) {
    every at, number in result.taken { number == at }
  }

  var room = Room { taken: [], free: List.filled_by(motions.size, number => number) }
  kept: List<Size?> = List.filled(asked.size, none)
  proof all_are_new(kept, asked, motions, :clockwise)
  proof all_are_new(kept, asked, motions, :counterclockwise)
  room.reassign(kept, asked, motions)
  room
}

pub fn Room.size(self) -> Int { @taken.size + @free.size }

// Takes the motion that each choice on a new list keeps, which is none for a new choice, and the
// direction that each asks for. New choices that ask are served first. A call that fails changes
// nothing.
pub fn Room.reassign(edit self, kept: [Size?], asked: [Direction?], motions: [Motion])
    fails NoMotion {
  require kept.size <= @size(), asked.size == kept.size, motions.size == @size()
  proved require are_some_of(kept, @taken)

  claim succeeds
    == every way: Direction { demand(kept, asked, motions, way) <= supply(motions, way) }
  claim if fails NoMotion { at } { at < kept.size and identical(self, old self) }
  claim if succeeds { @size() == (old self).size() and @taken.size == kept.size }
  claim if succeeds {
    every at, own in kept {
      if own is some(number) {
        @taken[at] == number
      } else {
        goes_as_asked(motions[@taken[at]], asked[at])
      }
    }
  }

  claim if succeeds and kept.all(own => own is none) and asked.all(way => way is none) {
    every at, number in @taken { (old @free).get(at) is none or number == (old @free)[at] }
  }

  staying = Set.of(kept.filter_map(number => number))
  var queue = @free + @taken.filter(number => not staying.has(number)).sorted()
  proof queue_has_the_rest(self, kept, queue)
  proof queue_has_what_is_spare(self, kept, queue, motions, :clockwise)
  proof queue_has_what_is_spare(self, kept, queue, motions, :counterclockwise)

  placed = serve_askers(kept, edit queue, asked, motions)
  spec stay = placed.filter_map(number => number)

  (taken, given) = fill_gaps(placed, queue)
  proof is_still_a_room(self, stay, queue, taken, given)
  self = Room { taken, free: queue[given..] }
}

// Fills the gaps in `kept` that ask for a direction, with motions that it takes out of the queue.
fn serve_askers(
  kept: [Size?],
  edit queue: List<Size>,
  asked: [Direction?],
  motions: [Motion],
) -> List<Size?> fails NoMotion {
  proved require asked.size == kept.size, every number in queue { number < motions.size }

  claim succeeds == every way: Direction {
    gaps_asking(kept, asked, way) <= going(old queue, motions, way)
  }

  claim if fails NoMotion { at } { at < kept.size }
  claim if succeeds { result.size == kept.size }
  claim if succeeds {
    is_permutation(
      result.filter_map(number => number) + queue,
      kept.filter_map(number => number) + old queue,
    )
  }

  claim if succeeds {
    every at, own in result {
      if kept[at] is none and asked[at] is some(way) {
        own is some(number) and motions.get(number)?.direction == way
      } else {
        own == kept[at]
      }
    }
  }

  claim if asked.all(way => way is none) { queue == old queue }

  // The two directions never want the same motion, so it doesn't matter which goes first.
  var placed = copy kept
  serve(edit placed, edit queue, :clockwise, asked, motions)
  proof same_gaps(kept, placed, asked, :counterclockwise)
  serve(edit placed, edit queue, :counterclockwise, asked, motions)
  for at, own in placed {
    if own is none and asked[at] is not none { fail NoMotion { at } }
  }

  proof counts_agree(placed)
  proof counts_agree(kept)
  placed
}

// Moves the queue's first motions that go one way to the gaps that ask for it, until either runs
// out.
fn serve(
  edit placed: [Size?],
  edit queue: List<Size>,
  way: Direction,
  asked: [Direction?],
  motions: [Motion],
) {
  proved require asked.size == placed.size, every number in queue { number < motions.size }

  // No motion is lost, and only gaps that ask this way are filled.
  claim every n: Size {
    placed.count_of(n) + queue.count_of(n) == (old placed).count_of(n) + (old queue).count_of(n)
  }

  claim every number in queue { number < motions.size }
  claim every at, own in placed {
    own == (old placed)[at]
      or ((old placed)[at] is none
        and asked[at] == way
        and own is some(number)
        and motions.get(number)?.direction == way)
  }

  // They're all filled if there are enough motions, and the other direction loses none.
  claim (gaps_asking(old placed, asked, way) <= going(old queue, motions, way))
    == every at, own in placed { own is not none or asked[at] != way }
  claim every other: Direction {
    other == way or going(queue, motions, other) == going(old queue, motions, other)
  }

  claim if not asked.has(way) { queue == old queue }

  gaps = find_gaps(placed, asked, way)
  if gaps.is_empty() { return }

  var rest = List<Size>(), served = 0
  for place, number in queue {
    invariant served == min(gaps.size, going(queue[..place], motions, way))
    invariant every nth, gap in gaps { (placed[gap] is none) == (nth >= served) }
    invariant every other: Direction {
      other == way or going(rest, motions, other) == going(queue[..place], motions, other)
    }

    if served < gaps.size and motions[number].direction == way {
      placed[gaps[served]] = number
      served += 1
    } else {
      rest.push(number)
    }
  }

  queue = rest
}

// Returns the places of the gaps that ask for one direction, in order.
fn find_gaps(placed: [Size?], asked: [Direction?], way: Direction) -> List<Size> {
  proved require asked.size == placed.size

  var gaps = List<Size>()
  for at, own in placed {
    invariant gaps.size == gaps_asking(placed[..at], asked, way)
    invariant every gap in gaps { gap < at and placed[gap] is none and asked[gap] == way }
    invariant every b in 0..gaps.size {
      every a in 0..b { gaps[a] < gaps[b] }
    }

    invariant every before in 0..at {
      if placed[before] is none and asked[before] == way { gaps.has(before) }
    }

    if own is none and asked[at] == way { gaps.push(at) }
  }

  gaps
}

// Fills the gaps in `kept` from the front of the queue. Also returns how many that took.
fn fill_gaps(kept: [Size?], queue: [Size]) -> (List<Size>, Size) {
  spec stay = kept.filter_map(number => number)
  proved require kept.size <= stay.size + queue.size

  claim result.0.size == kept.size and result.1 <= queue.size
  claim is_permutation(result.0, stay + queue[..result.1])
  claim every at, own in kept {
    if own is some(number) { result.0[at] == number }
  }

  claim if kept.all(own => own is none) { result.0 == queue[..kept.size] }

  var filled = List<Size>(), given = 0
  for at, own in kept {
    spec done = kept[..at].filter_map(number => number)

    invariant filled.size == at and 0 <= given <= queue.size and given + done.size == at
    invariant every n: Size {
      filled.count_of(n) == done.count_of(n) + queue[..given].count_of(n)
    }

    invariant if kept.all(gap => gap is none) { filled == queue[..at] and given == at }
    invariant every before in 0..at {
      if kept[before] is some(number) { filled[before] == number }
    }

    if own is some(number) {
      filled.push(number)
    } else {
      prove stay == done + kept[at + 1..].filter_map(number => number)
      filled.push(queue[given])
      given += 1
    }
  }

  (filled, given)
}

// Says that the motions that are kept were taken, and that none is kept twice.
pub spec fn are_some_of(kept: [Size?], taken: [Size]) -> Bool {
  every b, own in kept {
    if own is some(number) {
      taken.has(number) and every a in 0..b { kept[a] != own }
    }
  }
}

pub spec fn goes_as_asked(given: Motion, asked: Direction?) -> Bool {
  asked is none or asked == given.direction
}

// Counts the room's motions that go one way.
pub spec fn supply(motions: [Motion], way: Direction) -> Int {
  motions.count(each_motion => each_motion.direction == way)
}

// Counts the choices that keep a motion which goes one way, and the new ones that ask for it.
pub spec fn demand(kept: [Size?], asked: [Direction?], motions: [Motion], way: Direction) -> Int {
  going(kept.filter_map(number => number), motions, way) + gaps_asking(kept, asked, way)
}

// Counts the listed motions that go one way.
spec fn going(numbers: [Size], motions: [Motion], way: Direction) -> Int {
  numbers.count(number => motions.get(number)?.direction == way)
}

// Counts the new choices that ask for one direction.
spec fn gaps_asking(kept: [Size?], asked: [Direction?], way: Direction) -> Int {
  if kept.size == 0 { return 0 }
  last = kept.size - 1
  gaps_asking(kept[..last], asked, way)
    + Int(kept[last] is none and asked.get(last) is some(ask) and ask == way)
}
