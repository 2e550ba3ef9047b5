// The steps of the proof that a change neither loses a motion nor gives one out twice, and
// is only refused when there are too few that go one way.

part of room

// The motions that stay and those in the queue are all of the room's.
proof fn queue_has_the_rest(before: Room, kept: [Size?], queue: [Size]) {
  spec stay = kept.filter_map(number => number)
  spec freed = before.taken.filter(number => not stay.has(number))

  require are_some_of(kept, before.taken), before.free.is_prefix_of(queue)
  require is_permutation(queue[before.free.size..], freed)

  claim is_permutation(stay + queue, before.taken + before.free)
  claim stay.size + queue.size == before.taken.size + before.free.size

  none_is_lost(kept, before.taken)
}

// Giving out the front of the queue only reorders them.
proof fn is_still_a_room(before: Room, stay: [Size], queue: [Size], taken: [Size], given: Size) {
  spec all = before.taken + before.free

  require is_permutation(stay + queue, all), given <= queue.size
  require is_permutation(taken, stay + queue[..given])

  spec after = taken + queue[given..]
  claim after.size == all.size and after.all_distinct(number => number)
  claim every number in after { number < after.size }
}

proof fn none_is_lost(kept: [Size?], taken: [Size]) {
  require are_some_of(kept, taken), taken.all_distinct(number => number)

  spec stay = kept.filter_map(number => number)
  claim every n: Size {
    stay.count_of(n) + taken.filter(number => not stay.has(number)).count_of(n) == taken.count_of(n)
  } by {
    is_kept_once(kept, taken, n)
  }
}

proof fn is_kept_once(kept: [Size?], taken: [Size], n: Size) {
  require are_some_of(kept, taken)

  claim kept.filter_map(number => number).count_of(n) == if kept.has(n) { 1 } else { 0 }

  if kept.size > 0 { is_kept_once(kept[..kept.size - 1], taken, n) }
}

// The queue has all the motions that go one way, but for those that are kept.
proof fn queue_has_what_is_spare(
  before: Room,
  kept: [Size?],
  queue: [Size],
  motions: [Motion],
  way: Direction,
) {
  spec stay = kept.filter_map(number => number)
  spec all = before.taken + before.free

  require is_permutation(stay + queue, all), motions.size == before.size()

  claim going(stay, motions, way) + going(queue, motions, way) == supply(motions, way)

  has_every_number(all)
  counts_by_number(motions, motions.size, way)
  permutation_filter(
    all.map(number => Int(number)),
    range_list(0, all.size),
    number => motions.get(number)?.direction == way,
  )
}

// There are as many different numbers as there's room for, so none is missing.
proof fn has_every_number(all: [Size]) {
  require all.all_distinct(number => number), every number in all { number < all.size }

  spec numbers = all.map(number => Int(number))
  claim is_permutation(numbers, range_list(0, all.size))

  pigeonhole_in_range(numbers, number => number, 0, all.size)
  prove every n: Int { numbers.count_of(n) == range_list(0, all.size).count_of(n) } by {
    prove range_list(0, all.size).has(n) == (0 <= n < all.size)
  }
}

proof fn counts_by_number(motions: [Motion], size: Int, way: Direction) {
  require 0 <= size <= motions.size

  claim range_list(0, size).count(number => motions.get(number)?.direction == way)
    == supply(motions[..size], way)

  if size > 0 { counts_by_number(motions, size - 1, way) }
}

// Serving one direction leaves the other's gaps as they were.
proof fn same_gaps(kept: [Size?], placed: [Size?], asked: [Direction?], way: Direction) {
  require kept.size == placed.size <= asked.size
  require every at in 0..kept.size { asked[at] != way or kept[at] == placed[at] }

  claim gaps_asking(kept, asked, way) == gaps_asking(placed, asked, way)

  if kept.size > 0 {
    same_gaps(kept[..kept.size - 1], placed[..kept.size - 1], asked, way)
  }
}

proof fn all_are_new(kept: [Size?], asked: [Direction?], motions: [Motion], way: Direction) {
  require kept.size <= asked.size, every own in kept { own is none }

  claim demand(kept, asked, motions, way) == asked[..kept.size].count_of(way)

  if kept.size > 0 { all_are_new(kept[..kept.size - 1], asked, motions, way) }
}

proof fn counts_agree(kept: [Size?]) {
  claim every n: Size {
    kept.filter_map(number => number).count_of(n) == kept.count_of(n)
  }

  if kept.size > 0 { counts_agree(kept[..kept.size - 1]) }
}
