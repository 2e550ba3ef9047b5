// The steps of the proof that a change neither loses a motion nor gives one out twice.

part of room

// The motions that stay and those in the queue are all of the room's.
proof fn queue_has_the_rest(before: Room, kept: [Size?], queue: [Size]) {
  spec stay = kept.filter_map(number => number)
  spec freed = before.taken.filter(number => not stay.has(number))

  require are_some_of(kept, before.taken), before.free.is_prefix_of(queue)
  require is_permutation(queue[before.free.size..], freed)

  claim is_permutation(stay + queue, before.taken + before.free)
  claim stay.size + queue.size == before.taken.size + before.free.size

  none_is_lost(kept, before.taken)
}

// Giving out the front of the queue only reorders them.
proof fn is_still_a_room(before: Room, stay: [Size], queue: [Size], taken: [Size], given: Size) {
  spec all = before.taken + before.free

  require is_permutation(stay + queue, all), given <= queue.size
  require is_permutation(taken, stay + queue[..given])

  spec after = taken + queue[given..]
  claim after.size == all.size and after.all_distinct(number => number)
  claim every number in after { number < after.size }
}

proof fn none_is_lost(kept: [Size?], taken: [Size]) {
  require are_some_of(kept, taken), taken.all_distinct(number => number)

  spec stay = kept.filter_map(number => number)
  claim every n: Size {
    stay.count_of(n) + taken.filter(number => not stay.has(number)).count_of(n) == taken.count_of(n)
  } by {
    is_kept_once(kept, taken, n)
  }
}

proof fn is_kept_once(kept: [Size?], taken: [Size], n: Size) {
  require are_some_of(kept, taken)

  claim kept.filter_map(number => number).count_of(n) == if kept.has(n) { 1 } else { 0 }

  if kept.size > 0 { is_kept_once(kept[..kept.size - 1], taken, n) }
}
