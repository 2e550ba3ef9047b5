// Shares out a fixed number of motions among choices that come and go. A motion is known here by
// its number.

part proofs/room

pub type Room {
  // Each choice's motion, in the order of the choices.
  pub readonly taken: List<Size>,

  // The other motions, starting with the one that has been free the longest.
  pub readonly free: List<Size>,
}
  claim every number in @taken + @free { number < @taken.size + @free.size }

  // No two choices share a motion, and none has a free one.
  claim (@taken + @free).all_distinct(number => number)

// Gives the first `count` of `size` motions to the starting choices.
pub fn Room.new(count: Size, size: Size) -> Room {
  require count <= size

  claim result.size() == size and result.taken.size == count
  claim every at, number in result.taken { number == at }

  Room {
    taken: List.filled_by(count, at => at),
    free: List.filled_by(size - count, at => count + at),
  }
}

pub fn Room.size(self) -> Int { @taken.size + @free.size }

// Takes the motion that each choice on a new list keeps, which is none for a new choice.
pub fn Room.reassign(edit self, kept: [Size?]) {
  require kept.size <= @size()
  proved require are_some_of(kept, @taken)

  claim @size() == (old self).size() and @taken.size == kept.size
  claim every at, own in kept {
    if own is some(number) { @taken[at] == number }
  }

  staying = Set.of(kept.filter_map(number => number))
  queue = @free + @taken.filter(number => not staying.has(number)).sorted()

  spec stay = kept.filter_map(number => number)
  spec freed = @taken.filter(number => not stay.has(number))
  prove @taken.filter(number => not staying.has(number)) == freed by {
    filter_same(@taken, number => not staying.has(number), number => not stay.has(number))
  }

  prove @taken.all_distinct(number => number)
  proof none_is_lost(kept, @taken)
  prove is_permutation(queue[@free.size..], freed)
  prove every n: Size { queue.count_of(n) == @free.count_of(n) + freed.count_of(n) }
  prove is_permutation(stay + queue, @taken + @free)
  proof permutation_size(stay + queue, @taken + @free)

  var taken = List<Size>(), given = 0
  for at, own in kept {
    invariant taken.size == at and 0 <= given <= queue.size
    invariant given + kept[..at].filter_map(number => number).size == at
    invariant every n: Size {
      taken.count_of(n)
        == kept[..at].filter_map(number => number).count_of(n) + queue[..given].count_of(n)
    }

    invariant every before in 0..at {
      if kept[before] is some(number) { taken[before] == number }
    }

    if own is some(number) {
      taken.push(number)
    } else {
      prove stay
        == kept[..at].filter_map(number => number) + kept[at + 1..].filter_map(number => number)
      taken.push(queue[given])
      given += 1
    }
  }

  spec all = taken + queue[given..]
  prove is_permutation(all, @taken + @free)
  proof permutation_size(all, @taken + @free)
  proof permutation_has_same_items(all, @taken + @free)
  proof permutation_distinct(all, @taken + @free, number => number)
  self = Room { taken, free: queue[given..] }
}

// Says that the motions that are kept were taken, and that none is kept twice.
pub spec fn are_some_of(kept: [Size?], taken: [Size]) -> Bool {
  every b, own in kept {
    if own is some(number) {
      taken.has(number) and every a in 0..b { kept[a] != own }
    }
  }
}
