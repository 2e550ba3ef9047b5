// Shares out a fixed number of motions among choices that come and go. A motion is known here by
// its number.

pub type Room {
  // Each choice's motion, in the order of the choices.
  pub readonly taken: List<Size>,

  // The other motions, starting with the one that has been free the longest.
  pub readonly free: List<Size>,
}

// Gives the first `count` of `size` motions to the starting choices.
pub fn Room.new(count: Size, size: Size) -> Room {
  require count <= size

  Room {
    taken: List.filled_by(count, at => at),
    free: List.filled_by(size - count, at => count + at),
  }
}

pub fn Room.size(self) -> Int { @taken.size + @free.size }

// Takes the motion that each choice on a new list keeps, which is none for a new choice.
pub fn Room.reassign(edit self, kept: [Size?]) {
  require kept.size <= @size()

  staying = Set.of(kept.filter_map(number => number))
  queue = @free + @taken.filter(number => not staying.has(number)).sorted()

  var taken = List<Size>(), given = 0
  for own in kept {
    if own is some(number) {
      taken.push(number)
    } else {
      taken.push(queue[given])
      given += 1
    }
  }

  self = Room { taken, free: queue[given..] }
}
