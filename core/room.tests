import ./options { Options }

fn starting(count: Size, size: Size) -> Room {
  Room.new(List.filled(count, none), motion.assign(size, Options {}))
}

// Makes a change in which nobody asks for a direction.
fn Room.change(edit self, kept: [Size?]) {
  @reassign(kept, List.filled(kept.size, none), motion.assign(@size(), Options {}))
}

test "motions that were never used come first, and then those that were freed first" {
  var room = starting(4, 6)
  room.change([0, 1, 3])
  room.change([1, 3])
  room.change([1, 3, none, none, none, none])
  expect room.taken == [1, 3, 4, 5, 2, 0] and room.free.is_empty()
}

test "motions that are freed together go by number, and can be taken in the same change" {
  var room = starting(4, 4)
  room.change([3, 2, 1, 0])
  expect room.taken == [3, 2, 1, 0]
  room.change([none, none, none, none])
  expect room.taken == [0, 1, 2, 3]
}

test "a new choice doesn't take the motion of one that's later in the list" {
  var room = starting(2, 2)
  room.change([none, 0])
  expect room.taken == [1, 0]
}

test "a motion that was just freed waits behind the others" {
  var room = starting(1, 3)
  motions = List.filled_by(4, _ => {
    room.change([none])
    room.taken[0]
  })

  expect motions == [1, 2, 0, 1]
}
