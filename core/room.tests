test "motions that were never used come first, and then those that were freed first" {
  var room = Room.new(4, 6)
  room.reassign([0, 1, 3])
  room.reassign([1, 3])
  room.reassign([1, 3, none, none, none, none])
  expect room.taken == [1, 3, 4, 5, 2, 0] and room.free.is_empty()
}

test "motions that are freed together go by number, and can be taken in the same change" {
  var room = Room.new(4, 4)
  room.reassign([3, 2, 1, 0])
  expect room.taken == [3, 2, 1, 0]
  room.reassign([none, none, none, none])
  expect room.taken == [0, 1, 2, 3]
}

test "a new choice doesn't take the motion of one that's later in the list" {
  var room = Room.new(2, 2)
  room.reassign([none, 0])
  expect room.taken == [1, 0]
}

test "a motion that was just freed waits behind the others" {
  var room = Room.new(1, 3)
  motions = List.filled_by(4, _ => {
    room.reassign([none])
    room.taken[0]
  })

  expect motions == [1, 2, 0, 1]
}
