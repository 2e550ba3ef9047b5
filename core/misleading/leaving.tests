import ../paths { clockwise, counterclockwise, faster, following, opposite, slower }

// Compares the last few samples of a path with a person who had been following `clockwise`.
fn has_left(path: [Sample], count: Size = 20, earlier_lag: Duration = 0s) -> Bool {
  motions = [clockwise, counterclockwise, opposite, slower, faster]
  earlier = following(clockwise, earlier_lag)
  follows_another(path.last_items(count), earlier, clockwise, motions, 250ms)
}

test "input follows another dot whether that differs in direction, angle or speed" {
  expect has_left(following(each(counterclockwise, opposite, slower, faster), each(0s, 250ms)))
}

test "exact input never follows another dot better than its own, however it's rounded" {
  expect not has_left(following(clockwise, 10ms * each(0..=25)), each(6..=20))
}

test "five points are too few to show that input follows another dot" {
  expect [5, 6].map(count => has_left(following(opposite, 0s), count)) == [false, true]
}

// The input is too early for `opposite` by some degrees, so that dot's misfit is their sine
// squared. That of `clockwise` is 1, so the limit is at 30 degrees.
test "another dot is plainly better once its misfit is under a quarter of the leader's" {
  results = [29.0, 31.0].map(degrees => {
    early = following(Motion { ..opposite, start_degrees: opposite.start_degrees + degrees }, 0s)
    follows_another(early, following(clockwise, 0s), clockwise, [clockwise, opposite], 0s)
  })

  expect results == [true, false]
}
