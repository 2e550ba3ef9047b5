test "the best score wins if it's high enough and well ahead" {
  expect clear_leader([0.1, 0.9, 0.7], 0.85) == 1
  expect clear_leader([0.85], 0.85) == 0
}

test "a low score doesn't win, however far ahead it is" {
  expect clear_leader([0.84, -1.0], 0.85) is none
  expect clear_leader([], 0.85) is none
}

test "a near tie has no winner, even if the runner-up is too low to win" {
  expect clear_leader([1.0, 1.0], 0.85) is none
  expect clear_leader([0.89, 0.2, 1.0], 0.85) is none
  expect clear_leader([0.9, 0.8], 0.85) is none
}
