import ../paths { clockwise, counterclockwise, faster, following, opposite, slower }

test "input is like a switch if other dots explain it, and not if its own does" {
  motions = [clockwise, counterclockwise, opposite, slower, faster]
  results = [(faster, slower), (slower, faster), (clockwise, clockwise)].map(((first, second)) => {
    samples = following(first, 0s)[..20] + following(second, 0s)[20..]
    is_more_like_switch(samples, clockwise, motions, 250ms)
  })

  expect results == [true, true, false]
}
