import ../paths { clockwise, faster, following, slower }

test "input is a blend of two dots once it's nearer to that than to the third" {
  results = [0.0, 0.4, 0.7, 1.0].map(share => {
    samples = following(clockwise, 0s).map(sample => {
      between = slower.offset_at(sample.time).plus(faster.offset_at(sample.time)).times(0.5)
      Sample { ..sample, position: between.times(share).plus(sample.position.times(1.0 - share)) }
    })

    is_more_like_blend(samples, clockwise, [slower, clockwise, faster])
  })

  expect results == [false, false, true, true]
}
