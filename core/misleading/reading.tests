import ../paths { clockwise, following }

test "input rests and jumps if it moves every 200 ms, and not if it does every 100 ms" {
  results = [50ms, 100ms, 200ms, 400ms].map(rest => {
    samples = following(clockwise, 0s).map(sample => {
      Sample { ..sample, position: clockwise.offset_at(sample.time.round_down(rest)) }
    })

    rests_and_jumps(samples, clockwise)
  })

  expect results == [false, false, true, true]
}

test "a follower who was resting at first doesn't count as resting and jumping" {
  samples = following(clockwise, 0s).map(sample => {
    Sample { ..sample, position: clockwise.offset_at(max(sample.time, 700ms)) }
  })

  expect not rests_and_jumps(samples, clockwise)
}
