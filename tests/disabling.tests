// A disabled choice keeps its dot, and is never selected.

import ../pursuit { Selector }
import ./menus { following, listed, shows_no_confidence }
import ./visitor { selections }

test "a disabled choice's dot still orbits, and says that it's disabled" (time: Duration) {
  dots = Selector.new(listed("a (b) c d")).dots(time)
  usual = Selector.new(listed("a b c d")).dots(time)
  expect dots.map(dot => dot.enabled) == [true, false, true, true]
  expect dots.map(dot => dot.position) == usual.map(dot => dot.position)
}

test "following a disabled choice selects nothing" {
  var selector = Selector.new(listed("a (b) c d"))
  for input in following(4, 1, 0s, 6s) {
    expect selector.observe(input.time, input.position) is none
    expect shows_no_confidence(selector, input.time)
  }
}

// If b were selected at 2.32 s, and that were only hidden, c would have to wait until 4.66 s.
test "following a disabled choice discards no evidence" {
  inputs = following(4, 1, 0s, 2.4s) + following(4, 2, 2.4s, 5s)
  fired = selections(Selector.new(listed("a (b) c d")), inputs)
  expect fired.map(selection => selection.id) == ["c"]
  expect fired[0].time < 4.6s
}

test "a disabled choice is still a rival, so a person who switches to it gets nothing" {
  inputs = following(12, 8, 0s, 2.6s) + following(12, 4, 2.6s, 10s)
  expect selections(Selector.new(listed("0 1 2 3 (4) 5 6 7 8 9 10 11")), inputs).is_empty()
}
