// After a selection, the next one takes fresh evidence.

import ./visitor { Eighth, feed, follow, menu, selections, with_noise }

test "a choice fires again only after a whole new window and hold" {
  selector = menu(4)
  fired = selections(selector, follow(selector, 0, 0s, 10s))
  expect fired.map(selection => selection.id) == ["0", "0", "0", "0"]
  for at in 1..fired.size { expect fired[at].time - fired[at - 1].time >= 2.3s }
}

test "after a selection, a selector acts like a new one" (first: Eighth, next: Eighth, seed: u32) {
  var selector = menu(8), now = 0s
  for input in follow(selector, first, 0s, 3s) {
    now = input.time
    if selector.observe(now, input.position) is not none { break }
  }

  expect now < 2.5s and selector.dots(now).all(dot => dot.confidence == 0.0)
  rest = with_noise(follow(selector, next, now + 10ms, now + 3s), 0.3, seed)
  expect selections(selector, rest) == selections(menu(8), rest)
}

test "a person can select one choice and then another" {
  var selector = menu(8)
  inputs = follow(selector, 6, 0s, 2.6s) + follow(selector, 1, 2.6s, 5.6s)
  expect feed(edit selector, inputs).map(selection => selection.id) == ["6", "1"]
}
