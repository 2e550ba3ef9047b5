// What happens when the samples stop for a while.

import ../pursuit { Options }
import ./visitor { Selection, feed, follow, menu, selected_ids, selections }

test "a blink doesn't start the evidence again" {
  selector = menu(4)
  inputs = follow(selector, 3, 0s, 1s) + follow(selector, 3, 1.3s, 2.5s)
  expect selected_ids(selector, inputs) == ["3"]
}

test "a long pause or a reset starts the evidence again" {
  var selector = menu(4)
  expect feed(edit selector, follow(selector, 3, 0s, 2.2s)).is_empty()
  expect selector.dots(2.2s)[3].confidence > 0.5
  expect selector.dots(2.8s)[3].confidence == 0.0
  expect selections(selector, follow(selector, 3, 2.8s, 5s)).is_empty()

  selector.reset()
  expect selector.dots(2.2s)[3].confidence == 0.0
  expect selected_ids(selector, follow(selector, 3, 0s, 3s)) == ["3"]
}

test "a pause of up to 500 ms keeps the evidence" {
  var selector = menu(4)
  expect feed(edit selector, follow(selector, 3, 0s, 2040ms, rate: 25)).is_empty()
  before = selector.dots(2s)[3].confidence
  resumed = 2s + each(340ms, 499ms, 500ms)
  expect before > 0.5 and selector.dots(resumed)[3].confidence == before

  fired = selections(selector, follow(selector, 3, resumed, resumed + 1s))
  expect fired.map(selection => selection.id) == ["3"]
}

test "after any longer pause, a selector acts like a new one" {
  var selector = menu(4)
  expect feed(edit selector, follow(selector, 3, 0s, 2040ms, rate: 25)).is_empty()
  resumed = 2s + each(500ms + 1us, 1s, 24h)
  expect selector.dots(resumed).all(dot => dot.confidence == 0.0)

  rest = follow(selector, 3, resumed, resumed + 3s)
  fired = selections(selector, rest)
  expect fired.size == 1 and fired == selections(menu(4), rest)
}

test "a blink counts as 100 ms of following, however long it is" {
  var selector = menu(4, Options { hold: 1s })
  expect feed(edit selector, follow(selector, 3, 0s, 1840ms, rate: 25)).is_empty()
  expect selector.dots(1.8s)[3].confidence.is_near(0.2, 1e-9)

  resumed = 1.8s + each(120ms, 250ms, 350ms)
  expect feed(edit selector, follow(selector, 3, resumed, resumed + 40ms, rate: 25)).is_empty()
  expect selector.dots(resumed)[3].confidence.is_near(0.3, 1e-9)
}

test "the longest blink doesn't count as keeping still" {
  var selector = menu(4)
  expect feed(edit selector, follow(selector, 3, 0s, 2040ms, rate: 25)).is_empty()
  before = selector.dots(2s)[3].confidence
  expect feed(edit selector, follow(selector, 3, 2.5s, 2540ms, rate: 25)).is_empty()
  expect selector.dots(2.5s)[3].confidence == before
}

test "a blink can't finish a selection that had more than 100 ms to go" {
  selector = menu(4)
  inputs = follow(selector, 3, 0s, 2040ms, rate: 25) + follow(selector, 3, 2320ms, 3s, rate: 25)
  expect selections(selector, inputs) == [Selection { time: 2520ms, id: "3" }]
}
