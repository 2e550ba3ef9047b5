// Keeping exactly still cancels a choice that was nearly selected.

import ../pursuit { Point }
import ./visitor { feed, follow, hand, menu, record }

test "a hand that stops loses its confidence, and moving off doesn't finish the selection" {
  var selector = menu(24, hand, spacing: 0.0)
  stop = (selector.window() + 500ms).round_up(20ms)
  followed = follow(selector, 0, 0s, stop + 20ms, rate: 50)
  expect feed(edit selector, followed) == [] and selector.dots(stop)[0].confidence > 0.6

  spot = followed[followed.size - 1].position
  heading = Point { x: 1.0, y: -1.0 }.divided_by(2.0.sqrt())
  moving_off = stop + 2s
  inputs = record(stop + 20ms, moving_off + 3s, time => {
    spot.plus(heading.times(max(time - moving_off, 0s).float_seconds()))
  }, rate: 50)

  for input in inputs {
    expect selector.observe(input.time, input.position) is none or input.time <= stop + 400ms
    if stop + 1s <= input.time <= moving_off {
      expect selector.dots(input.time).sum(dot => dot.confidence) == 0.0
    }
  }
}
