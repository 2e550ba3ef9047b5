// A person who falls behind their dot, or catches up with it, goes at another dot's speed for a
// while.

import ../pursuit { Options, Selector }
import ./visitor { Input, hand, menu, record, selected_ids }

// A lag that changes evenly from `first` to `last`, and then stays.
data Ramp { first: Duration, last: Duration, start: Duration = 0s, length: Duration }

fn Ramp.lag_at(self, time: Duration) -> Duration {
  @first + (@last - @first) * (time - @start).clamp(0s, @length).ms() / @length.ms()
}

fn trailing(selector: Selector, at: Size, ramp: Ramp, end: Duration, rate: Int) -> List<Input> {
  record(0s, end, time => selector.dots(time - ramp.lag_at(time))[at].position, rate)
}

fn expect_own_choice(selector: Selector, at: Size, ramp: Ramp) {
  ids = selected_ids(selector, trailing(selector, at, ramp, 40s, 50))
  expect Set.of(ids).keys() == ["{at}"]
}

test "a hand that falls behind its dot gets its own choice" {
  expect_own_choice(menu(8, hand, spacing: 0.0), 7, Ramp { first: 0s, last: 700ms, length: 6s })
}

test "so does a person who catches up" {
  selector = menu(8, Options { max_lag: 600ms }, spacing: 0.0)
  expect_own_choice(selector, 2, Ramp { first: 600ms, last: 100ms, length: 4.5s })
}

test "and one who catches up from far behind, whichever dot they follow" {
  selector = menu(12, Options { max_lag: 1s }, spacing: 0.0)
  expect_own_choice(selector, each(0..12), Ramp { first: 700ms, last: 100ms, length: 7s })
}
