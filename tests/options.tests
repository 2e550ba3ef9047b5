// Each option does what README.md says, at values other than its default.

import ../pursuit { Hold, Lag, Options, Score, Speed }
import ./visitor { feed, flattened, follow, menu, selected_ids, selections }

test "the defaults are those in README.md" {
  expect Options {}
    == Options { slowest: 180, fastest: 300, max_lag: 250ms, min_score: 0.85, hold: 700ms }
}

test "each option has its range" {
  expect [0, 59, 60, 720, 721].map(n => Speed.of(n) is not none)
    == [false, false, true, true, false]
  expect [0.0, 0.01, 1.0, 1.01].map(x => Score.of(x) is not none) == [false, true, true, false]
  expect Lag.of(-1us) is none and Lag.of(0s) is not none
  expect Hold.of(0s) is none and Hold.of(1us) is not none
}

test "the slowest dots that are allowed can be selected" {
  selector = menu(4, Options { slowest: 60, fastest: 120 }, spacing: 0.0)
  fired = selections(selector, follow(selector, 2, 0s, 6s, rate: 50))
  expect fired.map(selection => (selection.id, selection.time)) == [("2", 5.52s)]
}

// At 25 Hz, every sample after the first window is judged, so these times are exact.
test "a selection comes one hold after the window" {
  hold = each(40ms, 200ms, 1s, 5s)
  selector = menu(4, Options { hold })
  fired = selections(selector, follow(selector, 2, 0s, 1.7s + hold, rate: 25))
  expect fired.map(selection => (selection.id, selection.time)) == [("2", 1.6s + hold)]
}

test "confidence is the share of the hold that has passed" {
  hold = each(160ms, 800ms, 4s)
  quarters = each(0..4)
  var selector = menu(4, Options { hold })
  now = 1.6s + hold * quarters / 4
  expect feed(edit selector, follow(selector, 2, 0s, now + 40ms, rate: 25)).is_empty()
  expect selector.dots(now)[2].confidence.is_near(F64(quarters) / 4.0, 1e-9)
}

test "min_score says how closely a dot has to be followed" {
  // An ellipse's correlation with the circle is (1 + height) / sqrt(2 + 2 * height^2), which here
  // is 0.95 and 0.99.
  (height, low, high) = each((0.5, 0.9, 0.97), (0.75, 0.97, 0.999))
  inputs = flattened(follow(menu(4), 0, 0s, 3.5s), height)
  expect selected_ids(menu(4, Options { min_score: low }), inputs) == ["0"]
  expect selected_ids(menu(4, Options { min_score: high }), inputs).is_empty()
}

// The dot turns by 45 degrees in the 250 ms that aren't allowed for, so its score is 0.71.
test "a lower min_score or a longer max_lag accepts a follower who is too late for the defaults" {
  inputs = follow(menu(2), 0, 0s, 3s, 500ms)
  expect selected_ids(menu(2), inputs).is_empty()
  expect selected_ids(menu(2, Options { min_score: 0.73 }), inputs).is_empty()
  expect selected_ids(menu(2, Options { min_score: 0.69 }), inputs) == ["0"]
  expect selected_ids(menu(2, Options { max_lag: 400ms }), inputs) == ["0"]
}
