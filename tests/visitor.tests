// Simulated input, for the tests beside this file.

import random
import ../pursuit { Choice, Options, Point, Selector }

pub data Input { time: Duration, position: Point }
pub data Selection { time: Duration, id: Text }

// The options that README.md suggests for a hand.
pub const hand = Options { slowest: 90, fastest: 180, max_lag: 700ms }

// Returns a row of choices with the ids "0", "1" and so on, whose orbits have a radius of 1.
pub fn menu(count: Size, options: Options = Options {}, spacing: F64 = 5.0) -> Selector {
  choices = List.filled_by(count, at => {
    Choice { id: "{at}", center: Point { x: spacing * F64(at), y: 0.0 }, radius: 1.0 }
  })

  Selector.new(choices, options) catch e { panic("{e}") }
}

// Samples a path from `start` until just before `end`.
pub fn record(
  start: Duration,
  end: Duration,
  path: fn(Duration) -> Point,
  rate: Int = 60,
) -> List<Input> {
  var inputs = List<Input>()
  for step in 0..(end - start) * rate / 1s {
    time = start + 1s * step / rate
    inputs.push(Input { time, position: path(time) })
  }

  inputs
}

pub fn follow(
  selector: Selector,
  at: Size,
  start: Duration,
  end: Duration,
  lag: Duration = 100ms,
  rate: Int = 60,
) -> List<Input> {
  record(start, end, time => selector.dots(time - lag)[at].position, rate)
}

// Keeps to the point that's halfway between two dots.
pub fn halfway(
  selector: Selector,
  a: Size,
  b: Size,
  start: Duration,
  end: Duration,
  lag: Duration = 100ms,
  rate: Int = 25,
) -> List<Input> {
  record(start, end, time => {
    dots = selector.dots(time - lag)
    dots[a].position.plus(dots[b].position).times(0.5)
  }, rate)
}

// The deviation is for each axis, in orbit radii.
pub fn with_noise(inputs: [Input], deviation: F64, seed: Int) -> List<Input> {
  var rng = random.new(seed)
  inputs.map(input => {
    noise = Point { x: rng.normal(), y: rng.normal() }.times(deviation)
    Input { ..input, position: input.position.plus(noise) }
  })
}

// Replaces one sample in every `period` with a stray reading, starting with the one at `first`.
pub fn with_strays(
  take inputs: List<Input>,
  period: Size,
  first: Size = 0,
  stray: Point = Point { x: -40.0, y: 0.0 },
) -> List<Input> {
  for at in first..inputs.size {
    if (at - first) % period == 0 { inputs[at].position = stray }
  }

  inputs
}

// Multiplies every y by `height`, so that a circle becomes an ellipse.
pub fn flattened(inputs: [Input], height: F64) -> List<Input> {
  inputs.map(input => {
    Input { ..input, position: Point { ..input.position, y: input.position.y * height } }
  })
}

pub fn moved(inputs: [Input], scale: F64, shift: Point) -> List<Input> {
  inputs.map(input => Input { ..input, position: input.position.times(scale).plus(shift) })
}

pub fn feed(edit selector: Selector, inputs: [Input]) -> List<Selection> {
  var selections = List<Selection>()
  for input in inputs {
    if selector.observe(input.time, input.position) is some(id) {
      selections.push(Selection { time: input.time, id })
    }
  }

  selections
}

// Feeds a copy of the selector.
pub fn selections(take selector: Selector, inputs: [Input]) -> List<Selection> {
  feed(edit selector, inputs)
}

pub fn selected_ids(selector: Selector, inputs: [Input]) -> List<Text> {
  selections(selector, inputs).map(selection => selection.id)
}

pub type Count = Int where 2 <= it <= 12
pub type Eighth = Int where 0 <= it < 8

// Draws options from the ranges that suit a person. Closer speeds only lengthen the window, and
// with it the test.
pub fn any_options(edit rng: random.Rng) -> Options {
  slowest = rng.between(60, 600)
  Options {
    slowest,
    fastest: rng.between(slowest + 100, 720),
    max_lag: 1ms * rng.below(800),
    min_score: 0.7 + 0.25 * rng.float(),
    hold: 1ms * rng.between(50, 1500),
  }
}
