// Lists of choices and changes to them, for the tests beside this file.

import random
import ../pursuit { Choice, Direction, Dot, Point, Selector }
import ./visitor { Input, Selection, follow, menu, with_noise }

// Returns a choice for each word. One that's in parentheses is disabled. One that ends in +
// asks for clockwise, and one that ends in - for counterclockwise.
pub fn listed(words: Str) -> List<Choice> {
  words.words().map(word => {
    bare = word.trim_prefix("(").trim_suffix(")")
    Choice {
      id: bare.trim_suffix("+").trim_suffix("-"),
      center: Point { x: 0.0, y: 0.0 },
      radius: 1.0,
      enabled: not word.starts_with("("),
      direction: match bare.bytes {
        [.., '+'] => :clockwise
        [.., '-'] => :counterclockwise
        else => none
      },
    }
  })
}

pub fn button(id: Str, x: F64 = 100.0, radius: F64 = 20.0) -> Choice {
  Choice { id, center: Point { x, y: 50.0 }, radius }
}

// Follows one of the motions of a full menu, 100 ms late, with a sample every 20 ms.
pub fn following(room: Size, motion: Size, start: Duration, end: Duration) -> List<Input> {
  follow(menu(room, spacing: 0.0), motion, start, end, rate: 50)
}

pub fn shows_no_confidence(selector: Selector, time: Duration) -> Bool {
  selector.dots(time).all(dot => dot.confidence == 0.0)
}

// Returns the number of each choice's motion.
pub fn motion_numbers(selector: Selector, room: Size) -> List<Int?> {
  full = menu(room)
  selector.motions().map(motion => full.motions().find(motion))
}

pub data Change { time: Duration, choices: List<Choice> }

pub fn change(time: Duration, words: Str) -> Change { Change { time, choices: listed(words) } }

// What a sample selected, and the dots after it.
pub data Frame { time: Duration, selected: Text?, dots: List<Dot> }

// Feeds a copy of the selector, and makes each change just before its time's sample.
pub fn play(take selector: Selector, inputs: [Input], changes: [Change] = []) -> List<Frame> {
  inputs.map(input => {
    for due in changes {
      if due.time == input.time { selector.set_choices(due.choices) }
    }

    selected = selector.observe(input.time, input.position)
    Frame { time: input.time, selected, dots: selector.dots(input.time) }
  })
}

pub fn Frame.dot(self, id: Str) -> Dot? { @dots.first_where(dot => dot.id == id) }

pub fn expect_no_confidence(frames: [Frame], id: Str, start: Duration, end: Duration) {
  for frame in frames {
    if start <= frame.time <= end { expect frame.dot(id)?.confidence == 0.0 }
  }
}

pub fn fired(frames: [Frame]) -> List<Selection> {
  frames.filter_map(frame => frame.selected.map(id => Selection { time: frame.time, id }))
}

pub type SmallRoom = Int where 1 <= it <= 6

// Returns up to `most` choices in any order, drawn from few ids so that they often come back.
// `asking` is the chance that each asks for a direction.
pub fn any_list(edit rng: random.Rng, most: Size, asking: F64 = 0.0) -> List<Choice> {
  rng.sample(listed("a b c d e f g h"), rng.between(0, most)).map(choice => {
    Choice {
      ..choice,
      center: Point { x: rng.float(), y: 0.0 },
      enabled: rng.chance(0.8),
      direction: if rng.chance(asking) { Direction.all[rng.below(2)] } else { none },
    }
  })
}

// Follows one motion after another, each for up to twice as long as a selection takes, and
// sometimes blinks or pauses in between.
pub fn wander(edit rng: random.Rng, full: Selector, selection_time: Duration) -> List<Input> {
  var inputs = List<Input>(), now = 1ms * rng.below(60_000)
  for _ in 0..3 {
    end = now + selection_time * rng.between(50, 200) / 100
    inputs.append(follow(full, rng.below(full.choices.size), now, end, 0s, rng.between(15, 40)))
    now = end + if rng.chance(0.3) { 1ms * rng.below(800) } else { 0s }
  }

  with_noise(inputs, 0.05, rng.below(1000))
}

pub fn direction_of(selector: Selector, id: Str) -> Direction? {
  at = try selector.choices.find_where(choice => choice.id == id)
  selector.motions()[at].direction
}
