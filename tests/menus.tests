// Menus whose choices share one orbit, for the tests of room, disabling and changes.

import ../pursuit { Choice, Dot, Point, Selector }
import ./visitor { Input, Selection, follow, menu }

// Returns a choice for each word. One that's in parentheses is disabled. One that ends in +
// asks for clockwise, and one that ends in - for counterclockwise.
pub fn listed(words: Str) -> List<Choice> {
  words.words().map(word => {
    bare = word.trim_prefix("(").trim_suffix(")")
    Choice {
      id: bare.trim_suffix("+").trim_suffix("-"),
      center: Point { x: 0.0, y: 0.0 },
      radius: 1.0,
      enabled: not word.starts_with("("),
      direction: match bare.bytes {
        [.., '+'] => :clockwise
        [.., '-'] => :counterclockwise
        else => none
      },
    }
  })
}

// Follows one of the motions of a full menu, 100 ms late, with a sample every 20 ms.
pub fn following(room: Size, motion: Size, start: Duration, end: Duration) -> List<Input> {
  follow(menu(room, spacing: 0.0), motion, start, end, rate: 50)
}

pub fn shows_no_confidence(selector: Selector, time: Duration) -> Bool {
  selector.dots(time).all(dot => dot.confidence == 0.0)
}

// Returns the number of each choice's motion.
pub fn motion_numbers(selector: Selector, room: Size) -> List<Int?> {
  full = menu(room)
  selector.motions().map(motion => full.motions().find(motion))
}

pub data Change { time: Duration, choices: List<Choice> }

pub fn change(time: Duration, words: Str) -> Change { Change { time, choices: listed(words) } }

// What a sample selected, and the dots after it.
pub data Frame { time: Duration, selected: Text?, dots: List<Dot> }

// Feeds a copy of the selector, and makes each change just before its time's sample.
pub fn play(take selector: Selector, inputs: [Input], changes: [Change] = []) -> List<Frame> {
  inputs.map(input => {
    for due in changes {
      if due.time == input.time { selector.set_choices(due.choices) }
    }

    selected = selector.observe(input.time, input.position)
    Frame { time: input.time, selected, dots: selector.dots(input.time) }
  })
}

pub fn Frame.dot(self, id: Str) -> Dot? { @dots.first_where(dot => dot.id == id) }

pub fn expect_no_confidence(frames: [Frame], id: Str, start: Duration, end: Duration) {
  for frame in frames {
    if start <= frame.time <= end { expect frame.dot(id)?.confidence == 0.0 }
  }
}

pub fn fired(frames: [Frame]) -> List<Selection> {
  frames.filter_map(frame => frame.selected.map(id => Selection { time: frame.time, id }))
}
