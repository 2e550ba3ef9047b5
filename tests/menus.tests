// Menus whose choices share one orbit, for the tests of room, disabling and changes.

import ../pursuit { Choice, Point, Selector }
import ./visitor { Input, follow, menu }

// Returns a choice for each word. One that's in parentheses is disabled.
pub fn listed(words: Str) -> List<Choice> {
  words.words().map(word => {
    Choice {
      id: word.trim_prefix("(").trim_suffix(")"),
      center: Point { x: 0.0, y: 0.0 },
      radius: 1.0,
      enabled: not word.starts_with("("),
    }
  })
}

// Follows one of the motions of a full menu, 100 ms late, with a sample every 20 ms.
pub fn following(room: Size, motion: Size, start: Duration, end: Duration) -> List<Input> {
  follow(menu(room, spacing: 0.0), motion, start, end, rate: 50)
}

pub fn shows_no_confidence(selector: Selector, time: Duration) -> Bool {
  selector.dots(time).all(dot => dot.confidence == 0.0)
}
