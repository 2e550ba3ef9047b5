// A selector with spare room moves and judges like a full menu of that size.

import ../pursuit { Selector }
import ./menus { following, listed }
import ./visitor { Selection, menu, selections }

test "a selection takes as long as it would if the room were full" {
  (room, time) = each((2, 2.32s), (8, 2.32s), (12, 3.42s), (24, 7.48s))
  inputs = following(room, 1, 0s, time + 1s)
  expect selections(Selector.with_room(listed("a b"), room), inputs)
    == [Selection { time, id: "b" }]
  expect selections(menu(room), inputs) == [Selection { time, id: "1" }]
}

test "following a free motion selects nothing" {
  selector = Selector.with_room(listed("a b c"), 8)
  expect selections(selector, following(8, each(3..8), 0s, 5s)).is_empty()
}
