// A shop whose menu changes while a simulated customer is choosing.

import ../pursuit { Choice, Point, Selector }

fn button(id: Str, x: F64, enabled: Bool = true) -> Choice {
  Choice { id, center: Point { x, y: 300.0 }, radius: 30.0, enabled }
}

fn main() {
  var selector = Selector.with_room([button("tea", 200.0), button("pay", 600.0, enabled: false)], 4)
  var has_order = false

  for frame in 0..360 {
    now = 1s * frame / 60

    // Give the whole menu whenever you like. Cake appears after a second, and delays nobody.
    var menu: List<Choice> = [button("tea", 200.0), button("pay", 600.0, enabled: has_order)]
    if now >= 1s { menu.push(button("cake", 400.0)) }
    selector.set_choices(menu)

    // Draw the dots, and dim any that isn't `enabled`. This stand-in follows "tea", and then "pay".
    dots = selector.dots(now)
    gaze = dots[if has_order { 1 } else { 0 }].position
    if selector.observe(now, gaze) is some(id) {
      Console.print("selected {id} at {now.float_seconds().to_fixed(1)} s")
      has_order = id != "pay"
    }
  }
}
