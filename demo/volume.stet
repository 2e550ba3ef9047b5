// A volume control with a simulated listener.

import ../pursuit { Choice, Direction, Point, Selector }

fn button(id: Str, x: F64, direction: Direction) -> Choice {
  Choice { id, center: Point { x, y: 300.0 }, radius: 30.0, direction }
}

fn main() {
  var selector =
    Selector.new([button("quieter", 200.0, :counterclockwise), button("louder", 600.0, :clockwise)])

  var volume = 5
  for frame in 0..480 {
    now = 1s * frame / 60

    // This stand-in follows "louder" for 5 s, and then "quieter".
    gaze = selector.dots(now)[if now < 5s { 1 } else { 0 }].position
    if selector.observe(now, gaze) is some(id) {
      volume += if id == "louder" { 1 } else { -1 }
      Console.print("volume {volume}")
    }
  }
}
