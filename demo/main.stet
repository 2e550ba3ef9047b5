// A museum kiosk with four choices, and a simulated visitor who looks at the title and then follows
// the dot beside "Tickets". In a real program, read your tracker in place of `gaze`, and draw the
// dots in place of printing them.

import random
import ../pursuit { Choice, Dot, Point, Selector }

const frame_rate = 60

// An uncalibrated tracker, which is late and noisy, and has its own origin and units.
fn gaze(selector: Selector, time: Duration, edit rng: random.Rng) -> Point {
  title = Point { x: 400.0, y: 40.0 }
  target = if time < 1s { title } else { selector.dots(time - 150ms)[2].position }
  noise = Point { x: rng.normal(), y: rng.normal() }.times(8.0)
  target.plus(noise).times(0.002).plus(Point { x: -0.7, y: 0.3 })
}

fn meter(dot: Dot) -> Text {
  filled = (dot.confidence * 8.0).round().to_int_clamped(0, 8)
  "{dot.id} [{"#".repeat(filled).pad_end(8)}]"
}

fn main() {
  var selector = Selector.new([
    Choice { id: "Map", center: Point { x: 200.0, y: 200.0 }, radius: 30.0 },
    Choice { id: "Events", center: Point { x: 600.0, y: 200.0 }, radius: 30.0 },
    Choice { id: "Tickets", center: Point { x: 200.0, y: 450.0 }, radius: 30.0 },
    Choice { id: "Help", center: Point { x: 600.0, y: 450.0 }, radius: 30.0 },
  ])

  var rng = random.new(1)
  for frame in 0..10 * frame_rate {
    time = 1s * frame / frame_rate
    stamp = "{time.float_seconds().to_fixed(1)} s"
    if selector.observe(time, gaze(selector, time, edit rng)) is some(id) {
      Console.print("{stamp}  selected {id}")
      return
    }

    if frame % 12 == 0 {
      Console.print("{stamp}  {selector.dots(time).map(meter).join("  ")}")
    }
  }
}
