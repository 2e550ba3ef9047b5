// Where the dots are drawn.

import ../pursuit { Options, Point, Selector }
import ./menus { button }
import ./visitor { Count, menu }

test "a dot starts at its starting angle and goes around its own choice" {
  selector = Selector.new([button("map"), button("help", 300.0, 10.0)])
  expect selector.dots(0s).map(dot => dot.id) == ["map", "help"]
  expect selector.dots(0s)[0].position == Point { x: 120.0, y: 50.0 }
  expect selector.dots(500ms)[0].position.minus(Point { x: 100.0, y: 70.0 }).length() < 1e-9
  expect selector.dots(150ms)[1].position == Point { x: 310.0, y: 50.0 }
}

test "a dot is on its orbit at any time" (time: Duration) {
  selector = Selector.new([button("map"), button("help", 300.0, 10.0)])
  for at, dot in selector.dots(time) {
    own = selector.choices[at]
    expect dot.position.minus(own.center).length().is_near(own.radius, 1e-9)
  }
}

test "no choices have no dots" { expect Selector.new([]).dots(1s).is_empty() }

test "each dot moves as its motion says" (count: Count, options: Options, ms: u16) {
  selector = menu(count, options)
  for at, dot in selector.dots(1ms * Int(ms)) {
    motion = selector.motions()[at]
    turned = motion.degrees_per_second * F64(ms) / 1000.0
    degrees = motion.start_degrees + if motion.direction is :clockwise { turned } else { -turned }
    offset = Point { x: degrees.to_radians().cos(), y: degrees.to_radians().sin() }
    expect dot.position.minus(selector.choices[at].center.plus(offset)).length() < 1e-9
  }
}
