import ../pursuit { BadChoice, BadSample, Choice, Options, Point, Selector }
import ./visitor { Count, menu }

fn choice(id: Str, x: F64 = 100.0, radius: F64 = 20.0) -> Choice {
  Choice { id, center: Point { x, y: 50.0 }, radius }
}

test "a dot starts at its starting angle and goes around its own choice" {
  selector = Selector.new([choice("map"), choice("help", 300.0, 10.0)])
  expect selector.dots(0s).map(dot => dot.id) == ["map", "help"]
  expect selector.dots(0s)[0].position == Point { x: 120.0, y: 50.0 }
  expect selector.dots(500ms)[0].position.minus(Point { x: 100.0, y: 70.0 }).length() < 1e-9
  expect selector.dots(150ms)[1].position == Point { x: 310.0, y: 50.0 }
}

test "a dot is on its orbit at any time" (time: Duration) {
  selector = Selector.new([choice("map"), choice("help", 300.0, 10.0)])
  for at, dot in selector.dots(time) {
    own = selector.choices[at]
    expect dot.position.minus(own.center).length().is_near(own.radius, 1e-9)
  }
}

test "no choices have no dots" { expect Selector.new([]).dots(1s).is_empty() }

test "two choices can't share an id" {
  expect Selector.new([choice("map"), choice("help"), choice("map")]) fails :repeated_id("map")
}

test "an orbit that can't be drawn is refused" {
  bad = each(
    choice("map", radius: 0.0),
    choice("map", radius: -1.0),
    choice("map", radius: F64.nan()),
    choice("map", F64.infinity()),
    choice("map", F64.max_value(), F64.max_value()),
    choice("map", -F64.max_value(), F64.max_value()),
    Choice { id: "map", center: Point { x: 0.0, y: F64.nan() }, radius: 1.0 },
    Choice { id: "map", center: Point { x: 0.0, y: -F64.max_value() }, radius: F64.max_value() },
  )

  expect Selector.new([bad]) fails :bad_orbit("map")
}

test "an orbit can have any size, since the display's units are unknown" {
  expect Selector.new([choice("map", 0.0, each(1e-300, 0.01, 1e300))]) succeeds
}

test "each dot moves as its motion says" (count: Count, options: Options, ms: u16) {
  selector = menu(count, options)
  for at, dot in selector.dots(1ms * Int(ms)) {
    motion = selector.motions()[at]
    turned = motion.degrees_per_second * F64(ms) / 1000.0
    degrees = motion.start_degrees + if motion.direction is :clockwise { turned } else { -turned }
    offset = Point { x: degrees.to_radians().cos(), y: degrees.to_radians().sin() }
    expect dot.position.minus(selector.choices[at].center.plus(offset)).length() < 1e-9
  }
}

test "a refusal says what was wrong" {
  expect "{BadChoice.repeated_id("map")}" == "two choices have the id map"
  expect "{BadChoice.bad_orbit("map")}"
    == "choice map needs a finite center and a finite radius above 0"
  expect "{BadChoice.no_motion("map")}"
    == "choice map asks for a direction in which no motion is free"
  expect "{BadSample.not_finite}" == "the sample's position isn't finite"
  expect "{BadSample.out_of_order}" == "the sample's time is before the previous sample's"
}
