import ../pursuit { Choice, Point, Selector }

fn choice(id: Str, x: F64 = 100.0, radius: F64 = 20.0) -> Choice {
  Choice { id, center: Point { x, y: 50.0 }, radius }
}

test "a dot starts at its starting angle and goes around its own choice" {
  selector = Selector.new([choice("map"), choice("help", 300.0, 10.0)])
  expect selector.dots(0s).map(dot => dot.id) == ["map", "help"]
  expect selector.dots(0s)[0].position == Point { x: 120.0, y: 50.0 }
  expect selector.dots(500ms)[0].position.minus(Point { x: 100.0, y: 70.0 }).length() < 1e-9
  expect selector.dots(150ms)[1].position == Point { x: 310.0, y: 50.0 }
}

test "a dot is on its orbit at any time" (time: Duration) {
  selector = Selector.new([choice("map"), choice("help", 300.0, 10.0)])
  for at, dot in selector.dots(time) {
    own = selector.choices[at]
    expect dot.position.minus(own.center).length().is_near(own.radius, 1e-9)
  }
}

test "no choices have no dots" { expect Selector.new([]).dots(1s).is_empty() }

test "two choices can't share an id" {
  expect Selector.new([choice("map"), choice("help"), choice("map")]) fails :repeated_id("map")
}

test "an orbit that can't be drawn is refused" {
  bad = each(
    choice("map", radius: 0.0),
    choice("map", radius: -1.0),
    choice("map", radius: F64.nan()),
    choice("map", F64.infinity()),
    choice("map", F64.max_value(), F64.max_value()),
  )

  expect Selector.new([bad]) fails :bad_orbit("map")
}
