// A program that was written before menus could change. These stop building if a signature or a
// failure that it relies on does. Its one mend is the arm for `:no_motion`.

import ../pursuit { BadChoice, Choice, Dot, Motion, Options, Point, Selector }

const origin = Point { x: 0.0, y: 0.0 }

fn start(ids: [Text]) -> Selector fails BadChoice {
  Selector.new(ids.map(id => Choice { id, center: origin, radius: 1.0 }), Options { hold: 1s })
}

fn lend_motions(selector: Selector) -> [Motion] { selector.motions() }

fn refusal(ids: [Text]) -> Text? {
  _ = start(ids) catch e {
    return match e {
      :repeated_id(id) => "repeated {id}"
      :bad_orbit(id) => "bad {id}"
      :no_motion(id) => "no motion for {id}"
    }
  }

  none
}

test "an older caller can still match every reason for a refusal" {
  expect refusal(["a", "a"]) == "repeated a" and refusal(["a", "b"]) is none
}

test "an older caller can still build a dot, and borrow the motions" {
  selector = start(["a"])
  expect selector.dots(0s) == [Dot { id: "a", position: Point { x: 1.0, y: 0.0 }, confidence: 0.0 }]
  expect lend_motions(selector).size == 1
}
