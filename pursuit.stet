// Chooses the control whose moving dot a person is following with eyes or hand, without
// calibration.
//
// Times are Durations since any moment that you like, such as the start of your program. The
// package never reads a clock.

pub module

import ./core/motion
import ./core/options
import ./core/point

pub type Point = point.Point
pub type Options = options.Options
pub type Speed = options.Speed
pub type Lag = options.Lag
pub type Motion = motion.Motion
pub type Direction = motion.Direction

// A control, whose dot orbits `center`. The center and radius are in the display's units, and only
// say where to draw.
pub data Choice { id: Text, center: Point, radius: F64 }

// What to draw for a choice.
pub data Dot { id: Text, position: Point }

// Each case holds the choice's id.
pub type BadChoice = repeated_id(Text) | bad_orbit(Text)

BadChoice is Shown {
  fn text(self) -> Text {
    match self {
      :repeated_id(id) => "two choices have the id {id}"
      :bad_orbit(id) => "choice {id} needs a finite center and a finite radius above 0"
    }
  }
}

pub type Selector {
  pub readonly choices: List<Choice>,
  pub readonly motions: List<Motion>,  // One for each choice, in the same order.
} where motions.size == choices.size

pub fn Selector.new(choices: [Choice], settings: Options = Options {}) -> Selector fails BadChoice {
  var ids = Set<Text>()
  for choice in choices {
    if ids.has(choice.id) { fail :repeated_id(choice.id) }
    if not has_drawable_orbit(choice) { fail :bad_orbit(choice.id) }
    ids.add(choice.id)
  }

  Selector { choices, motions: motion.assign(choices.size, settings) }
}

fn has_drawable_orbit(choice: Choice) -> Bool {
  reach = Point {
    x: choice.center.x.abs() + choice.radius,
    y: choice.center.y.abs() + choice.radius,
  }

  choice.radius > 0.0 and reach.is_finite()
}

// Returns each choice's dot at a time, in the order of the choices.
pub fn Selector.dots(self, time: Duration) -> List<Dot> {
  List.filled_by(@choices.size, at => {
    choice = @choices[at]
    offset = @motions[at].offset_at(time).times(choice.radius)
    Dot { id: choice.id, position: choice.center.plus(offset) }
  })
}
