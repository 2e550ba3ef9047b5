// Motions and exact input, for the tests of matching, pace and misleading input.

import ./motion { Motion }
import ./trace { Sample }

pub const clockwise = Motion {
  degrees_per_second: 180.0,
  direction: :clockwise,
  start_degrees: 30.0,
}

pub const counterclockwise = Motion { ..clockwise, direction: :counterclockwise }
pub const opposite = Motion { ..clockwise, start_degrees: 210.0 }

// Over two seconds, each of these drifts 162 degrees from `clockwise`, and meets it halfway.
pub const slower = Motion { ..clockwise, degrees_per_second: 99.0, start_degrees: 111.0 }
pub const faster = Motion { ..clockwise, degrees_per_second: 261.0, start_degrees: -51.0 }

// Two seconds of samples, which is one turn of `clockwise`.
pub fn following(motion: Motion, lag: Duration) -> List<Sample> {
  List.filled_by(40, step => {
    Sample { time: 50ms * step, position: motion.offset_at(50ms * step - lag) }
  })
}
