// Eyes that read a round menu rest on each button and jump to the next. They can keep up with a dot
// that way, and score as well as if they followed it.

import ../matching { fit }
import ../motion { Motion }
import ../point { Point }
import ../trace { Sample }

// A step is how the input moves over one of these spans. The first is well within a rest of 200 ms,
// yet hardly ever within a reading that a tracker repeats for 100 ms. In the second, a slow dot
// moves far enough to show through noise.
const step_spans = [90ms, 250ms]

// Noise can make fewer steps than this look like rests.
const min_resting_steps = 6

// Returns whether the input rests and jumps, where a follower's would glide.
pub fn rests_and_jumps(samples: [Sample], motion: Motion) -> Bool {
  whole = fit(samples, motion) else return false
  path = samples.map(sample => whole.apply(motion.offset_at(sample.time)))
  step_spans.any(span => often_rests(samples, path, span))
}

// Returns whether over a quarter of the input's steps go nowhere, and fewer go along the path. With
// any amount of noise, about a tenth of a follower's go nowhere at most.
fn often_rests(samples: [Sample], path: [Point], span: Duration) -> Bool {
  require path.size == samples.size

  var steps = 0, resting = 0, gliding = 0
  for end, sample in samples {
    start = samples.partition_point(earlier => earlier.time <= sample.time - span) - 1
    if start < 0 { continue }
    step = sample.position.minus(samples[start].position)
    dot_step = path[end].minus(path[start])
    tolerance = dot_step.length() / 2.0
    steps += 1
    if step.length() < tolerance { resting += 1 }
    if step.minus(dot_step).length() < tolerance { gliding += 1 }
  }

  resting >= min_resting_steps and resting > steps / 4 and resting > gliding
}
