// Gathers input until it's enough to select a choice.

import ./decision
import ./matching
import ./motion { Motion }
import ./options { Options }
import ./trace { Sample }

// Judging at every sample would cost a fast tracker a lot, and tell it no more.
const judging_period = 40ms

// The most that one judgment counts for, so that the time in a blink isn't taken as following.
const max_credit = 100ms

// Fewer smoothed points than this can lie on an orbit by chance.
const min_points = 12

// What input is judged by.
pub data Rules { motions: List<Motion>, window: Duration, recent_span: Duration, options: Options }

pub fn Rules.new(count: Size, options: Options) -> Rules {
  Rules {
    motions: motion.assign(count, options),
    window: motion.window(count, options),
    recent_span: motion.recent_span(options),
    options,
  }
}

// Returns the choice whose path the normalized samples clearly match.
fn Rules.leader(self, shape: [Sample]) -> Size? {
  points = trace.smooth(shape)
  if points.size < min_points { return none }
  scores = @motions.map(each_motion => matching.score(points, each_motion, @options.max_lag))
  decision.clear_leader(scores, @options.min_score)
}

// What one unbroken run of input has shown.
pub type Evidence {
  samples: List<Sample>,

  // Judging has accounted for the time up to here. It starts at the end of the first full window.
  judged_to: Duration,

  // How long each choice has been the clear leader.
  pub readonly held: List<Duration>,
}

pub fn Evidence.new(start: Duration, rules: Rules) -> Evidence {
  held = List.filled(rules.motions.size, 0s)
  Evidence { samples: [], judged_to: start + rules.window, held }
}

// Adds a sample that's later than the others, and returns the choice that it selects.
pub fn Evidence.add(edit self, sample: Sample, rules: Rules) -> Size? {
  @samples.push(sample)
  elapsed = sample.time - @judged_to
  if elapsed < judging_period { return none }
  @judged_to = sample.time
  @samples.retain(kept => sample.time - kept.time <= rules.window)

  shape = trace.normalize(@samples)
  leader = rules.leader(shape)
  credit = min(elapsed, max_credit)

  // Confidence fades and isn't dropped, so that a moment of noise only delays a selection.
  for at, edit held in @held {
    if at != leader { held = max(held - credit * 2, 0s) }
  }

  // The leader only gains while the input is moving with its dot. If the newest sample was
  // dropped as a stray, the person may have looked away.
  chosen = try leader
  since = sample.time - rules.recent_span
  if not trace.has_moved(@samples, since) { return none }
  if shape.last()?.time != sample.time { return none }
  if not matching.keeps_pace(shape, since, rules.motions[chosen]) { return none }

  @held[chosen] += credit
  if @held[chosen] >= rules.options.hold { chosen } else { none }
}
