// Judges one window of input. `Rules.leader` has every reason why a motion doesn't lead, and
// `Rules.moves_with` has those why the input doesn't count as following the leader just now.
//
// The input comes in three forms. `samples` are as the tracker gave them, `shape` is those samples
// normalized and without their strays, and `points` are the shape once it's smoothed.

import ./decision
import ./matching
import ./misleading/halfway { is_more_like_blend }
import ./misleading/lagging { may_trail_another }
import ./misleading/leaving { follows_another }
import ./misleading/reading { rests_and_jumps }
import ./misleading/switching { is_more_like_switch }
import ./motion { Motion }
import ./options { Options }
import ./pace
import ./trace { Sample }

// However slow the dots are, this much of the newest input has to be moving.
const stopping_span = 400ms

// Stray readings that go on for longer than this are a look elsewhere, and not a glitch.
const max_glitch = 100ms

// Fewer smoothed points than this can lie on an orbit by chance.
const min_points = 12

// A choice doesn't lead while this much of the newest input plainly follows another dot.
const leaving_span = 1s

// What input is judged by.
pub data Rules { motions: List<Motion>, window: Duration, recent_span: Duration, options: Options }
  where window > 0s

pub fn Rules.new(count: Size, options: Options) -> Rules {
  claim result.motions.size == count
  claim result.recent_span == motion.recent_span(options)
  claim motion.are_all_unlike(result.motions, result.window, options) by {
    motion.all_are_unlike(count, options, result.window)
  }

  Rules {
    motions: motion.assign(count, options),
    window: motion.window(count, options),
    recent_span: motion.recent_span(options),
    options,
  }
}

// Returns the motion that leads. All of the others lose confidence.
pub fn Rules.leader(self, samples: [Sample], shape: [Sample], now: Duration) -> Size? {
  // A rest hardly lowers the scores of a long window. It's still a rest if strays break it up.
  if trace.is_still_from_before(samples, now - stopping_span) { return none }
  if trace.is_still_from_before(shape, now - stopping_span) { return none }

  // Strays are left out of the scores, so a look elsewhere doesn't lower them either.
  if trace.time_since_last(shape, now) > max_glitch { return none }

  points = trace.smooth(shape)
  at = try decision.clear_leader(@scores(points), @options.min_score)

  // Each of these can give the best score to a dot that isn't being followed.
  own = @motions[at]
  if rests_and_jumps(shape, own) { return none }
  if is_more_like_blend(points, own, @motions) { return none }
  if may_trail_another(points, own, @motions, @options) { return none }
  recent = trace.points_since(samples, shape, now - leaving_span)
  if follows_another(recent, points, own, @motions, @options.max_lag) { return none }
  if is_more_like_switch(points, own, @motions, @options.max_lag) { return none }
  at
}

// Returns how well the smoothed points match each motion, or no scores if they're too few.
fn Rules.scores(self, points: [Sample]) -> List<F64> {
  claim result.size == if points.size < 12 { 0 } else { @motions.size }
  claim every at, score in result {
    identical(score, matching.score(points, @motions[at], @options.max_lag))
  }

  if points.size < min_points { return [] }
  @motions.map(each_motion => matching.score(points, each_motion, @options.max_lag))
}

// Returns whether the newest input moves with a dot as the whole window does. A good score alone
// can come from a few glances that happen to lie on a circle, or from following that has since
// stopped.
pub fn Rules.moves_with(
  self,
  samples: [Sample],
  shape: [Sample],
  now: Duration,
  own: Motion,
) -> Bool {
  trace.has_several_positions(samples, now - stopping_span)
    and matching.fit(shape, own) is some(whole)
    and pace.fits_near_whole(whole, trace.from_time(shape, now - @recent_span), own)
    and not pace.differs_beyond_noise(whole, trace.from_time(shape, now - stopping_span), own)
}

// The rest of this file is what `Evidence.add` claims of a judgment. The limits are written out, so
// that a slip in a constant can't change the rule too.

pub spec fn Rules.is_leading(self, samples: [Sample], newest: Sample, at: Int) -> Bool {
  shape = trace.normalize(samples)
  points = trace.smooth(shape)
  last_second = trace.points_since(samples, shape, newest.time - 1s)
  not keeps_still(samples, newest)
    and time_astray(samples, newest.time) <= 100ms
    and decision.is_clear_leader(@scores(points), at, @options.min_score)
    and @motions.get(at) is some(own)
    and not rests_and_jumps(shape, own)
    and not is_more_like_blend(points, own, @motions)
    and not may_trail_another(points, own, @motions, @options)
    and not follows_another(last_second, points, own, @motions, @options.max_lag)
    and not is_more_like_switch(points, own, @motions, @options.max_lag)
}

spec fn keeps_still(samples: [Sample], newest: Sample) -> Bool {
  trace.stayed_at(samples, newest.time - 400ms, newest.position)
    or trace.is_still_from_before(trace.normalize(samples), newest.time - 400ms)
}

// How long it has been since the newest sample that isn't a stray.
pub spec fn time_astray(samples: [Sample], now: Duration) -> Duration {
  if trace.normalize(samples).last() is some(kept) { now - kept.time } else { 0s }
}

pub spec fn Rules.is_moving_with(self, samples: [Sample], at: Int) -> Bool {
  shape = trace.normalize(samples)
  samples.last() is some(newest)
    and @motions.get(at) is some(own)
    and trace.moved_from(samples, newest.time - 400ms, newest.position)
    and matching.fit(shape, own) is some(whole)
    and pace.fits_near_whole(whole, trace.from_time(shape, newest.time - @recent_span), own)
    and not pace.differs_beyond_noise(whole, trace.from_time(shape, newest.time - 400ms), own)
}
