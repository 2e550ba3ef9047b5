// Gathers input until it's enough to select a choice.

import ./decision
import ./matching
import ./misleading/halfway { is_more_like_blend }
import ./misleading/lagging { may_trail_another }
import ./misleading/leaving { follows_another }
import ./misleading/reading { rests_and_jumps }
import ./misleading/switching { is_more_like_switch }
import ./motion { Motion }
import ./options { Options }
import ./pace
import ./trace { Sample }

// Judging at every sample would cost a fast tracker a lot, and tell it no more.
const judging_period = 40ms

// The most that one judgment counts for, so that the time in a blink isn't taken as following.
const max_credit = 100ms

// Stray readings that go on for longer than this are a look elsewhere, and not a glitch.
const max_glitch = 100ms

// However slow the dots are, this much of the newest input has to be moving.
const stopping_span = 400ms

// A choice doesn't lead while this much of the newest input plainly follows another dot.
const leaving_span = 1s

// Fewer smoothed points than this can lie on an orbit by chance.
const min_points = 12

// What input is judged by.
pub data Rules { motions: List<Motion>, window: Duration, recent_span: Duration, options: Options }
  where window > 0s

pub fn Rules.new(count: Size, options: Options) -> Rules {
  claim result.motions.size == count
  claim result.recent_span == motion.recent_span(options)
  claim motion.are_all_unlike(result.motions, result.window, options) by {
    motion.all_are_unlike(count, options, result.window)
  }

  Rules {
    motions: motion.assign(count, options),
    window: motion.window(count, options),
    recent_span: motion.recent_span(options),
    options,
  }
}

// Returns how well the smoothed points match each motion, or no scores if they're too few.
fn Rules.scores(self, points: [Sample]) -> List<F64> {
  claim result.size == if points.size < 12 { 0 } else { @motions.size }
  claim every at, score in result {
    identical(score, matching.score(points, @motions[at], @options.max_lag))
  }

  if points.size < min_points { return [] }
  @motions.map(each_motion => matching.score(points, each_motion, @options.max_lag))
}

fn Rules.leader(self, samples: [Sample], shape: [Sample], now: Duration) -> Size? {
  points = trace.smooth(shape)
  at = try decision.clear_leader(@scores(points), @options.min_score)
  own = @motions[at]
  if rests_and_jumps(shape, own) { return none }
  if is_more_like_blend(points, own, @motions) { return none }
  if may_trail_another(points, own, @motions, @options) { return none }

  recent = trace.points_since(samples, shape, now - leaving_span)
  if follows_another(recent, points, own, @motions, @options.max_lag) { return none }
  if is_more_like_switch(points, own, @motions, @options.max_lag) { return none }
  at
}

spec fn Rules.is_leading(self, samples: [Sample], now: Duration, at: Int) -> Bool {
  shape = trace.normalize(samples)
  points = trace.smooth(shape)
  last_second = trace.points_since(samples, shape, now - 1s)
  decision.is_clear_leader(@scores(points), at, @options.min_score)
    and @motions.get(at) is some(own)
    and not rests_and_jumps(shape, own)
    and not is_more_like_blend(points, own, @motions)
    and not may_trail_another(points, own, @motions, @options)
    and not follows_another(last_second, points, own, @motions, @options.max_lag)
    and not is_more_like_switch(points, own, @motions, @options.max_lag)
}

// How long it has been since the newest sample that isn't a stray.
spec fn time_astray(samples: [Sample], now: Duration) -> Duration {
  if trace.normalize(samples).last() is some(kept) { now - kept.time } else { 0s }
}

spec fn keeps_still(samples: [Sample], newest: Sample) -> Bool {
  trace.stayed_at(samples, newest.time - 400ms, newest.position)
    or trace.is_still_from_before(trace.normalize(samples), newest.time - 400ms)
}

spec fn Rules.keeps_following(self, samples: [Sample], at: Int) -> Bool {
  shape = trace.normalize(samples)
  samples.last() is some(newest)
    and @motions.get(at) is some(followed)
    and trace.moved_from(samples, newest.time - 400ms, newest.position)
    and matching.fit(shape, followed) is some(whole)
    and pace.fits_near_whole(whole, trace.from_time(shape, newest.time - @recent_span), followed)
    and not pace.differs_beyond_noise(whole, trace.from_time(shape, newest.time - 400ms), followed)
}

// What one unbroken run of input has shown.
pub type Evidence {
  pub readonly samples: List<Sample>,

  // The end of the first full window.
  pub readonly ready_at: Duration,

  // Judging has accounted for the time from ready_at up to here.
  pub readonly judged_to: Duration,

  // How long each motion has been the clear leader.
  pub readonly held: List<Duration>,

  // When leading starts to count for each motion. One with no such time is only a rival.
  pub readonly counts_from: List<Duration?>,
} where counts_from.size == held.size
  claim @ready_at <= @judged_to
  claim every held in @held { 0s <= held <= @judged_to - @ready_at }
  claim every at, held in @held {
    held == 0s or (@counts_from[at] is some(start) and held <= @judged_to - start)
  }

pub fn Evidence.new(start: Duration, rules: Rules) -> Evidence {
  ready_at = start + rules.window
  Evidence {
    samples: [],
    ready_at,
    judged_to: ready_at,
    held: List.filled(rules.motions.size, 0s),
    counts_from: List.filled(rules.motions.size, none),
  }
}

// Lets a motion gain from a time on, unless it has been admitted already.
pub fn Evidence.admit(edit self, at: Size, start: Duration) {
  require at < @held.size

  if @counts_from[at] is none { @counts_from[at] = start }
}

// Makes every motion that isn't listed just a rival again, with nothing gained.
pub fn Evidence.withdraw_all_but(edit self, listed: [Size?]) {
  claim identical(self, Evidence { ..old self, held: @held, counts_from: @counts_from })
  claim @held.size == old @held.size
  claim every at in 0..@held.size {
    if listed.has(at) {
      @held[at] == (old @held)[at] and @counts_from[at] == (old @counts_from)[at]
    } else {
      @held[at] == 0s and @counts_from[at] is none
    }
  }

  staying = Set.of(listed)
  for at in 0..@held.size {
    if not staying.has(at) {
      @held[at] = 0s
      @counts_from[at] = none
    }
  }
}

// Adds a sample that's later than the others, and returns the motion that it selects.
pub fn Evidence.add(edit self, sample: Sample, rules: Rules) -> Size? {
  require @held.size == rules.motions.size
  proved require every kept in @samples { kept.time <= sample.time }

  claim @ready_at == old @ready_at and @held.size == old @held.size
  claim @counts_from == old @counts_from
  claim every kept in @samples {
    identical(kept, sample) or any before in old @samples { identical(kept, before) }
  }

  claim if result is some(chosen) { rules.is_leading(@samples, sample.time, chosen) }

  // No rival's evidence is hidden. Only age takes a sample out of the window, and a selection rests
  // on at least two thirds of what's there.
  claim every before in old @samples {
    sample.time - before.time > rules.window or any kept in @samples { identical(kept, before) }
  }

  claim if result is not none { trace.normalize(@samples).size * 3 >= @samples.size * 2 }

  // Only the clear leader gains. It gains the time since the last judgment, up to 100 ms, and the
  // others lose twice that. So does the leader, once the person is looking elsewhere or keeping
  // still. No time counts for a motion until it has been admitted, and its wait is over. Nor does
  // the time since the newest sample that isn't a stray.
  spec is_judged = sample.time - old @judged_to >= 40ms
  spec counted = min(sample.time - old @judged_to, 100ms)

  claim if not is_judged { @held == old @held and result is none }
  claim @judged_to == if is_judged { sample.time } else { old @judged_to }
  claim every at, held in old @held {
    if is_judged
        and rules.is_leading(@samples, sample.time, at)
        and time_astray(@samples, sample.time) <= 100ms
        and not keeps_still(@samples, sample) {
      if rules.keeps_following(@samples, at) and @counts_from[at] is some(start) {
        @held[at]
          == held + max(min(counted, sample.time - start) - time_astray(@samples, sample.time), 0s)
      } else {
        @held[at] == held
      }
    } else if is_judged {
      @held[at] == max(held - counted * 2, 0s)
    }
  }

  // What's judged has the new sample, and nothing from before the window.
  claim any kept in @samples { identical(kept, sample) }
  claim if is_judged {
    every kept in @samples { sample.time - kept.time <= rules.window }
  }

  // A choice is selected as soon as it has gained the whole hold, and no sooner.
  claim if result is some(chosen) { @held[chosen] >= rules.options.hold }
  claim if result is none and (old @held).all(held => held < rules.options.hold) {
    @held.all(held => held < rules.options.hold)
  }

  claim if result is not none { sample.time - @ready_at >= rules.options.hold }
  claim if result is some(chosen) {
    @counts_from[chosen] is some(start) and sample.time - start >= rules.options.hold
  }

  claim if result is not none {
    trace.moved_from(@samples, sample.time - 400ms, sample.position)
  }

  @samples.push(sample)
  elapsed = sample.time - @judged_to
  if elapsed < judging_period { return none }
  @judged_to = sample.time
  @samples.retain(kept => sample.time - kept.time <= rules.window)

  shape = trace.normalize(@samples)

  // A rest hardly lowers the scores of a long window. It's still a rest if strays break it up.
  rest_start = sample.time - stopping_span
  is_still = trace.is_still_from_before(@samples, rest_start)
    or trace.is_still_from_before(shape, rest_start)
  leader = if is_still { none } else { rules.leader(@samples, shape, sample.time) }
  credit = min(elapsed, max_credit)

  // Strays are left out of the match, so a choice can go on leading after the person has left it.
  straying = if shape.last() is some(kept) { sample.time - kept.time } else { 0s }
  has_left = straying > max_glitch

  // Confidence fades and isn't dropped, so that a moment of noise only delays a selection.
  for at, edit held in @held {
    if at != leader or has_left { held = max(held - credit * 2, 0s) }
  }

  chosen = try leader
  counts_from = try @counts_from[chosen]

  // If the newest samples were dropped as strays, the person may have looked away. The time before
  // them still counts, or strays that came in step with the judging would block every gain.
  gain = min(credit, sample.time - counts_from) - straying
  if gain <= 0s { return none }

  // The leader only gains while the input is moving with its dot.
  followed = rules.motions[chosen]
  if not trace.has_several_positions(@samples, sample.time - stopping_span) { return none }
  whole = try matching.fit(shape, followed)
  recent = trace.from_time(shape, sample.time - rules.recent_span)
  if not pace.fits_near_whole(whole, recent, followed) { return none }
  newest = trace.from_time(shape, sample.time - stopping_span)
  if pace.differs_beyond_noise(whole, newest, followed) { return none }

  @held[chosen] += gain
  if @held[chosen] >= rules.options.hold { chosen } else { none }
}
