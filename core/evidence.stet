// Gathers input until it's enough to select a choice. This keeps the accounts, and judging.stet
// says which motion leads and whether the input moves with it.

import ./judging { Rules, time_astray }
import ./trace { Sample }

// Judging at every sample would cost a fast tracker a lot, and tell it no more.
const judging_period = 40ms

// The most that one judgment counts for, so that the time in a blink isn't taken as following.
const max_credit = 100ms

// What one unbroken run of input has shown.
pub type Evidence {
  pub readonly samples: List<Sample>,

  // The end of the first full window.
  pub readonly ready_at: Duration,

  // Judging has accounted for the time from ready_at up to here.
  pub readonly judged_to: Duration,

  // How long each motion has been the clear leader.
  pub readonly held: List<Duration>,

  // When leading starts to count for each motion. One with no such time is only a rival.
  pub readonly counts_from: List<Duration?>,
} where counts_from.size == held.size
  claim @ready_at <= @judged_to
  claim every held in @held { 0s <= held <= @judged_to - @ready_at }
  claim every at, held in @held {
    held == 0s or (@counts_from[at] is some(start) and held <= @judged_to - start)
  }

pub fn Evidence.new(start: Duration, rules: Rules) -> Evidence {
  ready_at = start + rules.window
  Evidence {
    samples: [],
    ready_at,
    judged_to: ready_at,
    held: List.filled(rules.motions.size, 0s),
    counts_from: List.filled(rules.motions.size, none),
  }
}

// Lets a motion gain from a time on, unless it has been admitted already.
pub fn Evidence.admit(edit self, at: Size, start: Duration) {
  require at < @held.size

  if @counts_from[at] is none { @counts_from[at] = start }
}

// Makes every motion that isn't listed just a rival again, with nothing gained.
pub fn Evidence.withdraw_all_but(edit self, listed: [Size?]) {
  claim identical(self, Evidence { ..old self, held: @held, counts_from: @counts_from })
  claim @held.size == old @held.size
  claim every at in 0..@held.size {
    if listed.has(at) {
      @held[at] == (old @held)[at] and @counts_from[at] == (old @counts_from)[at]
    } else {
      @held[at] == 0s and @counts_from[at] is none
    }
  }

  staying = Set.of(listed)
  for at in 0..@held.size {
    if not staying.has(at) {
      @held[at] = 0s
      @counts_from[at] = none
    }
  }
}

// Adds a sample that's later than the others, and returns the motion that it selects.
pub fn Evidence.add(edit self, sample: Sample, rules: Rules) -> Size? {
  require @held.size == rules.motions.size
  proved require every kept in @samples { kept.time <= sample.time }

  claim @ready_at == old @ready_at and @held.size == old @held.size
  claim @counts_from == old @counts_from

  // The input is judged every 40 ms.
  spec is_judged = sample.time - old @judged_to >= 40ms
  claim if not is_judged { @held == old @held and result is none }
  claim @judged_to == if is_judged { sample.time } else { old @judged_to }

  // What's judged has the new sample, and nothing from before the window. Only age takes a sample
  // out, so no rival's evidence is hidden.
  claim any kept in @samples { identical(kept, sample) }
  claim every kept in @samples {
    identical(kept, sample) or any before in old @samples { identical(kept, before) }
  }

  claim if is_judged {
    every kept in @samples { sample.time - kept.time <= rules.window }
  }

  claim every before in old @samples {
    sample.time - before.time > rules.window or any kept in @samples { identical(kept, before) }
  }

  // Only the leader gains. It gains the time since the last judgment, up to 100 ms, and the others
  // lose twice that. No time counts for a motion until it has been admitted, and its wait is over.
  // Nor does the time since the newest sample that isn't a stray.
  spec counted = min(sample.time - old @judged_to, 100ms)
  claim every at, held in old @held {
    if is_judged and rules.is_leading(@samples, sample, at) {
      if rules.is_moving_with(@samples, at) and @counts_from[at] is some(start) {
        @held[at]
          == held + max(min(counted, sample.time - start) - time_astray(@samples, sample.time), 0s)
      } else {
        @held[at] == held
      }
    } else if is_judged {
      @held[at] == max(held - counted * 2, 0s)
    }
  }

  // A selection is of the leader. It rests on at least two thirds of the window, and on input that
  // has just been moving.
  claim if result is some(chosen) { rules.is_leading(@samples, sample, chosen) }
  claim if result is not none { trace.normalize(@samples).size * 3 >= @samples.size * 2 }
  claim if result is not none {
    trace.moved_from(@samples, sample.time - 400ms, sample.position)
  }

  // It comes as soon as the leader has gained the whole hold, and no sooner.
  claim if result is some(chosen) { @held[chosen] >= rules.options.hold }
  claim if result is none and (old @held).all(held => held < rules.options.hold) {
    @held.all(held => held < rules.options.hold)
  }

  claim if result is not none { sample.time - @ready_at >= rules.options.hold }
  claim if result is some(chosen) {
    @counts_from[chosen] is some(start) and sample.time - start >= rules.options.hold
  }

  @samples.push(sample)
  elapsed = sample.time - @judged_to
  if elapsed < judging_period { return none }
  @move_window(sample.time, rules.window)

  credit = min(elapsed, max_credit)
  shape = trace.normalize(@samples)
  leader = rules.leader(@samples, shape, sample.time)
  @fade_all_but(leader, credit)

  at = try leader
  gained = try @gain(at, credit, shape, rules)
  @held[at] += gained
  if @held[at] >= rules.options.hold { at } else { none }
}

// Makes the window end at `now`, and drops the samples from before it.
fn Evidence.move_window(edit self, now: Duration, window: Duration) {
  proved require @judged_to <= now

  @judged_to = now
  @samples.retain(kept => now - kept.time <= window)
}

// Confidence fades and isn't dropped, so that a moment of noise only delays a selection.
fn Evidence.fade_all_but(edit self, leader: Size?, credit: Duration) {
  proved require credit >= 0s

  for at, edit held in @held {
    if at != leader { held = max(held - credit * 2, 0s) }
  }
}

// Returns how much of a judgment's credit the leader gains, or none if it only keeps what it has.
fn Evidence.gain(self, leader: Size, credit: Duration, shape: [Sample], rules: Rules) -> Duration? {
  require leader < @held.size, @held.size == rules.motions.size

  // A motion that's free or disabled hasn't been admitted, and a new one may still be waiting.
  start = try @counts_from[leader]
  after_wait = min(credit, @judged_to - start)

  // If the newest samples were dropped as strays, the person may have looked away. The time before
  // them still counts, or strays that came in step with the judging would block every gain.
  followed = after_wait - trace.time_since_last(shape, @judged_to)
  if followed <= 0s { return none }

  if not rules.moves_with(@samples, shape, @judged_to, rules.motions[leader]) { return none }
  followed
}
