// Chooses the control whose moving dot a person is following with eyes or hand, without
// calibration.
//
// Times are Durations since any moment that you like, such as the start of your program. The
// package never reads a clock.
//
// This file has the public types and calls. `stet doc pursuit.stet --code` prints it without the
// calls' claims.

pub module

must only panic explicitly

part selector/helpers, selector/proofs, selector/specs

import ./core/evidence { Evidence }
import ./core/judging { Rules }
import ./core/motion
import ./core/options
import ./core/point
import ./core/room { Room }
import ./core/trace { Sample }

pub type Point = point.Point
pub type Options = options.Options
pub type Speed = options.Speed
pub type Lag = options.Lag
pub type Hold = options.Hold
pub type Score = options.Score
pub type Motion = motion.Motion
pub type Direction = motion.Direction

// A control, whose dot orbits `center`. The center and radius are in the display's units, and only
// say where to draw. A disabled choice keeps its dot, but is never selected. If a choice asks for a
// `direction`, its dot goes that way.
pub data Choice {
  id: Text,
  center: Point,
  radius: F64,
  enabled: Bool = true,
  direction: Direction? = none,
}

// What to draw for a choice. The confidence grows from 0 while the dot is followed, and the choice
// is selected when it reaches 1.
pub data Dot { id: Text, position: Point, confidence: F64, enabled: Bool = true }

// Each case holds the choice's id.
pub type BadChoice = repeated_id(Text) | bad_orbit(Text) | no_motion(Text)

BadChoice is Shown {
  fn text(self) -> Text {
    match self {
      :repeated_id(id) => "two choices have the id {id}"
      :bad_orbit(id) => "choice {id} needs a finite center and a finite radius above 0"
      :no_motion(id) => "choice {id} asks for a direction in which no motion is free"
    }
  }
}

// This isn't a case of BadChoice, since no one choice is at fault, and `Selector.new` never has it.
pub data TooManyChoices { count: Size, room: Size }

TooManyChoices is Shown {
  fn text(self) -> Text {
    "there's room for {@room.with_noun("choice", "choices")}, not {@count}"
  }
}

pub type BadSample = not_finite | out_of_order

BadSample is Shown {
  fn text(self) -> Text {
    match self {
      :not_finite => "the sample's position isn't finite"
      :out_of_order => "the sample's time is before the previous sample's"
    }
  }
}

pub type Selector {
  pub readonly choices: List<Choice>,
  rules: Rules,
  room: Room,

  // The motions that the room has given to the choices, as a list that `motions` can lend.
  own_motions: List<Motion>,
  latest_time: Duration? = none,

  // This is none until the first sample, and again after each selection.
  evidence: Evidence? = none,
} where room.taken.size == choices.size and own_motions.size == choices.size
  claim has_distinct_ids(@choices)
  claim @room.size() == @rules.motions.size
  claim motion.are_all_unlike(@rules.motions, @rules.window, @rules.options)
  claim every at, number in @room.taken { identical(@own_motions[at], @rules.motions[number]) }

  // A dot never goes against the direction that its choice asks for.
  claim every at, choice in @choices {
    if choice.direction is some(asked) { @own_motions[at].direction == asked }
  }

  claim if @evidence is some(gathered) { gathered.held.size == @rules.motions.size }
  claim if @evidence is some(gathered) { gathered.held.all(held => held < @rules.options.hold) }
  claim if @evidence is some(gathered) {
    @latest_time is some(latest) and gathered.samples.all(kept => kept.time <= latest)
  }
  claim if @evidence is some(gathered) {
    @latest_time is some(latest) and gathered.judged_to <= max(gathered.ready_at, latest)
  }

  // Only the motion of an enabled choice can gain.
  claim if @evidence is some(gathered) {
    every number, start in gathered.counts_from {
      start is none or any at, own in @room.taken { own == number and @choices[at].enabled }
    }
  }

// Makes a selector with room for just as many choices as it starts with. About half of its motions
// go each way, so use `with_room` if more choices than that ask for one direction.
pub fn Selector.new(choices: [Choice], settings: Options = Options {}) -> Selector fails BadChoice {
  claim if succeeds {
    identical(result.rules.options, settings) and result.evidence is none
  }

  claim if succeeds {
    identical(result.choices[..], choices) and result.motions().size == choices.size
  }

  claim if succeeds {
    motion.are_all_unlike(result.motions(), result.window(), settings)
  }

  claim succeeds
    == (are_valid(choices) and can_all_start(choices, motion.assign(choices.size, settings)))

  check_choices(choices)
  Selector.starting_with(choices, Rules.new(choices.size, settings))
}

// Makes a selector whose motions and window are those of a menu of `room` choices, however many it
// has. So a selection takes as long as it would if the room were full.
pub fn Selector.with_room(choices: [Choice], room: Size, settings: Options = Options {}) -> Selector
    fails BadChoice | TooManyChoices {
  claim if succeeds {
    identical(result.rules, Rules.new(room, settings)) and result.evidence is none
  }

  claim if succeeds { identical(result.choices[..], choices) }
  claim if succeeds and choices.all(choice => choice.direction is none) {
    identical(result.motions(), result.rules.motions[..choices.size])
  }

  claim succeeds
    == (are_valid(choices)
      and choices.size <= room
      and can_all_start(choices, motion.assign(room, settings)))

  check_choices(choices)
  if choices.size > room { fail TooManyChoices { count: choices.size, room } }
  Selector.starting_with(choices, Rules.new(room, settings))
}

// Replaces the menu, matching the choices by id. One that stays keeps its motion, and its
// confidence unless it's disabled. One that asks to turn around counts as new. One that's new or
// enabled again gains nothing until a window after the next sample. A call that fails changes
// nothing.
pub fn Selector.set_choices(edit self, choices: [Choice]) fails BadChoice | TooManyChoices {
  claim succeeds
    == (are_valid(choices)
      and choices.size <= @rules.motions.size
      and (old self).has_motions_for(choices))
  claim if succeeds { identical(@choices[..], choices) } else { identical(self, old self) }

  // A change leaves the input alone, and all that it's judged by.
  claim identical(@rules, old @rules) and @latest_time == old @latest_time
  claim identical(@samples(), (old self).samples()) and @ready_at() == (old self).ready_at()
  claim @judged_to() == (old self).judged_to()

  // A choice that stays keeps its motion, unless it asks to turn around. If it's enabled, it keeps
  // what it has gained, and any wait.
  claim every at, choice in @choices {
    every was, former in old @choices {
      if choice.id == former.id and not (old self).is_turned_by(was, choice) {
        @room.taken[at] == (old @room.taken)[was]
          and identical(@motions()[at], (old self).motions()[was])
          and if choice.enabled {
            @held(at) == (old self).held(was) and @counts_from(at) == (old self).counts_from(was)
          }
      }
    }
  }

  // Any other has nothing.
  claim every at, choice in @choices {
    if not (choice.enabled and (old self).offers(choice.id)) or (old self).turns(choice) {
      @held(at) == 0s and @counts_from(at) is none
    }
  }

  check_choices(choices)
  if choices.size > @rules.motions.size {
    fail TooManyChoices { count: choices.size, room: @rules.motions.size }
  }

  kept = @kept_motions(choices)
  asked = choices.map(choice => choice.direction)
  proof @demand_is_by_need(choices, kept, asked, :clockwise)
  proof @demand_is_by_need(choices, kept, asked, :counterclockwise)
  @room.reassign(kept, asked, @rules.motions) catch e { fail :no_motion(choices[e.at].id) }

  // This can't wait for the next sample, since a choice may be back by then.
  going_on = List.filled_by(kept.size, at => if choices[at].enabled { kept[at] } else { none })
  if edit @evidence is some(gathered) { gathered.withdraw_all_but(going_on) }

  @own_motions = @room.taken.map(number => @rules.motions[number])
  @choices = choices
}

// Returns each choice's dot at a time, in the order of the choices.
pub fn Selector.dots(self, time: Duration) -> List<Dot> {
  claim result.size == @choices.size
  claim every at, dot in result { dot.id == @choices[at].id and 0.0 <= dot.confidence <= 1.0 }
  claim every at, dot in result { dot.enabled == @choices[at].enabled }
  claim every dot in result { dot.enabled or dot.confidence == 0.0 }

  // Confidence is the share of the hold that a choice has gained.
  claim every at, dot in result {
    if @has_paused(time) {
      dot.confidence == 0.0
    } else {
      dot.confidence == @held(at).float_seconds() / @hold().float_seconds()
    }
  }

  List.filled_by(@choices.size, at => {
    choice = @choices[at]
    offset = @own_motions[at].offset_at(time).times(choice.radius)
    Dot {
      id: choice.id,
      position: choice.center.plus(offset),
      confidence: @confidence(at, time),
      enabled: choice.enabled,
    }
  })
}

// Takes one gaze or hand sample, and returns the id of the choice that it selects, if any.
//
// The time is on the same clock as for `dots`. The position can have any origin and any units, but
// its axes have to point the same ways as the display's. While the tracker has nothing, as in a
// blink, don't call this. A sample with the same time as the previous one is ignored, and one that
// fails changes nothing.
pub fn Selector.observe(edit self, time: Duration, position: Point) -> Text? fails BadSample {
  // A sample that's refused or ignored changes nothing, and no sample changes the menu.
  claim fails == (not position.is_finite() or (old @latest_time is some(before) and time < before))
  claim if fails { identical(self, old self) }
  claim if old @latest_time == time { identical(self, old self) }
  claim identical(@choices, old @choices) and identical(@rules, old @rules)
  claim identical(@room, old @room) and identical(@own_motions, old @own_motions)

  // A sample that's accepted goes into the evidence just as it was given.
  claim if succeeds { @latest_time == time }
  claim if succeeds and result is none and old @latest_time != time {
    any kept in @samples() { identical(kept, Sample { time, position }) }
  }

  // A long pause starts the evidence again, and nothing else does but a selection.
  claim if succeeds and (old self).has_paused(time) {
    result is none
      and @ready_at() == time + @rules.window
      and identical(@samples(), [Sample { time, position }])
      and every at in 0..@choices.size { @held(at) == 0s }
  }

  claim if succeeds and result is none and not (old self).has_paused(time) {
    if (old self).ready_at() is some(ready_at) { @ready_at() == ready_at }
  }

  // However long it has been since the last sample, as in a blink, no choice gains over 100 ms.
  claim every at in 0..@choices.size { @held(at) <= (old self).held(at) + 100ms }

  // A choice's wait ends a window after the first sample that's taken while it's enabled.
  claim if succeeds and result is none and old @latest_time != time {
    every at, choice in @choices {
      if (old self).counts_from(at) is some(start) and not (old self).has_paused(time) {
        @counts_from(at) == start
      } else if choice.enabled {
        @counts_from(at) == time + @rules.window
      } else {
        @counts_from(at) is none
      }
    }
  }

  // Input that keeps still leaves the evidence still. After 400 ms of that, every confidence fades,
  // whichever choice has the best score.
  claim if (old self).has_only_seen(position) { @has_only_seen(position) }
  claim every since: Duration {
    if (old self).is_still_since(since, position) { @is_still_since(since, position) }
  }

  claim if succeeds and result is none and (old self).judged_to() is some(before) {
    if @judged_to() == time and trace.stayed_at(@samples(), time - 400ms, position) {
      every at in 0..@choices.size {
        old @latest_time == time
          or @held(at) == max((old self).held(at) - min(time - before, 100ms) * 2, 0s)
      }
    }
  }

  // A selection is of the choice that the evidence picked. That choice is enabled, its wait ended
  // at least a hold ago, and it was within 100 ms of the whole hold.
  claim if succeeds and result is some(id) {
    any at, number in @room.taken {
      @choices[at].id == id
        and Evidence.add returned some(number)
        and @choices[at].enabled
        and time - ((old self).counts_from(at) else time + @rules.window) >= @hold()
        and (old self).held(at) + 100ms >= @hold()
    }
  }

  // It takes input that has just been moving, and it leaves no evidence behind.
  claim if succeeds and result is not none {
    trace.moved_from((old self).samples(), time - 400ms, position) and @evidence is none
  }

  if not position.is_finite() { fail :not_finite }
  if @latest_time is some(latest) {
    if time < latest { fail :out_of_order }
    if time == latest { return none }
  }

  if @is_stale(time) { @evidence = none }
  @latest_time = time

  var gathered = @evidence.take() else Evidence.new(time, @rules)
  @admit_enabled(edit gathered, time + @rules.window)
  if gathered.add(Sample { time, position }, @rules) is some(chosen) {
    // This rules out the panic below.
    prove @room.taken.has(chosen)
    at = @room.taken.find(chosen) else panic("only a choice's motion is admitted")
    return @choices[at].id
  }

  @evidence = gathered
  none
}

// Forgets all input, as for a new visitor or a clock that has been set back. The menu and its
// motions stay.
pub fn Selector.reset(edit self) {
  claim identical(self, Selector { ..old self, latest_time: none, evidence: none })

  @latest_time = none
  @evidence = none
}

// Returns the motion of each choice, in the order of the choices.
pub fn Selector.motions(self) -> [Motion] {
  claim result.size == @choices.size

  claim every at, choice in @choices {
    if choice.direction is some(asked) { result[at].direction == asked }
  }

  // No two are alike, however the menu has changed.
  claim @rules.motions.size > 1_000_000 or every b in 0..result.size {
    every a in 0..b {
      motion.are_unlike(result[a], result[b], @window(), @rules.options)
    }
  }

  @own_motions
}

// Returns how much recent input is compared with the dots' paths. The first selection, and each one
// after it, takes at least this long plus the options' `hold`.
pub fn Selector.window(self) -> Duration { @rules.window }
