// Chooses the control whose moving dot a person is following with eyes or hand, without
// calibration.
//
// Times are Durations since any moment that you like, such as the start of your program. The
// package never reads a clock.

pub module

must only panic explicitly

import ./core/evidence { Evidence }
import ./core/judging { Rules }
import ./core/motion
import ./core/options
import ./core/point
import ./core/room { Room }
import ./core/trace { Sample }

// A pause in the input that's longer than a blink may mean that someone else is there now.
const max_gap = 500ms

pub type Point = point.Point
pub type Options = options.Options
pub type Speed = options.Speed
pub type Lag = options.Lag
pub type Hold = options.Hold
pub type Score = options.Score
pub type Motion = motion.Motion
pub type Direction = motion.Direction

// A control, whose dot orbits `center`. The center and radius are in the display's units, and only
// say where to draw. A disabled choice keeps its dot, but is never selected. If a choice asks for a
// `direction`, its dot goes that way.
pub data Choice {
  id: Text,
  center: Point,
  radius: F64,
  enabled: Bool = true,
  direction: Direction? = none,
}

// What to draw for a choice. The confidence grows from 0 while the dot is followed, and the choice
// is selected when it reaches 1.
pub data Dot { id: Text, position: Point, confidence: F64, enabled: Bool = true }

// Each case holds the choice's id.
pub type BadChoice = repeated_id(Text) | bad_orbit(Text) | no_motion(Text)

BadChoice is Shown {
  fn text(self) -> Text {
    match self {
      :repeated_id(id) => "two choices have the id {id}"
      :bad_orbit(id) => "choice {id} needs a finite center and a finite radius above 0"
      :no_motion(id) => "choice {id} asks for a direction in which no motion is free"
    }
  }
}

// This isn't a case of BadChoice, since no one choice is at fault, and `Selector.new` never has it.
pub data TooManyChoices { count: Size, room: Size }

TooManyChoices is Shown {
  fn text(self) -> Text {
    "there's room for {@room.with_noun("choice", "choices")}, not {@count}"
  }
}

pub type BadSample = not_finite | out_of_order

BadSample is Shown {
  fn text(self) -> Text {
    match self {
      :not_finite => "the sample's position isn't finite"
      :out_of_order => "the sample's time is before the previous sample's"
    }
  }
}

pub type Selector {
  pub readonly choices: List<Choice>,
  rules: Rules,
  room: Room,

  // The motions that the room has given to the choices, as a list that `motions` can lend.
  own_motions: List<Motion>,
  latest_time: Duration? = none,

  // This is none until the first sample, and again after each selection.
  evidence: Evidence? = none,
} where room.taken.size == choices.size and own_motions.size == choices.size
  claim has_distinct_ids(@choices)
  claim @room.size() == @rules.motions.size
  claim motion.are_all_unlike(@rules.motions, @rules.window, @rules.options)
  claim every at, number in @room.taken { identical(@own_motions[at], @rules.motions[number]) }

  // A dot never goes against the direction that its choice asks for.
  claim every at, choice in @choices {
    if choice.direction is some(asked) { @own_motions[at].direction == asked }
  }

  claim if @evidence is some(gathered) { gathered.held.size == @rules.motions.size }
  claim if @evidence is some(gathered) { gathered.held.all(held => held < @rules.options.hold) }
  claim if @evidence is some(gathered) {
    @latest_time is some(latest) and gathered.samples.all(kept => kept.time <= latest)
  }
  claim if @evidence is some(gathered) {
    @latest_time is some(latest) and gathered.judged_to <= max(gathered.ready_at, latest)
  }

  // Only the motion of an enabled choice can gain.
  claim if @evidence is some(gathered) {
    every number, start in gathered.counts_from {
      start is none or any at, own in @room.taken { own == number and @choices[at].enabled }
    }
  }

// Makes a selector with room for just as many choices as it starts with. About half of its motions
// go each way, so use `with_room` if more choices than that ask for one direction.
pub fn Selector.new(choices: [Choice], settings: Options = Options {}) -> Selector fails BadChoice {
  claim if succeeds {
    identical(result.rules.options, settings) and result.evidence is none
  }

  claim if succeeds {
    identical(result.choices[..], choices) and result.motions().size == choices.size
  }

  claim if succeeds {
    motion.are_all_unlike(result.motions(), result.window(), settings)
  }

  claim succeeds
    == (are_valid(choices) and can_all_start(choices, motion.assign(choices.size, settings)))

  check_choices(choices)
  Selector.starting_with(choices, Rules.new(choices.size, settings))
}

// Makes a selector whose motions and window are those of a menu of `room` choices, however many it
// has. So a selection takes as long as it would if the room were full.
pub fn Selector.with_room(choices: [Choice], room: Size, settings: Options = Options {}) -> Selector
    fails BadChoice | TooManyChoices {
  claim if succeeds {
    identical(result.rules, Rules.new(room, settings)) and result.evidence is none
  }

  claim if succeeds { identical(result.choices[..], choices) }
  claim if succeeds and choices.all(choice => choice.direction is none) {
    identical(result.motions(), result.rules.motions[..choices.size])
  }

  claim succeeds
    == (are_valid(choices)
      and choices.size <= room
      and can_all_start(choices, motion.assign(room, settings)))

  check_choices(choices)
  if choices.size > room { fail TooManyChoices { count: choices.size, room } }
  Selector.starting_with(choices, Rules.new(room, settings))
}

fn Selector.starting_with(choices: [Choice], take rules: Rules) -> Selector fails BadChoice {
  require choices.size <= rules.motions.size
  proved require has_distinct_ids(choices)
  proved require motion.are_all_unlike(rules.motions, rules.window, rules.options)

  claim succeeds == can_all_start(choices, rules.motions)

  shared_out = Room.new(choices.map(choice => choice.direction), rules.motions) catch e {
    fail :no_motion(choices[e.at].id)
  }

  own_motions = shared_out.taken.map(number => rules.motions[number])
  Selector { choices, rules, room: shared_out, own_motions }
}

// Replaces the menu, matching the choices by id. One that stays keeps its motion, and its
// confidence unless it's disabled. One that asks to turn around counts as new. One that's new or
// enabled again gains nothing until a window after the next sample. A call that fails changes
// nothing.
pub fn Selector.set_choices(edit self, choices: [Choice]) fails BadChoice | TooManyChoices {
  claim succeeds
    == (are_valid(choices)
      and choices.size <= @rules.motions.size
      and (old self).has_motions_for(choices))
  claim if succeeds { identical(@choices[..], choices) } else { identical(self, old self) }

  // A change leaves the input alone, and all that it's judged by.
  claim identical(@rules, old @rules) and @latest_time == old @latest_time
  claim identical(@samples(), (old self).samples()) and @ready_at() == (old self).ready_at()
  claim @judged_to() == (old self).judged_to()

  // A choice that stays keeps its motion, unless it asks to turn around. If it's enabled, it keeps
  // what it has gained, and any wait.
  claim every at, choice in @choices {
    every was, former in old @choices {
      if choice.id == former.id and not (old self).is_turned_by(was, choice) {
        @room.taken[at] == (old @room.taken)[was]
          and identical(@motions()[at], (old self).motions()[was])
          and if choice.enabled {
            @held(at) == (old self).held(was) and @counts_from(at) == (old self).counts_from(was)
          }
      }
    }
  }

  // Any other has nothing.
  claim every at, choice in @choices {
    if not (choice.enabled and (old self).offers(choice.id)) or (old self).turns(choice) {
      @held(at) == 0s and @counts_from(at) is none
    }
  }

  check_choices(choices)
  if choices.size > @rules.motions.size {
    fail TooManyChoices { count: choices.size, room: @rules.motions.size }
  }

  kept = @kept_motions(choices)
  asked = choices.map(choice => choice.direction)
  proof @demand_is_by_need(choices, kept, asked, :clockwise)
  proof @demand_is_by_need(choices, kept, asked, :counterclockwise)
  @room.reassign(kept, asked, @rules.motions) catch e { fail :no_motion(choices[e.at].id) }

  // This can't wait for the next sample, since a choice may be back by then.
  going_on = List.filled_by(kept.size, at => if choices[at].enabled { kept[at] } else { none })
  if edit @evidence is some(gathered) { gathered.withdraw_all_but(going_on) }

  @own_motions = @room.taken.map(number => @rules.motions[number])
  @choices = choices
}

// Returns the number of the motion that each of these keeps, which is none for a choice that's new
// or asks to turn around.
fn Selector.kept_motions(self, choices: [Choice]) -> List<Size?> {
  claim result.size == choices.size
  claim every at, choice in choices {
    every was, former in @choices {
      if choice.id == former.id {
        result[at] == if @is_turned_by(was, choice) { none } else { @room.taken[was] }
      }
    }
  }

  claim every at, own in result {
    if own is some(number) {
      any was, former in @choices { former.id == choices[at].id and @room.taken[was] == number }
    }
  }

  var numbers = Map<Text, Size>()
  for at, choice in @choices {
    invariant every was in 0..at { numbers.get(@choices[was].id) == @room.taken[was] }
    invariant every id, _ in numbers {
      any was in 0..at { @choices[was].id == id }
    }

    numbers[choice.id] = @room.taken[at]
  }

  choices.map(choice => {
    number = try numbers.get(choice.id)
    if choice.direction is some(asked) and asked != @rules.motions[number].direction { return none }
    number
  })
}

// Says that a choice asks for the other way than the dot at this place is going.
spec fn Selector.is_turned_by(self, at: Int, choice: Choice) -> Bool {
  choice.direction is some(asked) and @own_motions.get(at)?.direction != asked
}

internal spec fn Selector.turns(self, choice: Choice) -> Bool {
  any at, former in @choices { former.id == choice.id and @is_turned_by(at, choice) }
}

// Says that a choice has to go one way, because it asks to, or stays and doesn't ask.
spec fn Selector.has_to_go(self, choice: Choice, way: Direction) -> Bool {
  if choice.direction is some(asked) {
    asked == way
  } else {
    any at, former in @choices { former.id == choice.id and @own_motions[at].direction == way }
  }
}

spec fn Selector.has_motions_for(self, choices: [Choice]) -> Bool {
  every way: Direction {
    choices.count(choice => @has_to_go(choice, way)) <= room.supply(@rules.motions, way)
  }
}

spec fn can_all_start(choices: [Choice], motions: [Motion]) -> Bool {
  every way: Direction {
    choices.count(choice => choice.direction == way) <= room.supply(motions, way)
  }
}

// The room counts by motions and gaps what `has_motions_for` counts by choices.
proof fn Selector.demand_is_by_need(
  self,
  choices: [Choice],
  kept: [Size?],
  asked: [Direction?],
  way: Direction,
) {
  require kept.size == choices.size <= asked.size
  require every at, choice in choices {
    @has_to_go(choice, way)
      == if kept[at] is some(number) {
        @rules.motions.get(number)?.direction == way
      } else {
        asked[at] == way
      }
  }

  claim room.demand(kept, asked, @rules.motions, way)
    == choices.count(choice => @has_to_go(choice, way))

  if kept.size > 0 {
    @demand_is_by_need(choices[..kept.size - 1], kept[..kept.size - 1], asked, way)
  }
}

// An id names just one choice.
spec fn has_distinct_ids(choices: [Choice]) -> Bool {
  every b in 0..choices.size {
    every a in 0..b { choices[a].id != choices[b].id }
  }
}

spec fn are_valid(choices: [Choice]) -> Bool {
  has_distinct_ids(choices) and every choice in choices { has_drawable_orbit(choice) }
}

fn check_choices(choices: [Choice]) fails BadChoice {
  claim succeeds == are_valid(choices)

  var ids = Set<Text>()
  for at, choice in choices {
    invariant every id in ids {
      any before in 0..at { choices[before].id == id }
    }

    if ids.has(choice.id) { fail :repeated_id(choice.id) }
    if not has_drawable_orbit(choice) { fail :bad_orbit(choice.id) }
    ids.add(choice.id)
  }
}

fn has_drawable_orbit(choice: Choice) -> Bool {
  reach = Point {
    x: choice.center.x.abs() + choice.radius,
    y: choice.center.y.abs() + choice.radius,
  }

  choice.radius > 0.0 and reach.is_finite()
}

// Returns the motion of each choice, in the order of the choices.
pub fn Selector.motions(self) -> [Motion] {
  claim result.size == @choices.size

  claim every at, choice in @choices {
    if choice.direction is some(asked) { result[at].direction == asked }
  }

  // No two are alike, however the menu has changed.
  claim @rules.motions.size > 1_000_000 or every b in 0..result.size {
    every a in 0..b {
      motion.are_unlike(result[a], result[b], @window(), @rules.options)
    }
  }

  @own_motions
}

// Returns how much recent input is compared with the dots' paths. The first selection, and each one
// after it, takes at least this long plus the options' `hold`.
pub fn Selector.window(self) -> Duration { @rules.window }

// Returns each choice's dot at a time, in the order of the choices.
pub fn Selector.dots(self, time: Duration) -> List<Dot> {
  claim result.size == @choices.size
  claim every at, dot in result { dot.id == @choices[at].id and 0.0 <= dot.confidence <= 1.0 }
  claim every at, dot in result { dot.enabled == @choices[at].enabled }
  claim every dot in result { dot.enabled or dot.confidence == 0.0 }

  // Confidence is the share of the hold that a choice has gained.
  claim every at, dot in result {
    if @has_paused(time) {
      dot.confidence == 0.0
    } else {
      dot.confidence == @held(at).float_seconds() / @hold().float_seconds()
    }
  }

  List.filled_by(@choices.size, at => {
    choice = @choices[at]
    offset = @own_motions[at].offset_at(time).times(choice.radius)
    Dot {
      id: choice.id,
      position: choice.center.plus(offset),
      confidence: @confidence(at, time),
      enabled: choice.enabled,
    }
  })
}

fn Selector.confidence(self, at: Size, time: Duration) -> F64 {
  require at < @choices.size

  if @evidence is some(gathered) and not @is_stale(time) {
    gathered.held[@room.taken[at]].float_seconds() / @rules.options.hold.float_seconds()
  } else {
    0.0
  }
}

fn Selector.is_stale(self, time: Duration) -> Bool {
  @latest_time is some(latest) and time - latest > max_gap
}

// The limit is written out here, so that a slip in max_gap can't change the rule too.
spec fn Selector.has_paused(self, time: Duration) -> Bool {
  @latest_time is some(latest) and time - latest > 500ms
}

spec fn Selector.ready_at(self) -> Duration? {
  if @evidence is some(gathered) { gathered.ready_at } else { none }
}

spec fn Selector.judged_to(self) -> Duration? {
  if @evidence is some(gathered) { gathered.judged_to } else { none }
}

spec fn Selector.samples(self) -> [Sample] {
  if @evidence is some(gathered) { gathered.samples } else { [] }
}

spec fn Selector.held(self, at: Int) -> Duration {
  if @evidence is some(gathered) and @room.taken.get(at) is some(number) {
    gathered.held.get(number) else 0s
  } else {
    0s
  }
}

spec fn Selector.counts_from(self, at: Int) -> Duration? {
  if @evidence is some(gathered) and @room.taken.get(at) is some(number) {
    gathered.counts_from.get(number) else none
  } else {
    none
  }
}

// These let proved.stet speak of a selector's private state.
internal spec fn Selector.offers(self, id: Str) -> Bool {
  any choice in @choices { choice.id == id and choice.enabled }
}

// Says that nothing before a time counts toward a choice.
internal spec fn Selector.waits_until(self, id: Str, time: Duration) -> Bool {
  every at, choice in @choices {
    if choice.id == id and @counts_from(at) is some(start) { start >= time }
  }
}

internal spec fn Selector.has_only_seen(self, position: Point) -> Bool {
  every kept in @samples() { identical(kept.position, position) }
}

// Says that every sample after a time was at one position.
internal spec fn Selector.is_still_since(self, time: Duration, position: Point) -> Bool {
  every kept in @samples() { kept.time <= time or identical(kept.position, position) }
}

// Says that all of the selector's evidence is from after a time.
internal spec fn Selector.is_fresh_since(self, time: Duration) -> Bool {
  @latest_time is some(latest)
    and latest >= time
    and if @evidence is some(gathered) { gathered.ready_at >= time + @rules.window }
}

internal spec fn Selector.hold(self) -> Duration { @rules.options.hold }

// Takes one gaze or hand sample, and returns the id of the choice that it selects, if any.
//
// The time is on the same clock as for `dots`. The position can have any origin and any units, but
// its axes have to point the same ways as the display's. While the tracker has nothing, as in a
// blink, don't call this. A sample with the same time as the previous one is ignored, and one that
// fails changes nothing.
pub fn Selector.observe(edit self, time: Duration, position: Point) -> Text? fails BadSample {
  claim fails == (not position.is_finite() or (old @latest_time is some(before) and time < before))
  claim if fails { identical(self, old self) }
  claim if old @latest_time == time { identical(self, old self) }
  claim if succeeds { @latest_time == time }
  claim identical(@choices, old @choices) and identical(@rules, old @rules)
  claim identical(@room, old @room) and identical(@own_motions, old @own_motions)

  // A choice's wait ends a window after the first sample that's taken while it's enabled.
  claim if succeeds and result is none and old @latest_time != time {
    every at, choice in @choices {
      if (old self).counts_from(at) is some(start) and not (old self).has_paused(time) {
        @counts_from(at) == start
      } else if choice.enabled {
        @counts_from(at) == time + @rules.window
      } else {
        @counts_from(at) is none
      }
    }
  }

  // Only an enabled choice is selected, and no sooner than a hold after its wait.
  claim if succeeds and result is some(id) {
    any at, choice in @choices {
      choice.id == id
        and choice.enabled
        and time - ((old self).counts_from(at) else time + @rules.window) >= @hold()
    }
  }

  // A sample that's accepted goes into the evidence just as it was given.
  claim if succeeds and result is none and old @latest_time != time {
    any kept in @samples() { identical(kept, Sample { time, position }) }
  }

  // A long pause starts the evidence again, and nothing else does but a selection.
  claim if succeeds and (old self).has_paused(time) {
    result is none
      and @ready_at() == time + @rules.window
      and identical(@samples(), [Sample { time, position }])
      and every at in 0..@choices.size { @held(at) == 0s }
  }

  claim if succeeds and result is none and not (old self).has_paused(time) {
    if (old self).ready_at() is some(ready_at) { @ready_at() == ready_at }
  }

  // However long it has been since the last sample, as in a blink, no choice gains over 100 ms.
  claim every at in 0..@choices.size { @held(at) <= (old self).held(at) + 100ms }
  claim if succeeds and result is some(id) {
    any at in 0..@choices.size {
      @choices[at].id == id and (old self).held(at) + 100ms >= @hold()
    }
  }

  // A selection is the choice that the evidence picked, and it leaves no evidence behind.
  claim if succeeds and result is some(id) {
    any at, number in @room.taken { @choices[at].id == id and Evidence.add returned some(number) }
  }

  claim if succeeds and result is not none { @evidence is none }

  // It takes input that has just been moving.
  claim if succeeds and result is not none {
    trace.moved_from((old self).samples(), time - 400ms, position)
  }

  // Once it has been exactly still for 400 ms, every confidence fades, whichever choice leads.
  claim if succeeds and result is none and (old self).judged_to() is some(before) {
    if @judged_to() == time and trace.stayed_at(@samples(), time - 400ms, position) {
      every at in 0..@choices.size {
        old @latest_time == time
          or @held(at) == max((old self).held(at) - min(time - before, 100ms) * 2, 0s)
      }
    }
  }

  claim if (old self).has_only_seen(position) { @has_only_seen(position) }
  claim every since: Duration {
    if (old self).is_still_since(since, position) { @is_still_since(since, position) }
  }

  if not position.is_finite() { fail :not_finite }
  if @latest_time is some(latest) {
    if time < latest { fail :out_of_order }
    if time == latest { return none }
  }

  if @is_stale(time) { @evidence = none }
  @latest_time = time

  var gathered = @evidence.take() else Evidence.new(time, @rules)
  @admit_enabled(edit gathered, time + @rules.window)
  if gathered.add(Sample { time, position }, @rules) is some(chosen) {
    // This rules out the panic below.
    prove @room.taken.has(chosen)
    at = @room.taken.find(chosen) else panic("only a choice's motion is admitted")
    return @choices[at].id
  }

  @evidence = gathered
  none
}

// Lets each enabled choice gain from a time on, unless it has been admitted already.
fn Selector.admit_enabled(self, edit gathered: Evidence, start: Duration) {
  require gathered.held.size == @rules.motions.size

  spec before = old gathered.counts_from
  claim every at, number in @room.taken {
    gathered.counts_from[number]
      == if @choices[at].enabled and before[number] is none { start } else { before[number] }
  }

  claim every number in 0..before.size {
    @room.taken.has(number) or gathered.counts_from[number] == before[number]
  }

  for at, choice in @choices {
    invariant every other, number in @room.taken {
      gathered.counts_from[number]
        == if other < at and @choices[other].enabled and before[number] is none {
          start
        } else {
          before[number]
        }
    }

    if choice.enabled { gathered.admit(@room.taken[at], start) }
  }
}

// Forgets all input, as for a new visitor or a clock that has been set back. The menu and its
// motions stay.
pub fn Selector.reset(edit self) {
  claim identical(self, Selector { ..old self, latest_time: none, evidence: none })

  @latest_time = none
  @evidence = none
}
