// The terms that a selector's claims are written in. Those marked `internal` let proved.stet speak
// of its private state.

part of pursuit

// Lists of choices.

// An id names just one choice.
spec fn has_distinct_ids(choices: [Choice]) -> Bool {
  every b in 0..choices.size {
    every a in 0..b { choices[a].id != choices[b].id }
  }
}

spec fn are_valid(choices: [Choice]) -> Bool {
  has_distinct_ids(choices) and every choice in choices { has_drawable_orbit(choice) }
}

spec fn can_all_start(choices: [Choice], motions: [Motion]) -> Bool {
  every way: Direction {
    choices.count(choice => choice.direction == way) <= room.supply(motions, way)
  }
}

spec fn Selector.has_motions_for(self, choices: [Choice]) -> Bool {
  every way: Direction {
    choices.count(choice => @has_to_go(choice, way)) <= room.supply(@rules.motions, way)
  }
}

// Says that a choice has to go one way, because it asks to, or stays and doesn't ask.
spec fn Selector.has_to_go(self, choice: Choice, way: Direction) -> Bool {
  if choice.direction is some(asked) {
    asked == way
  } else {
    any at, former in @choices { former.id == choice.id and @own_motions[at].direction == way }
  }
}

// Says that a choice asks for the other way than the dot at this place is going.
spec fn Selector.is_turned_by(self, at: Int, choice: Choice) -> Bool {
  choice.direction is some(asked) and @own_motions.get(at)?.direction != asked
}

internal spec fn Selector.turns(self, choice: Choice) -> Bool {
  any at, former in @choices { former.id == choice.id and @is_turned_by(at, choice) }
}

internal spec fn Selector.offers(self, id: Str) -> Bool {
  any choice in @choices { choice.id == id and choice.enabled }
}

// What the evidence holds. `at` is a choice's place in the menu.

internal spec fn Selector.hold(self) -> Duration { @rules.options.hold }

spec fn Selector.ready_at(self) -> Duration? {
  if @evidence is some(gathered) { gathered.ready_at } else { none }
}

spec fn Selector.judged_to(self) -> Duration? {
  if @evidence is some(gathered) { gathered.judged_to } else { none }
}

spec fn Selector.samples(self) -> [Sample] {
  if @evidence is some(gathered) { gathered.samples } else { [] }
}

spec fn Selector.held(self, at: Int) -> Duration {
  if @evidence is some(gathered) and @room.taken.get(at) is some(number) {
    gathered.held.get(number) else 0s
  } else {
    0s
  }
}

spec fn Selector.counts_from(self, at: Int) -> Duration? {
  if @evidence is some(gathered) and @room.taken.get(at) is some(number) {
    gathered.counts_from.get(number) else none
  } else {
    none
  }
}

// The input so far.

// The limit is written out here, so that a slip in max_gap can't change the rule too.
spec fn Selector.has_paused(self, time: Duration) -> Bool {
  @latest_time is some(latest) and time - latest > 500ms
}

// Says that nothing before a time counts toward a choice.
internal spec fn Selector.waits_until(self, id: Str, time: Duration) -> Bool {
  every at, choice in @choices {
    if choice.id == id and @counts_from(at) is some(start) { start >= time }
  }
}

internal spec fn Selector.has_only_seen(self, position: Point) -> Bool {
  every kept in @samples() { identical(kept.position, position) }
}

// Says that every sample after a time was at one position.
internal spec fn Selector.is_still_since(self, time: Duration, position: Point) -> Bool {
  every kept in @samples() { kept.time <= time or identical(kept.position, position) }
}

// Says that all of the selector's evidence is from after a time.
internal spec fn Selector.is_fresh_since(self, time: Duration) -> Bool {
  @latest_time is some(latest)
    and latest >= time
    and if @evidence is some(gathered) { gathered.ready_at >= time + @rules.window }
}
