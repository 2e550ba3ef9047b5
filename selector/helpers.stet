// The private functions behind a selector's calls.

part of pursuit

fn check_choices(choices: [Choice]) fails BadChoice {
  claim succeeds == are_valid(choices)

  var ids = Set<Text>()
  for at, choice in choices {
    invariant every id in ids {
      any before in 0..at { choices[before].id == id }
    }

    if ids.has(choice.id) { fail :repeated_id(choice.id) }
    if not has_drawable_orbit(choice) { fail :bad_orbit(choice.id) }
    ids.add(choice.id)
  }
}

fn has_drawable_orbit(choice: Choice) -> Bool {
  reach = Point {
    x: choice.center.x.abs() + choice.radius,
    y: choice.center.y.abs() + choice.radius,
  }

  choice.radius > 0.0 and reach.is_finite()
}

fn Selector.starting_with(choices: [Choice], take rules: Rules) -> Selector fails BadChoice {
  require choices.size <= rules.motions.size
  proved require has_distinct_ids(choices)
  proved require motion.are_all_unlike(rules.motions, rules.window, rules.options)

  claim succeeds == can_all_start(choices, rules.motions)

  shared_out = Room.new(choices.map(choice => choice.direction), rules.motions) catch e {
    fail :no_motion(choices[e.at].id)
  }

  own_motions = shared_out.taken.map(number => rules.motions[number])
  Selector { choices, rules, room: shared_out, own_motions }
}

// Returns the number of the motion that each of these keeps, which is none for a choice that's new
// or asks to turn around.
fn Selector.kept_motions(self, choices: [Choice]) -> List<Size?> {
  claim result.size == choices.size
  claim every at, choice in choices {
    every was, former in @choices {
      if choice.id == former.id {
        result[at] == if @is_turned_by(was, choice) { none } else { @room.taken[was] }
      }
    }
  }

  claim every at, own in result {
    if own is some(number) {
      any was, former in @choices { former.id == choices[at].id and @room.taken[was] == number }
    }
  }

  var numbers = Map<Text, Size>()
  for at, choice in @choices {
    invariant every was in 0..at { numbers.get(@choices[was].id) == @room.taken[was] }
    invariant every id, _ in numbers {
      any was in 0..at { @choices[was].id == id }
    }

    numbers[choice.id] = @room.taken[at]
  }

  choices.map(choice => {
    number = try numbers.get(choice.id)
    if choice.direction is some(asked) and asked != @rules.motions[number].direction { return none }
    number
  })
}

fn Selector.confidence(self, at: Size, time: Duration) -> F64 {
  require at < @choices.size

  if @evidence is some(gathered) and not @is_stale(time) {
    gathered.held[@room.taken[at]].float_seconds() / @rules.options.hold.float_seconds()
  } else {
    0.0
  }
}

// A pause in the input that's longer than a blink may mean that someone else is there now.
const max_gap = 500ms

fn Selector.is_stale(self, time: Duration) -> Bool {
  @latest_time is some(latest) and time - latest > max_gap
}

// Lets each enabled choice gain from a time on, unless it has been admitted already.
fn Selector.admit_enabled(self, edit gathered: Evidence, start: Duration) {
  require gathered.held.size == @rules.motions.size

  spec before = old gathered.counts_from
  claim every at, number in @room.taken {
    gathered.counts_from[number]
      == if @choices[at].enabled and before[number] is none { start } else { before[number] }
  }

  claim every number in 0..before.size {
    @room.taken.has(number) or gathered.counts_from[number] == before[number]
  }

  for at, choice in @choices {
    invariant every other, number in @room.taken {
      gathered.counts_from[number]
        == if other < at and @choices[other].enabled and before[number] is none {
          start
        } else {
          before[number]
        }
    }

    if choice.enabled { gathered.admit(@room.taken[at], start) }
  }
}
