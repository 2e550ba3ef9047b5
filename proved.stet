// Laws about a series of calls. This file is only here for its proofs, and users can't import it.

import ./core/trace { Sample }
import ./pursuit { Choice, Options, Point, Selector }

// Input that stays at one position never selects anything.
pub fn selects_while_still(
  choices: [Choice],
  options: Options,
  position: Point,
  times: [Duration],
) -> Bool {
  claim not result

  var selector = Selector.new(choices, options) catch _ { return false }
  for time in times {
    invariant selector.has_only_seen(position)

    selected = selector.observe(time, position) catch _ { continue }
    if selected is not none { return true }
  }

  false
}

// Whatever came before, and however slow the dots are, input that has been still for over 400 ms
// selects nothing. This keeps to the position of `stop`, and returns the time of the last selection
// after it.
pub fn last_selection_after_stopping(
  edit selector: Selector,
  stop: Sample,
  times: [Duration],
) -> Duration? {
  claim if result is some(time) { time - 400ms <= stop.time }

  _ = selector.observe(stop.time, stop.position) catch _ { return none }
  var last: Duration? = none
  for time in times {
    invariant selector.is_still_since(stop.time, stop.position)

    selected = selector.observe(time, stop.position) catch _ { continue }
    if selected is not none { last = time }
  }

  last
}

// Whatever follows a selection, the next one takes a whole new window and hold. If `first` selects
// something, this returns the time of the next selection.
pub fn next_selection(edit selector: Selector, first: Sample, rest: [Sample]) -> Duration? {
  claim if result is some(time) { time - (first.time + selector.window()) >= selector.hold() }

  _ = try (selector.observe(first.time, first.position) catch _ { return none })
  for sample in rest {
    invariant selector.is_fresh_since(first.time)

    selected = selector.observe(sample.time, sample.position) catch _ { continue }
    if selected is not none { return sample.time }
  }

  none
}

pub type Step = observe(Sample) | set_choices(List<Choice>) | reset

// When a choice last showed some confidence, and when it was selected.
pub data Progress { confident: Duration? = none, selected: Duration? = none }

// A choice that's missing, disabled or yet to start its wait inherits nothing, whatever came
// before, and however the menu changes afterward. This takes the steps, with no sample from before
// `since`, until the choice is selected.
pub fn progress_once_offered(
  edit selector: Selector,
  id: Str,
  since: Duration,
  steps: [Step],
) -> Progress {
  proved require not selector.offers(id) or selector.waits_until(id, since + selector.window())

  spec wait_end = since + (old selector).window()
  claim if result.confident is some(time) { time > wait_end }
  claim if result.selected is some(time) {
    time - wait_end >= selector.hold() and selector.offers(id)
  }

  var confident: Duration? = none
  for step in steps {
    invariant selector.waits_until(id, wait_end) and wait_end == since + selector.window()
    invariant if confident is some(time) { time > wait_end }

    match step {
      :observe(sample) => {
        if sample.time < since { continue }
        selected = selector.observe(sample.time, sample.position) catch _ { continue }
        if selected is some(chosen) and chosen == id {
          return Progress { confident, selected: sample.time }
        }

        dots = selector.dots(sample.time)
        if dots.any(dot => dot.id == id and dot.confidence != 0.0) { confident = sample.time }
      }
      :set_choices(choices) => selector.set_choices(choices) catch _ { continue }
      :reset => selector.reset()
    }
  }

  Progress { confident }
}

// Nor does one that asks to turn around. This makes that change, and then takes the steps.
pub fn progress_once_turned(
  edit selector: Selector,
  choices: [Choice],
  at: Size,
  since: Duration,
  steps: [Step],
) -> Progress {
  proved require at < choices.size and selector.turns(choices[at])

  spec wait_end = since + (old selector).window()
  claim if result.confident is some(time) { time > wait_end }
  claim if result.selected is some(time) { time - wait_end >= selector.hold() }

  selector.set_choices(choices) catch _ { return Progress {} }
  progress_once_offered(edit selector, choices[at].id, since, steps)
}
