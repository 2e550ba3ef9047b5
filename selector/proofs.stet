// The step of the proof that a change is only refused when too few motions go one way.

part of pursuit

// The room counts by motions and gaps what `has_motions_for` counts by choices.
proof fn Selector.demand_is_by_need(
  self,
  choices: [Choice],
  kept: [Size?],
  asked: [Direction?],
  way: Direction,
) {
  require kept.size == choices.size <= asked.size
  require every at, choice in choices {
    @has_to_go(choice, way)
      == if kept[at] is some(number) {
        @rules.motions.get(number)?.direction == way
      } else {
        asked[at] == way
      }
  }

  claim room.demand(kept, asked, @rules.motions, way)
    == choices.count(choice => @has_to_go(choice, way))

  if kept.size > 0 {
    @demand_is_by_need(choices[..kept.size - 1], kept[..kept.size - 1], asked, way)
  }
}
