// The steps of the proof that a change neither loses a motion nor gives one out twice.

part of room

proof fn none_is_lost(kept: [Size?], taken: [Size]) {
  require are_some_of(kept, taken), taken.all_distinct(number => number)

  spec stay = kept.filter_map(number => number)
  claim every n: Size {
    stay.count_of(n) + taken.filter(number => not stay.has(number)).count_of(n) == taken.count_of(n)
  } by {
    is_kept_once(kept, taken, n)
  }
}

proof fn is_kept_once(kept: [Size?], taken: [Size], n: Size) {
  require are_some_of(kept, taken)

  claim kept.filter_map(number => number).count_of(n) == if kept.has(n) { 1 } else { 0 }

  if kept.size > 0 { is_kept_once(kept[..kept.size - 1], taken, n) }
}
