// Says when one choice is far enough ahead of the rest.

// Scores closer than this are a near tie.
const min_lead = 0.12

// The lead is written out here, so that a slip in min_lead can't change the rule too.
pub spec fn is_clear_leader(scores: [F64], at: Int, min_score: F64) -> Bool {
  0 <= at < scores.size
    and scores[at] >= min_score
    and every other in 0..scores.size { other == at or scores[at] - scores[other] >= 0.12 }
}

// Returns the position of the score that reaches `min_score` and leads every other by min_lead.
pub fn clear_leader(scores: [F64], min_score: F64) -> Size? {
  claim if result is some(at) { is_clear_leader(scores, at, min_score) }
  claim every at in 0..scores.size {
    if is_clear_leader(scores, at, min_score) { result == at }
  }

  best = try scores.find_max_by(score => score)
  if not (scores[best] >= min_score) { return none }
  for at, score in scores {
    if at != best and not (scores[best] - score >= min_lead) { return none }
  }

  best
}
