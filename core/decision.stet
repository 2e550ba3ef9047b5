// Says when one choice is far enough ahead of the rest.

// Scores closer than this are a near tie.
const min_lead = 0.12

// Returns the position of the score that reaches `min_score` and leads every other by min_lead.
pub fn clear_leader(scores: [F64], min_score: F64) -> Size? {
  best = try scores.find_max_by(score => score)
  if not (scores[best] >= min_score) { return none }
  for at, score in scores {
    if at != best and not (scores[best] - score >= min_lead) { return none }
  }

  best
}
