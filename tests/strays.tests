// A tracker may give a stray reading at regular intervals, which can fall in step with the judging.

import ../pursuit { Point }
import ./visitor { Input, follow, menu, selected_ids }

fn with_strays(take inputs: List<Input>, first: Size, period: Size) -> List<Input> {
  for at in first..inputs.size {
    if (at - first) % period == 0 { inputs[at].position = Point { x: -40.0, y: 0.0 } }
  }

  inputs
}

test "regular strays don't keep a follower from their choice, whichever sample they start on" {
  selector = menu(8, spacing: 0.0)
  (rate, period) = each((100, 4), (120, 5), (1000, 40))
  inputs = with_strays(follow(selector, 5, 0s, 3.5s, rate: rate), each(0..period), period)
  expect selected_ids(selector, inputs) == ["5"]
}
