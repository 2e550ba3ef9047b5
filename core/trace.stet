// Prepares raw input for matching. Nothing here uses a distance in the input's own units, since
// those are unknown.

import ./point { Point }

const smoothing_period = 80ms

// In typical distances from the middle. A sample further out is a glitch or a glance elsewhere.
const max_distance = 3.0

pub data Sample { time: Duration, position: Point }

// Measures the positions from their middle, in units of their typical distance from it, which
// undoes any shift and uniform scaling, and drops the strays. Returns no samples if most are at a
// single position, or if over a third are strays.
pub fn normalize(samples: [Sample]) -> List<Sample> {
  claim result.is_empty() or result.size * 3 >= samples.size * 2
  claim every kept in result {
    any sample in samples { sample.time == kept.time }
  }

  if samples.is_empty() { return [] }

  // Taking a quarter first keeps the distances finite, however large the positions are.
  points = samples.map(sample => sample.position.times(0.25))
  middle = Point { x: median(points.map(p => p.x)), y: median(points.map(p => p.y)) }
  spread = median(points.map(p => p.minus(middle).length()))
  if spread == 0.0 { return [] }

  scaled = List.filled_by(samples.size, at => {
    Sample { time: samples[at].time, position: points[at].minus(middle).divided_by(spread) }
  })

  kept = scaled.filter(sample => sample.position.length() <= max_distance)

  // So many strays may be following a dot of their own, and dropping them would hide the tie.
  if (samples.size - kept.size) * 2 > kept.size { return [] }
  kept
}

fn median(take values: List<F64>) -> F64 {
  require not values.is_empty()

  values.sort()
  values[values.size / 2]
}

// Averages the samples in each short period. That lowers the noise, and keeps a burst of samples
// from outweighing the rest.
pub fn smooth(samples: [Sample]) -> List<Sample> {
  samples.chunks_by(sample => sample.time.round_down(smoothing_period)).map(run => mean(run))
}

pub fn mean(run: [Sample]) -> Sample {
  require not run.is_empty()

  start = run[0].time
  Sample {
    time: start + run.sum(sample => sample.time - start) / run.size,
    position: point.mean(run.map(sample => sample.position)),
  }
}

// Returns the smoothed points from a time on, given the samples and their normalized shape.
//
// Samples at a new dot can be strays within the window, and those before or after a blink can be
// strays within the span. So this takes whichever view keeps more of them.
pub fn points_since(samples: [Sample], shape: [Sample], time: Duration) -> List<Sample> {
  in_window = from_time(shape, time)
  alone = normalize(from_time(samples, time))
  smooth(if alone.size > in_window.size { alone } else { in_window })
}

pub fn from_time(samples: [Sample], time: Duration) -> List<Sample> {
  samples.filter(sample => sample.time >= time)
}

// Of a normalized shape, this is how long the input has been nothing but strays.
pub fn time_since_last(shape: [Sample], now: Duration) -> Duration {
  if shape.last() is some(kept) { now - kept.time } else { 0s }
}

// Cuts the samples into runs of nearly the same size, or into single samples if they're too few.
pub fn split(samples: [Sample], count: Int) -> List<[Sample]> {
  claim every run in result { not run.is_empty() }

  var runs = List<[Sample]>(), start = 0
  for left in reverse 1..=min(count, samples.size) {
    end = start + (samples.size - start) / left
    runs.push(samples[start..end])
    start = end
  }

  runs
}

pub spec fn moved_from(samples: [Sample], since: Duration, position: Point) -> Bool {
  any sample in samples { sample.time >= since and sample.position != position }
}

// Says that the input was at a position by some time, and has been at no other since.
pub spec fn stayed_at(samples: [Sample], since: Duration, position: Point) -> Bool {
  any rest in samples {
    rest.time <= since and not moved_from(samples, rest.time, position)
  }
}

// Returns whether the samples since a time are at more than one position. Earlier ones don't count.
pub fn has_several_positions(samples: [Sample], since: Duration) -> Bool {
  claim result == (samples.last() is some(newest) and moved_from(samples, since, newest.position))

  newest = samples.last() else return false
  samples.any(sample => sample.time >= since and sample.position != newest.position)
}

// Returns whether the samples were at their newest position by a time, and have stayed there. That
// takes a sample from then or before, so the first one after a blink isn't still, though it has
// just the one position.
pub fn is_still_from_before(samples: [Sample], since: Duration) -> Bool {
  claim result == (samples.last() is some(newest) and stayed_at(samples, since, newest.position))

  earlier = samples.filter(sample => sample.time <= since)
  rest = earlier.max_by(sample => sample.time) else return false
  not has_several_positions(samples, rest.time)
}
