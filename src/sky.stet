// Clusters the ceilometer's hits into cloud layers.
import ./quality { Raw, Reading, is_backed }
import ./units { Feet, Oktas }
import ./windows { Sample, good_count, good_ones, good_readings, long_window }

// What came back from one pulse, straight up.
pub type Echo = nothing | hit(Feet)

const max_range: Feet = 30_000

fn Echo.height(self) -> Feet? {
  if self is :hit(height) { height } else { none }
}

fn Echo.is_in_range(self) -> Bool { self is not :hit(height) or height <= max_range }

spec fn is_possible(echo: Echo) -> Bool { echo is not :hit(height) or height <= 30_000 }

pub Echo is Reading {
  // A clear sky gives nothing for hours, but no cloud's base stays at the very same foot.
  fn should_flicker(self) -> Bool {
    claim result == (self != :nothing)

    self is :hit(_)
  }

  // Gaps let the beam jump between layers, so a neighbor at any possible height backs a reading.
  // A stale one does too, since no backing gets an impossible height through.
  fn is_spike(self, context: [Raw<Echo>]) -> Bool {
    spec backers =
      [3, 4, 5, 7, 8, 9].count(at => context[at].reading is some(other) and is_possible(other))
    claim result == (not is_possible(self) or backers < 3)

    not @is_in_range() or not is_backed(context, (other, _) => other.is_in_range())
  }
}

// `base` is to the nearest hundred feet. `cover` includes the layers below, which hide part of
// this one from the ground.
pub data Layer { base: Feet, cover: Oktas }

// Fewer hits than this may be birds, so they can't make a layer by themselves.
const min_hits = 5

// The layers of the last ten minutes, lowest first. A clear sky has an empty list.
pub fn layers(samples: [Sample<Echo>]) -> List<Layer>? {
  claim (result is none) == (good_count(samples, 120) < 90)

  // The sky is clear only if under five good samples are hits, and each layer is at a good hit.
  spec good = good_ones(samples, 120)
  claim if result is some(sky) { sky.is_empty() == (good.count(echo => echo is :hit(_)) < 5) }
  claim if result is some(sky) {
    every layer in sky {
      any echo in good {
        echo is :hit(height) and layer.base == (height + 50) / 100 * 100
      }
    }
  }

  echoes = try good_readings(samples, long_window)
  cluster(echoes.filter_map(echo => echo.height()).sorted(), echoes.size)
}

// Makes a layer of each group of heights. A few stray hits are counted with the group above them,
// and don't move its base unless it's too small to be a layer without them.
fn cluster(heights: [Feet], echo_count: Size) -> List<Layer> {
  require heights.size <= echo_count

  // However scattered the hits are, the sky is only clear if there are hardly any.
  claim result.is_empty() == (heights.size < 5)
  claim every layer in result {
    any height in heights { layer.base == (height + 50) / 100 * 100 }
  }

  var found = List<Layer>(), counted = 0, end = 0
  while end < heights.size {
    invariant found.is_empty() == (counted == 0)

    start = end
    end += lowest_group_size(heights[start..])
    if end - counted < min_hits { continue }
    first = if end - start >= min_hits { start } else { counted }
    base = (heights[(first + end) / 2] + 50) / 100 * 100

    // Two groups whose bases round alike are one layer.
    if found.last()?.base == base { _ = found.pop() }
    found.push(Layer { base, cover: cover(end, echo_count) })
    counted = end
  }

  found
}

// A group ends at the first wide gap. But a few hits can link decks that are far apart, and then no
// one base is true of them all. So a group that's too deep is cut back to its widest gap.
fn lowest_group_size(heights: [Feet]) -> Size {
  require not heights.is_empty()

  claim 1 <= result <= heights.size

  var size = 1
  while size < heights.size and not is_wide_gap(heights[size - 1], heights[size]) { size += 1 }
  while is_too_deep(heights[..size]) {
    gaps = List.filled_by(size - 1, at => heights[at + 1] - heights[at])
    size = 1 + (gaps.find_max_by(gap => gap) else panic("one hit is never too deep"))
  }

  size
}

fn is_too_deep(group: [Feet]) -> Bool {
  median = group[group.size / 2]
  is_wide_gap(group[0], median) or is_wide_gap(median, group[group.size - 1])
}

// Higher cloud has a more ragged base.
fn is_wide_gap(lower: Feet, upper: Feet) -> Bool { upper - lower > max(100, lower / 10) }

// The nearest number of eighths, but any layer has at least one.
fn cover(hits: Size, echo_count: Size) -> Oktas {
  require 0 < hits <= echo_count

  max((16 * hits + echo_count) / (2 * echo_count), 1)
}

// The base of the lowest layer that covers at least this much of the sky.
pub fn lowest_base(sky: [Layer], min_cover: Oktas) -> Feet? {
  sky.first_where(layer => layer.cover >= min_cover)?.base
}

// The ceiling is the lowest layer that covers more than half of the sky.
pub fn ceiling(sky: [Layer]) -> Feet? { lowest_base(sky, 5) }
