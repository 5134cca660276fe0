// The windows of judged samples that values are made from, and whether enough of a window is good.
import ./station_time { samples_per_minute }

// Why a sample was rejected.
pub type Flaw =
  | before_start  // It's a blank for a time before the station started.
  | silent        // There was no reading, or a silence may hide the rest of its stuck run.
  | held_over     // It has rain tips that piled up in a silence, so their time isn't known.
  | stuck
  | spike
  | maintenance

pub type Sample<T> = good(T) | rejected(Flaw)

pub fn Sample.reading<T: Copy>(self) -> T? {
  if self is :good(reading) { reading } else { none }
}

// No value looks further back than this many samples.
pub const long_window = 10 * samples_per_minute
pub const short_window = 2 * samples_per_minute

pub fn push_to_window<T>(edit samples: List<Sample<T>>, take sample: Sample<T>) {
  if samples.size == long_window { _ = samples.remove(0) }
  samples.push(sample)
}

// How many of the latest `window` samples are good.
pub spec fn good_count<T>(samples: [Sample<T>], window: Int) -> Int {
  samples[max(samples.size - max(window, 0), 0)..].count(sample => sample is :good(_))
}

// The readings of those good samples, in order.
pub spec fn good_ones<T: Copy>(samples: [Sample<T>], window: Int) -> [T] {
  samples[max(samples.size - max(window, 0), 0)..].filter_map(sample => match sample {
    :good(reading) => some(reading)
    :rejected(_) => none
  })
}

// Whether `rounded` is a nearest whole number to `total / count`.
pub spec fn is_nearest(rounded: Int, total: Int, count: Int) -> Bool {
  -count <= 2 * (rounded * count - total) <= count
}

const usual_good_percent: u8 = 75

// Whether `count` good samples out of `window` are enough to give a value.
pub fn is_enough(count: Size, window: Size, percent: u8 = usual_good_percent) -> Bool {
  count * 100 >= window * percent
}

// The good readings among the latest `window` samples, or none if they're under `percent` of it.
// Samples that haven't been taken yet count as bad.
pub fn good_readings<T: Equal + Copy>(
  samples: [Sample<T>],
  window: Size,
  percent: u8 = usual_good_percent,
) -> List<T>? {
  claim (result is none) == (good_count(samples, window) * 100 < window * percent)
  claim if result is some(readings) { readings.size == good_count(samples, window) }
  claim if result is some(readings) { readings == good_ones(samples, window) }

  readings = samples.last_items(window).filter_map(sample => sample.reading())
  if is_enough(readings.size, window, percent) { readings } else { none }
}
