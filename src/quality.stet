// Decides which of a sensor's samples are good, by looking at the samples around each one.
import ./station_time { sample_interval }
import ./windows { Flaw, Sample, push_to_window }

// What a sensor gave at one sampling, before any check. A silent sensor gives no reading. There's
// none before the station starts either, but that's no silence, and can't hide a stuck run.
pub data Raw<T> { reading: T?, is_in_maintenance: Bool = false, is_before_start: Bool = false }

// A kind of reading, and what a working sensor of that kind can do.
pub trait Reading {
  // Whether a working sensor would never give this reading several times running.
  should_flicker(self) -> Bool

  // Whether a working sensor wouldn't give this reading, as the judged one of its context.
  is_spike(self, context: [Raw<Self>]) -> Bool
    require context.size == context_size
}

// A sample is judged between this many samples on each side. Waiting for the later ones means that
// even the first sample of a stuck run is rejected, and that a real step isn't taken for a spike.
pub const neighbors = 3
pub const verdict_delay = neighbors * sample_interval
const stuck_run = neighbors + 1

// Where the judged sample is in its context, which reaches back to its neighbors' neighbors.
const judged = 2 * neighbors
const context_size = judged + 1 + neighbors

// Whether the sample at `at` is part of a run of samples that all pass `test`.
fn is_in_run<T>(context: [Raw<T>], at: Int, test: fn(Raw<T>) -> Bool) -> Bool {
  require context.size == context_size, neighbors <= at <= judged

  for start in at - neighbors..=at {
    if context[start..start + stuck_run].all(test) { return true }
  }

  false
}

// Whether the reading at `at` is stuck, or would be if a silence hid the rest of its run.
fn may_be_stuck<T: Equal + Copy>(context: [Raw<T>], at: Int) -> Bool {
  require context.size == context_size, neighbors <= at <= judged

  claim result == not has_moved(context, at)

  is_in_run(
    context,
    at,
    raw => not raw.is_before_start and (raw.reading is none or raw.reading == context[at].reading),
  )
}

// Whether the sample at `at` isn't one of four running that are alike or silent.
spec fn has_moved<T: Equal + Copy>(ten: [Raw<T>], at: Int) -> Bool {
  ten.size == 10 and 3 <= at <= 6 and every start in at - 3..=at {
    any other in start..start + 4 {
      ten[other].is_before_start
        or (ten[other].reading is not none and ten[other].reading != ten[at].reading)
    }
  }
}

// Whether the sample at `at` comes before the seventh, and repeats the one before it in such a run.
pub spec fn is_stale<T: Equal + Copy>(ten: [Raw<T>], at: Int) -> Bool {
  ten.size == 10
    and 3 <= at < 6
    and ten[at - 1].reading == ten[at].reading
    and not has_moved(ten, at)
}

// The rule in README.md for a good sample, of the seventh of ten. It wasn't taken in maintenance,
// it has moved, and it isn't a spike. Each kind of reading has its own claim about what a spike is.
pub spec fn is_sound<T: Reading + Equal + Copy>(ten: [Raw<T>]) -> Bool {
  if ten.size != 10 or ten[6].is_in_maintenance { return false }
  reading = ten[6].reading else return false
  (has_moved(ten, 6) or not reading.should_flicker()) and not reading.is_spike(ten)
}

// Whether `sample` is the right verdict on the seventh of ten.
pub spec fn is_verdict<T: Reading + Equal + Copy>(sample: Sample<T>, ten: [Raw<T>]) -> Bool {
  if sample is :good(reading) {
    is_sound(ten) and ten[6].reading == reading
  } else {
    not is_sound(ten)
  }
}

fn judge<T: Reading + Equal + Copy>(context: [Raw<T>]) -> Sample<T> {
  require context.size == context_size

  claim is_verdict(result, context)

  sample = context[judged]
  if sample.is_in_maintenance { return :rejected(:maintenance) }
  reading = sample.reading
    else return :rejected(if sample.is_before_start { :before_start } else { :silent })
  if reading.should_flicker() and may_be_stuck(context, judged) {
    is_stuck = is_in_run(context, judged, raw => raw.reading == reading)
    return :rejected(if is_stuck { :stuck } else { :silent })
  }

  if reading.is_spike(context) { :rejected(:spike) } else { :good(reading) }
}

// Whether at least half of the judged sample's neighbors gave a reading that `backs` it. That test
// is also told if the neighbor is stale, which is to say a repeat in a stuck run. Only an earlier
// one can be, since a sensor that sticks later does so at a fresh reading.
pub fn is_backed<T: Equal + Copy>(context: [Raw<T>], backs: fn(T, Bool) -> Bool) -> Bool {
  require context.size == context_size

  var backers = 0
  for at in judged - neighbors..context_size {
    if at == judged { continue }
    other = context[at].reading else continue
    is_repeat = at < judged and context[at - 1].reading == other
    if backs(other, is_repeat and may_be_stuck(context, at)) { backers += 1 }
  }

  backers >= neighbors
}

// One sensor's latest samples, oldest first. `taken` is all that it has given, after ten blanks
// for the time before the start.
pub type Channel<T: Reading + Equal + Copy> {
  context: List<Raw<T>>,
  pub readonly samples: List<Sample<T>> = [],
  pub readonly taken: ProofOnly<List<Raw<T>>>,
} where context.size == context_size
  claim @taken.size >= 10 and @context == @taken[@taken.size - 10..]

  // The samples are the verdicts on the latest ten minutes, up to the third from last.
  claim @samples.size == min(@taken.size - 10, 120)
  claim every at, sample in @samples {
    start = @taken.size - @samples.size + at - 9
    is_verdict(sample, @taken[start..start + 10])
  }

pub fn new_channel<T: Reading + Equal + Copy>() -> Channel<T> {
  claim every raw in result.taken { raw.is_before_start and raw.reading is none }

  blanks = List.filled(context_size, Raw<T> { reading: none, is_before_start: true })
  Channel { context: blanks, taken: proof_only(blanks) }
}

// Adds a sample, and judges the earlier one that now has all of its neighbors.
pub fn Channel.add<T: Reading + Equal + Copy + Owned>(edit self, take raw: Raw<T>) {
  claim @taken == old @taken + [raw]

  @taken = proof_only(@taken + [raw])
  for at in 1..context_size { @context[at - 1] = @context[at] }
  @context[context_size - 1] = raw
  push_to_window(edit @samples, judge(@context))
}

// What the latest samples show to be wrong with their sensor. A sound one gives a short run of
// identical readings by chance about once a day, so it takes a longer run to call it stuck.
pub fn finding<T>(samples: [Sample<T>]) -> Flaw? {
  :rejected(flaw) = try samples.last() else return none
  stuck_count = samples.last_items(2 * stuck_run).count(sample => sample is :rejected(:stuck))
  if flaw is :stuck and stuck_count < 2 * stuck_run { none } else { flaw }
}
