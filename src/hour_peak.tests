import ./wind { blowing, rejected }
import ./windows { Flaw }

// The samples are five seconds apart, from time zero.
fn PeakFinder.peak_of(edit self, samples: [Sample<WindReading>]) -> HourPeak? {
  for at, sample in samples { @add(sample, 5 * at) }
  @close_hour()
}

fn peak_of(samples: [Sample<WindReading>]) -> HourPeak? {
  var finder = PeakFinder()
  finder.peak_of(samples)
}

test "a gust is found wherever it falls in the hour, and is gone in the next" {
  var finder = PeakFinder()
  for before in 0..720 {
    samples = blowing(90, 10, before) + blowing(123, 40) + blowing(90, 10, 719 - before)
    expect finder.peak_of(samples) == HourPeak { knots: 40, direction: :from(123), at: 5 * before }
    expect finder.peak_of(blowing(90, 10, 720))?.knots == 10
  }
}

test "speeds are compared before they're rounded, and a tie goes to the latest" {
  expect peak_of(blowing(10, 30.4) + blowing(20, 30.4) + blowing(30, 30.3, 718))
    == HourPeak { knots: 30, direction: :from(20), at: 5 }
}

test "a peak from the north is from 360, and one that rounds to 0 is calm" {
  expect peak_of(blowing(0, 0.5, 720)) == HourPeak { knots: 1, direction: :from(360), at: 3595 }
  expect peak_of(blowing(0, 0.4, 720)) == HourPeak { knots: 0, direction: :calm, at: 3595 }
}

test "a peak needs three quarters of its own hour's samples to be good" {
  flaw = each(Flaw.all)
  var finder = PeakFinder()
  expect finder.peak_of(blowing(90, 50, 539) + rejected(flaw, 181)) is none
  expect finder.peak_of(blowing(90, 20, 540) + rejected(flaw, 180))?.knots == 20
  expect finder.peak_of(rejected(flaw, 181) + blowing(90, 20, 539)) is none
  expect finder.peak_of(rejected(flaw, 720)) is none
}
