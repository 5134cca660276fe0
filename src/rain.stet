// Accounts for the rain bucket's tips. They're numbered from 1 as the station reads them, and each
// period owns a run of those numbers.
import ./quality { Raw }
import ./station_time { samples_per_hour }
import ./units { Millimeters }
import ./windows {
  Sample, good_count, good_ones, good_readings, is_nearest, long_window, push_to_window,
}

// How many times the bucket has tipped since the gauge last answered.
pub type Tips = Size

pub const tip_size: Millimeters = 0.2

// The bucket can't fill faster than this, so more tips in one sample are its switch chattering.
const max_tips_per_sample = 5

// A short gap can hide much of a shower, so the rate needs more of its samples than the other
// instruments' values do.
const min_good_percent = 95

// The tips after number `tips_before`, through number `last_tip`.
pub data TipRange { tips_before: Int, last_tip: Int }

pub spec fn TipRange.owns(self, tip: Int) -> Bool { @tips_before < tip <= @last_tip }

// `rejected_tips` are those of `tips` that came in a rejected sample.
pub data Period { tips: TipRange, rejected_tips: Int, total: Millimeters? }

pub type Gauge {
  pub readonly samples: List<Sample<Tips>> = [],
  pub readonly was_silent: Bool = false,

  // The open period.
  pub readonly tips: TipRange = TipRange { tips_before: 0, last_tip: 0 },
  pub readonly good_tips: Int = 0,
  pub readonly has_gap: Bool = false,  // whether any of its samples was rejected
  pub readonly closed: ProofOnly<List<TipRange>> = proof_only([]),
}
  claim @samples.size <= 120
  claim 0 <= @tips.tips_before and 0 <= @good_tips <= @tips.last_tip - @tips.tips_before
  claim @has_gap or @good_tips == @tips.last_tip - @tips.tips_before

  // Every tip so far belongs to exactly one period, and no period owns one that hasn't happened.
  claim every tip: Int {
    @closed.count(range => range.owns(tip)) + (if @tips.owns(tip) { 1 } else { 0 })
      == if 1 <= tip <= @tips.last_tip { 1 } else { 0 }
  }

pub fn Gauge.new() -> Gauge { Gauge {} }

fn judge(raw: Raw<Tips>, was_silent: Bool) -> Sample<Tips> {
  if raw.is_in_maintenance { return :rejected(:maintenance) }
  tips = raw.reading else return :rejected(:silent)

  // Tips that piled up in a silence could have fallen at any time in it.
  if was_silent and tips > 0 { return :rejected(:held_over) }
  if tips > max_tips_per_sample { :rejected(:spike) } else { :good(tips) }
}

pub fn Gauge.add(edit self, raw: Raw<Tips>) {
  // Whatever is wrong with a sample, its tips go into the open period.
  claim @tips.last_tip == old @tips.last_tip + (raw.reading else 0)
  claim @tips.tips_before == old @tips.tips_before and @closed == old @closed

  // The window moves on by one sample.
  claim @samples.size > 0 and @samples[..@samples.size - 1] == (old @samples).last_items(119)

  // Silence, the tips that it held up, chatter and maintenance add no rain, and leave a gap.
  claim @was_silent == (raw.reading is none)
  claim if not raw.is_in_maintenance
      and raw.reading is some(tips)
      and tips <= (if old @was_silent { 0 } else { 5 }) {
    @good_tips == old @good_tips + tips
      and @has_gap == old @has_gap
      and @samples.last() == :good(tips)
  } else {
    @good_tips == old @good_tips and @has_gap and @samples.last() is some(:rejected(_))
  }

  sample = judge(raw, @was_silent)
  @was_silent = raw.reading is none
  @tips.last_tip += raw.reading else 0
  if sample is :good(tips) { @good_tips += tips } else { @has_gap = true }
  push_to_window(edit @samples, sample)
}

// Ends the open period, and begins the next.
pub fn Gauge.close_period(edit self) -> Period {
  claim result.tips == old @tips and @closed == old @closed + [result.tips]
  claim @tips == TipRange { tips_before: result.tips.last_tip, last_tip: result.tips.last_tip }
  claim @good_tips == 0 and not @has_gap

  // There's a total exactly if none of the period's samples was rejected, and it has 0.2 mm for
  // every tip.
  claim (result.total is none) == old @has_gap
  claim if result.total is some(total) {
    total.units == 2 * (result.tips.last_tip - result.tips.tips_before)
  }

  claim result.rejected_tips == result.tips.last_tip - result.tips.tips_before - old @good_tips

  tips = @tips
  rejected_tips = tips.last_tip - tips.tips_before - @good_tips

  // Any amount of rain may have fallen in a gap.
  total = if @has_gap { none } else { tip_size * @good_tips }

  @closed = proof_only(@closed + [tips])
  @tips.tips_before = tips.last_tip
  @good_tips = 0
  @has_gap = false
  Period { tips, rejected_tips, total }
}

// How hard it has rained in the last ten minutes.
pub fn rate_per_hour(samples: [Sample<Tips>]) -> Millimeters? {
  claim (result is none) == (good_count(samples, 120) < 114)

  // It's the good samples' mean, at two tenths of a millimeter a tip and 720 samples an hour.
  spec good = good_ones(samples, 120)
  claim if result is some(rate) { is_nearest(rate.units, 2 * 720 * good.sum(), good.size) }

  tips = try good_readings(samples, long_window, min_good_percent)
  (tip_size * tips.sum() * samples_per_hour).div(tips.size, :half_up)
}
