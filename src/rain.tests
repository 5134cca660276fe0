fn Gauge.repeat(edit self, reading: Tips?, count: Size) {
  for _ in 0..count { @add(Raw { reading }) }
}

fn period(tips_before: Int, last_tip: Int, rejected_tips: Int, total: Millimeters?) -> Period {
  Period { tips: TipRange { tips_before, last_tip }, rejected_tips, total }
}

test "tips on each side of the hour go to their own periods" {
  var gauge = Gauge()
  gauge.repeat(0, 719)
  gauge.repeat(2, 1)
  expect gauge.close_period() == period(0, 2, 0, 0.4)
  gauge.repeat(1, 1)
  gauge.repeat(0, 719)
  expect gauge.close_period() == period(2, 3, 0, 0.2)
  gauge.repeat(0, 720)
  expect gauge.close_period() == period(3, 3, 0, 0.0)
}

test "a silence anywhere leaves a period its tips but no total, and spares the next" {
  (before, silent) = each((0, 1), (360, 1), (719, 1), (0, 36), (684, 36), (683, 37))
  tips_per_sample = each(0, 1)
  var gauge = Gauge()
  gauge.repeat(tips_per_sample, before)
  gauge.repeat(none, silent)
  gauge.repeat(0, 720 - before - silent)
  tips = tips_per_sample * before
  expect gauge.close_period() == period(0, tips, 0, none)
  gauge.repeat(0, 720)
  expect gauge.close_period() == period(tips, tips, 0, 0.0)
}

test "chatter, test tips and tips from a silence are rejected, and still have a period" {
  var gauge = Gauge()
  gauge.repeat(5, 1)
  gauge.repeat(6, 1)
  gauge.add(Raw { reading: 3, is_in_maintenance: true })
  gauge.repeat(none, 1)
  gauge.repeat(2, 1)
  gauge.repeat(0, 715)
  expect gauge.close_period() == period(0, 16, 11, none)
}

test "a shower that fell in a short silence isn't reported as a dry hour" {
  var gauge = Gauge()
  gauge.repeat(none, 12)
  gauge.repeat(4, 1)
  gauge.repeat(0, 707)
  expect gauge.close_period() == period(0, 4, 4, none)
}

test "the rate is from the good samples of ten minutes" {
  var gauge = Gauge()
  gauge.repeat(1, 20)
  expect rate_per_hour(gauge.samples) is none
  gauge.repeat(0, 110)
  expect rate_per_hour(gauge.samples) == 12
  gauge.repeat(none, 6)
  expect rate_per_hour(gauge.samples) == 5.1
  gauge.repeat(none, 1)
  expect rate_per_hour(gauge.samples) is none
}
