// Turns barometer samples into a mean pressure.
import ./quality { Raw, Reading, is_backed }
import ./units { Hectopascals }
import ./windows { Sample, good_count, good_ones, good_readings, is_nearest, short_window }

pub data PressureReading { pressure: Hectopascals }

const spike_size: Hectopascals = 1

pub PressureReading is Reading {
  fn should_flicker(self) -> Bool {
    claim result

    true
  }

  // A stuck barometer repeats a stale pressure, which a spike may happen to match.
  fn is_spike(self, context: [Raw<PressureReading>]) -> Bool {
    // The limit is 1 hPa either way, and a pressure's units are hundredths.
    spec backers = [3, 4, 5, 7, 8, 9].count(at => {
      context[at].reading is some(other)
        and -100 <= @pressure.units - other.pressure.units <= 100
        and not quality.is_stale(context, at)
    })

    claim result == (backers < 3)

    not is_backed(context, (other, is_stale) => {
      (@pressure - other.pressure).abs() <= spike_size and not is_stale
    })
  }
}

// Samples are in hundredths of a hectopascal, and reports are in tenths.
pub type ReportedPressure = Decimal(1)

// The mean of the last two minutes.
pub fn mean_pressure(samples: [Sample<PressureReading>]) -> ReportedPressure? {
  claim (result is none) == (good_count(samples, 24) < 18)

  // It's made from the good readings, and from all of them.
  spec good = good_ones(samples, 24)
  claim if result is some(mean) {
    is_nearest(mean.units, good.sum(reading => reading.pressure.units), 10 * good.size)
  }

  readings = try good_readings(samples, short_window)
  mean = readings.sum(reading => reading.pressure).div(readings.size, :down)
  ReportedPressure.from_decimal(mean, :half_up) else panic("fewer places always fit")
}

test "the mean is rounded to a tenth, and needs enough good samples" {
  low = List.filled(9, Sample.good(PressureReading { pressure: 1000.1 }))
  high = List.filled(9, Sample.good(PressureReading { pressure: 1000.2 }))
  expect mean_pressure(low + high) == 1000.2
  expect mean_pressure(low + high[1..]) is none
}
