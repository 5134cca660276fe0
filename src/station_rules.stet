// The rules that the station's claims name. None of this runs. In each rule, `before` and `after`
// are on either side of one tick, and `reports` are those that it issued.
part of station

// ---- Samples

// Each instrument's checks get its one reading, which is marked if it was taken in maintenance.
spec fn checks_each_reading(before: Station, readings: Readings, after: Station) -> Bool {
  adds_one(before.anemometer, readings.wind, after.is_in_maintenance(:wind), after.anemometer)
    and adds_one(
      before.barometer,
      readings.pressure,
      after.is_in_maintenance(:pressure),
      after.barometer,
    )
    and adds_one(
      before.ceilometer,
      readings.echo,
      after.is_in_maintenance(:cloud),
      after.ceilometer,
    )
}

spec fn adds_one<T: quality.Reading + Equal + Copy>(
  before: Channel<T>,
  reading: T?,
  is_in_maintenance: Bool,
  after: Channel<T>,
) -> Bool {
  after.taken == before.taken + [Raw { reading, is_in_maintenance }]
}

// A rain sample is good exactly when the gauge's own reading meets the rule, and maintenance adds
// no rain.
spec fn judges_the_rain(before: Station, reading: Tips?, after: Station) -> Bool {
  is_in_maintenance = after.is_in_maintenance(:rain)
  most_tips = if before.gauge.was_silent { 0 } else { 5 }
  after.gauge.was_silent == (reading is none)
    and (if is_in_maintenance { after.gauge.good_tips <= before.gauge.good_tips })
    and if not is_in_maintenance and reading is some(tips) and tips <= most_tips {
      after.gauge.samples.last() == :good(tips)
    } else {
      after.is_rain_rejected()
    }
}

// Whether the gauge's latest sample was rejected.
spec fn Station.is_rain_rejected(self) -> Bool { @gauge.samples.last() is some(:rejected(_)) }

// The gauge is given every tip that's read, whatever is wrong with its sample.
spec fn counts_every_tip(before: Station, reading: Tips?, after: Station) -> Bool {
  after.gauge.tips.last_tip == before.gauge.tips.last_tip + (reading else 0)
}

// ---- All reports

// Reports only come on the minute. There's one routine report on each hour and at no other time.
// There's one special at most, which has a reason and comes first.
spec fn are_due(reports: [Report], now: Int) -> Bool {
  (if now % 60 != 0 { reports.is_empty() })
    and reports.count(report => report.kind is :routine(_, _))
      == (if now % 3600 == 0 { 1 } else { 0 })
    and every at, report in reports {
      if report.kind is :special(reasons, _) { at == 0 and not reasons.is_empty() }
    }
}

// ---- Notes

// Maintenance is logged at each sample that it lasts for, and at no other.
spec fn logs_maintenance(before: Station, after: Station) -> Bool {
  every instrument: Instrument {
    after.service_times(instrument)
      == before.service_times(instrument)
        + if after.is_in_maintenance(instrument) { [after.now] } else { [] }
  }
}

// The times of the samples for which the logbook has this instrument in maintenance.
spec fn Station.service_times(self, instrument: Instrument) -> [Time] {
  @logbook.entries
    .filter(entry => entry.note.instrument == instrument and entry.note.remark is :maintenance)
    .map(entry => entry.at)
}

// A report has a note exactly if that was logged in the hour before.
spec fn notes_the_past_hour(reports: [Report], after: Station) -> Bool {
  every report in reports {
    every note: Note {
      report.notes.has(note) == after.logbook.has_entry_after(note, after.now - 3600)
    }
  }
}

// A gap in the rain is noted in its own hour, so a report that has no total says why.
spec fn explains_missing_totals(before: Station, reports: [Report], after: Station) -> Bool {
  if before.now % 5 == 0 and before.is_gap_noted() {
    after.is_gap_noted() and every report in reports { is_explained(report) }
  }
}

// Whether any gap in the open hour's rain has a note from that same hour.
pub spec fn Station.is_gap_noted(self) -> Bool {
  if @gauge.has_gap { @has_noted_gap(@now - @now % 3600) }
}

// Whether the logbook says why the gauge had a gap, at some time after this.
spec fn Station.has_noted_gap(self, since: Int) -> Bool {
  any entry in @logbook.entries { explains_gap(entry.note) and entry.at > since }
}

// ---- The open hour, and the routine report that closes it

// An hour keeps its wind samples and any gap in its rain until it ends, and no period is closed
// before then. The next hour begins with neither.
spec fn carries_the_open_hour(before: Station, after: Station) -> Bool {
  if after.now % 3600 == 0 {
    after.peak_finder.samples.is_empty() and not after.gauge.has_gap
  } else {
    after.peak_finder.samples == hour_of_wind(before, after)
      and after.gauge.has_gap == has_rain_gap(before, after)
      and after.gauge.closed == before.gauge.closed
  }
}

// The hour's wind samples so far. The latest to be judged was taken 15 seconds ago.
spec fn hour_of_wind(before: Station, after: Station) -> [Timed<Sample<WindReading>>] {
  before.peak_finder.samples + [after.latest_wind()]
}

spec fn Station.latest_wind(self) -> Timed<Sample<WindReading>> {
  Timed { value: @anemometer.samples.last() else :rejected(:before_start), at: @now - 15 }
}

// Whether any of the hour's rain samples so far was rejected.
spec fn has_rain_gap(before: Station, after: Station) -> Bool {
  before.gauge.has_gap or after.is_rain_rejected()
}

// The report lists the tips of the one period that the gauge has just closed.
spec fn lists_tips_once(before: Station, period: Period, after: Station) -> Bool {
  after.gauge.closed == before.gauge.closed + [period.tips]
}

// An hour has a total exactly if it had no gap. That counts every one of its tips, and none is
// still waiting in the gauge.
spec fn totals_only_a_sound_hour(before: Station, period: Period, after: Station) -> Bool {
  (period.total is none) == has_rain_gap(before, after)
    and if period.total is some(total) {
      total.units == 2 * (period.tips.last_tip - period.tips.tips_before)
        and after.sensors.unread_tips == 0
    }
}

// ---- Specials

// Each condition is checked against this minute's observation, and a special tells just what
// changed. `is_updated` has the rules for a check, such as those on easing and on missing values.
spec fn checks_each_condition(
  before: Watch,
  seen: Observation,
  reports: [Report],
  after: Watch,
) -> Bool {
  every condition: Condition {
    told = told_changes(reports, condition)
    is_updated(before.ladder(condition), seen, told, after.ladder(condition))
  }
}

// Every level that a good sample rounds to, or a worse one, is in force, however many other samples
// were rejected.
spec fn warns_of_gusts(after: Watch, samples: [Sample<WindReading>]) -> Bool {
  gusts = after.ladder(:strong_gusts)
  every level in gusts.levels.values {
    if wind.reaches(samples, level) { gusts.standing is some(worst) and worst >= level }
  }
}

// High wind only eases or ends when the peak is known, and is under 140% of the level it leaves.
spec fn keeps_high_wind_in_gusts(before: Watch, seen: Observation, told: [Change]) -> Bool {
  if told.any(change => change is :eased | :ended) {
    before.ladder(:high_wind).standing is some(left)
      and seen.peak_knots() is some(peak)
      and 100 * peak < 140 * left
  }
}

// Those two rules follow from each condition's check, given how its zones are drawn.
proof fn wind_rules_follow(
  before: Watch,
  samples: [Sample<WindReading>],
  seen: Observation,
  reasons: [Reason],
  after: Watch,
) {
  require every level: Level {
    if wind.reaches(samples, level) { seen.fastest is some(fastest) and fastest.knots >= level }
  }

  require every condition: Condition {
    told = changes_in(reasons, condition)
    is_updated(before.ladder(condition), seen, told, after.ladder(condition))
  }

  claim warns_of_gusts(after, samples)
  claim keeps_high_wind_in_gusts(before, seen, changes_in(reasons, :high_wind))

  prove every level: Level {
    if wind.reaches(samples, level) { Condition.strong_gusts.zone(level, seen) is :beyond }
  }
}

// A special gives the standing of every condition, and without a special none changes.
spec fn tells_every_standing(before: Watch, reports: [Report], after: Watch) -> Bool {
  every condition: Condition {
    standing = after.ladder(condition).standing
    match told_levels(reports, condition) {
      [] => standing == before.ladder(condition).standing
      [told] => told == standing
      else => false
    }
  }
}
