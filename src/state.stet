// The state that all connections share. A change runs on a draft, so if it fails or panics, the
// state stays as it was and the other connections carry on.
import shared_state { SharedState, Visitor }
import ./archive { Archive }
import ./conditions { Condition, Levels }
import ./report { is_explained, told_changes, told_levels, told_tips }
import ./script { Script }
import ./station { Station }
import ./station_time { Minutes }
import ./units { Instrument }

pub shared port Shared = SharedState<State>

// Only this module can change the station, so no other can tick it and drop the reports.
pub type State { pub readonly station: Station, pub readonly archive: Archive }
  claim @archive.capacity == 10_000

  // A report keeps its number for good.
  claim every method { (old @archive.reports).is_prefix_of(@archive.reports) }

  // Each condition has been checked once for every minute so far.
  claim @station.now % 5 == 0
  claim every condition: Condition {
    @station.watch.ladder(condition).checked.size == @station.now / 60
  }

  // Each of its changes is in exactly one numbered report, in order, and no report makes one up.
  claim every condition: Condition {
    told_changes(@archive.reports, condition) == @station.watch.ladder(condition).changes
  }

  // It stands where the latest special put it, or at no level before the first.
  claim every condition: Condition {
    told = told_levels(@archive.reports, condition)
    @station.watch.ladder(condition).standing
      == if told.is_empty() { none } else { told[told.size - 1] }
  }

  // Each period of the rain gauge is in exactly one report too, and there's one for every hour.
  claim told_tips(@archive.reports) == @station.gauge.closed
  claim @station.gauge.closed.size == @station.now / 3600

  // Every routine report whose rain total is missing has a note about the gauge that says why.
  claim @station.is_gap_noted()
  claim every report in @archive.reports { is_explained(report) }

  // The open hour has every wind sample since the last hour's peak was taken, once and in order.
  claim @station.peak_finder.samples.size == @station.now % 3600 / 5
  claim every index, timed in @station.peak_finder.samples {
    timed.at == @station.now - @station.now % 3600 - 10 + 5 * index
  }

  // Each report's peak is from its own hour, so no sample is the peak of two.
  claim every report in @archive.reports {
    if report.kind is :routine(_, some(peak)) {
      report.observation.at - 3610 <= peak.at <= report.observation.at - 15
    }
  }

fn State.visit_tables(edit self, edit visitor: Visitor) { @archive.visit_tables(edit visitor) }

pub fn new(take day: Script, seed: Int) -> SharedState<State> {
  shared_state.new(State { station: Station(day, seed), archive: Archive() }, State.visit_tables)
}

pub fn State.run(edit self, samples: Size) {
  claim @station.now == old @station.now + 5 * samples

  for done in 0..samples {
    invariant @station.now == old @station.now + 5 * done

    @tick()
  }
}

fn State.tick(edit self) {
  claim @station.now == old @station.now + 5

  // The reports are numbered just as the station issued them.
  claim any Station.tick(_) returned issued { @archive.reports == old @archive.reports + issued }

  reports = @station.tick()

  // The claim about the rain's periods rests on this, and is slow to prove without it.
  prove @station.gauge.closed == old @station.gauge.closed + told_tips(reports)
  for at, report in reports {
    invariant @archive.reports == old @archive.reports + reports[..at]
    invariant @archive.capacity == 10_000

    @archive.add(report)
  }
}

pub fn State.set_heater(edit self, instrument: Instrument, is_on: Bool) {
  @station.set_heater(instrument, is_on)
}

pub fn State.set_maintenance(edit self, instrument: Instrument, is_on: Bool) {
  @station.set_maintenance(instrument, is_on)
}

pub fn State.ice(edit self, instrument: Instrument, minutes: Minutes) {
  @station.ice(instrument, minutes)
}

pub fn State.set_levels(edit self, take levels: Levels) {
  // It replaces just that condition's list, and changes no standing.
  claim every condition: Condition {
    before = (old @station).watch.ladder(condition)
    after = @station.watch.ladder(condition)
    after.standing == before.standing
      and after.levels == if condition == levels.condition { levels } else { before.levels }
  }

  @station.set_levels(levels)
}
