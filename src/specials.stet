// Checks every condition each minute, and gives the reasons for a special report.
import ./conditions { Condition, Level, Levels }
import ./ladder { Change, Ladder, is_updated }
import ./observation { Observation }

pub data Reason { condition: Condition, change: Change }

// The worst level that's in force, of a condition that has any.
pub data Standing { condition: Condition, level: Level }

pub type Watch { ladders: [Ladder; 5] }
  claim every condition: Condition { @ladder(condition).levels.condition == condition }

pub fn Watch.ladder(self, condition: Condition) -> read Ladder { @ladders[Int(condition)] }

// What these reasons say of one condition.
pub spec fn changes_in(reasons: [Reason], condition: Condition) -> [Change] {
  reasons.filter(reason => reason.condition == condition).map(reason => reason.change)
}

// Where these standings put one condition.
pub spec fn level_in(standings: [Standing], condition: Condition) -> Level? {
  standings.first_where(standing => standing.condition == condition)?.level
}

pub fn Watch.new() -> Watch {
  Watch {
    ladders: [
      Ladder(:high_wind),
      Ladder(:strong_gusts),
      Ladder(:low_ceiling),
      Ladder(:heavy_rain),
      Ladder(:low_pressure),
    ],
  }
}

pub fn Watch.set_levels(edit self, take levels: Levels) {
  @ladders[Int(levels.condition)].set_levels(levels)
}

// Takes each minute's observation, and returns the reasons for a special report, if there are any.
pub fn Watch.update(edit self, seen: Observation) -> List<Reason> {
  claim every condition: Condition {
    is_updated(
      (old self).ladder(condition),
      seen,
      changes_in(result, condition),
      @ladder(condition),
    )
  }

  var reasons = List<Reason>()
  for at, condition in Condition.all {
    invariant every other: Condition {
      told = changes_in(reasons, other)
      if Int(other) < at {
        is_updated((old self).ladder(other), seen, told, @ladder(other))
      } else {
        told.is_empty() and identical(@ladder(other), (old self).ladder(other))
      }
    }

    change = @ladders[Int(condition)].update(seen) else continue
    reasons.push(Reason { condition, change })
  }

  reasons
}

pub fn Watch.standings(self) -> List<Standing> {
  claim every condition: Condition { level_in(result, condition) == @ladder(condition).standing }

  Condition.all.filter_map(condition => {
    Standing { condition, level: try @ladder(condition).standing }
  })
}
