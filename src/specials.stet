// Checks every condition each minute, and gives the reasons for a special report.
import ./alarm { Alarm, Change, Zone }
import ./conditions { Condition }
import ./observation { Observation }

pub data Reason { condition: Condition, change: Change }

pub type Watch { pub readonly alarms: [Alarm; 5] = [Alarm(); 5] }

pub spec fn Watch.alarm(self, condition: Condition) -> Alarm { @alarms[Int(condition)] }

// What these reasons say of one condition.
pub spec fn changes_in(reasons: [Reason], condition: Condition) -> [Change] {
  reasons.filter(reason => reason.condition == condition).map(reason => reason.change)
}

// Whether `after` is `before` with one more minute checked, and `told` is just what changed in it.
pub spec fn is_checked(before: Alarm, zone: Zone, told: [Change], after: Alarm) -> Bool {
  begins = zone is :beyond and not before.is_raised
  ends = zone is :clear and before.clear_minutes == 9
  expected: [Change] = if begins { [:began] } else if ends { [:ended] } else { [] }
  told == expected
    and after.changes == before.changes + told
    and after.zones == before.zones + [zone]
    and after.is_raised == (begins or (before.is_raised and not ends))
    and after.clear_minutes
      == if after.is_raised and zone is :clear { before.clear_minutes + 1 } else { 0 }
}

pub fn Watch.new() -> Watch { Watch {} }

// Takes each minute's observation, and returns the reasons for a special report, if there are any.
pub fn Watch.update(edit self, seen: Observation) -> List<Reason> {
  claim every condition: Condition {
    is_checked(
      (old self).alarm(condition),
      condition.zone(condition.defaults[0], seen),
      changes_in(result, condition),
      @alarm(condition),
    )
  }

  var reasons = List<Reason>()
  for at, condition in Condition.all {
    invariant every other: Condition {
      told = changes_in(reasons, other)
      if Int(other) < at {
        is_checked(
          (old self).alarm(other),
          other.zone(other.defaults[0], seen),
          told,
          @alarm(other),
        )
      } else {
        told.is_empty() and identical(@alarm(other), (old self).alarm(other))
      }
    }

    change =
      @alarms[Int(condition)].update(condition.zone(condition.defaults[0], seen)) else continue
    reasons.push(Reason { condition, change })
  }

  reasons
}

pub fn Watch.raised(self) -> List<Condition> {
  Condition.all.filter(condition => @alarms[Int(condition)].is_raised)
}
