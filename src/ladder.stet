// Decides where one condition stands. Each of its levels has an alarm of its own, and it stands at
// the worst one that's raised.
import ./alarm { Alarm, is_checked }
import ./conditions { Condition, Level }
import ./observation { Observation }

pub type Change = began | worsened | eased | ended

pub type Ladder {
  pub readonly condition: Condition,
  alarms: Map<Level, Alarm> = Map(),
  pub readonly standing: Level? = none,
  pub readonly checked: ProofOnly<List<Observation>> = proof_only([]),
  pub readonly changes: ProofOnly<List<Change>> = proof_only([]),
}
  // It stands at the worst of its levels in force, and at none only if none is.
  claim if @standing is some(level) { @alarm(level).is_raised }
  claim every level, alarm in @alarms {
    if alarm.is_raised {
      @standing is some(worst) and not @condition.is_worse(level, worst)
    }
  }

pub spec fn Ladder.alarm(self, level: Level) -> Alarm { @alarms.get(level) else Alarm() }

// Whether `after` is `before` with one more minute checked, and `told` is just what changed in it.
pub spec fn is_updated(before: Ladder, seen: Observation, told: [Change], after: Ladder) -> Bool {
  condition = before.condition
  expected: [Change] = match (before.standing, after.standing) {
    (none, none) => []
    (none, some(_)) => [:began]
    (some(_), none) => [:ended]
    (some(from), some(to)) if from == to => []
    (some(from), some(to)) => if condition.is_worse(to, from) { [:worsened] } else { [:eased] }
  }

  told == expected
    and after.condition == condition
    and after.changes == before.changes + told
    and after.checked == before.checked + [seen]
    and every level in condition.defaults {
      is_checked(before.alarm(level), condition.zone(level, seen), after.alarm(level))
    }
}

pub fn Ladder.new(condition: Condition) -> Ladder { Ladder { condition } }

// Call this once a minute.
pub fn Ladder.update(edit self, seen: Observation) -> Change? {
  claim is_updated(old self, seen, if result is some(change) { [change] } else { [] }, self)

  stood_at = replace(edit @standing, none)
  for level in @condition.defaults {
    edit alarm = @alarms.get_or_insert(level, Alarm())
    alarm.update(@condition.zone(level, seen))
    if alarm.is_raised { @standing = level }
  }

  @checked = proof_only(@checked + [seen])
  change = try change_between(@condition, stood_at, @standing)
  @changes = proof_only(@changes + [change])
  change
}

fn change_between(condition: Condition, before: Level?, after: Level?) -> Change? {
  if before == after { return none }
  from = before else return :began
  to = after else return :ended
  if condition.is_worse(to, from) { :worsened } else { :eased }
}
