// Decides where one condition stands. Each of its levels has an alarm of its own, and it stands at
// the worst one that's raised.
import ./alarm { Alarm, is_checked }
import ./conditions { Condition, Level, Levels, is_missing, zones_nest }
import ./observation { Observation }

pub type Change = began | worsened | eased | ended | reset

type Alarms = Map<Level, Alarm>

pub type Ladder {
  pub readonly levels: Levels,  // for the next check
  alarms: Alarms = Map(),       // for the levels of the last check
  pub readonly standing: Level? = none,
  pub readonly checked: ProofOnly<List<Observation>> = proof_only([]),
  pub readonly changes: ProofOnly<List<Change>> = proof_only([]),
  pub readonly has_kept_defaults: ProofOnly<Bool> = proof_only(true),
}
  // It stands at the worst of its levels in force, and at none only if none is.
  claim if @standing is some(level) { @alarm(level).is_raised }
  claim every level, alarm in @alarms {
    if alarm.is_raised {
      @standing is some(worst) and not @levels.condition.is_worse(level, worst)
    }
  }

  // The clear minutes that a level has counted are the latest that were checked.
  claim every level: Level { @was_clear(level, @alarm(level).clear_minutes) }

  // While it keeps its default levels, it's in force exactly when the first of them is, since that
  // one is the first in and the last out.
  claim if @has_kept_defaults {
    first = @alarm(@levels.condition.defaults[0])
    @levels.values == @levels.condition.defaults
      and (@standing is not none) == first.is_raised
      and every level, _ in @alarms { @levels.values.has(level) }
      and every level: Level { outlasts(first, @alarm(level)) }
  }

spec fn outlasts(mild: Alarm, worse: Alarm) -> Bool {
  if worse.is_raised { mild.is_raised and mild.clear_minutes <= worse.clear_minutes }
}

spec fn alarm_in(alarms: Alarms, level: Level) -> Alarm { alarms.get(level) else Alarm() }

pub spec fn Ladder.alarm(self, level: Level) -> Alarm { alarm_in(@alarms, level) }

// Whether the latest so many minutes were all clear of a level.
pub spec fn Ladder.was_clear(self, level: Level, minutes: Int) -> Bool {
  minutes <= @checked.size and every at, seen in @checked {
    if at >= @checked.size - minutes { @levels.condition.zone(level, seen) is :clear }
  }
}

// Whether `after` is `before` with one more minute checked, and `told` is just what changed in it.
pub spec fn is_updated(before: Ladder, seen: Observation, told: [Change], after: Ladder) -> Bool {
  checks_each_level(before, seen, after)
    and tells_the_change(before, told, after)
    and warns_of_what_is_reached(seen, after)
    and eases_only_when_clear(before, told, after)
    and holds_while_missing(before, seen, after)
    and records_the_check(before, seen, told, after)
}

// Whether the next check takes in a level: it's listed, or is in force while the value is missing.
spec fn Ladder.is_due(self, level: Level, seen: Observation) -> Bool {
  @levels.values.has(level) or (@alarm(level).is_raised and is_missing(@levels.condition, seen))
}

// Each level that's due is checked by itself, and any other is forgotten.
spec fn checks_each_level(before: Ladder, seen: Observation, after: Ladder) -> Bool {
  every level: Level {
    if before.is_due(level, seen) {
      is_checked(before.alarm(level), before.levels.condition.zone(level, seen), after.alarm(level))
    } else {
      not after.alarms.has(level)
    }
  }
}

// A change of standing gets the one reason that README.md gives for it, and nothing else gets any.
spec fn tells_the_change(before: Ladder, told: [Change], after: Ladder) -> Bool {
  condition = before.levels.condition
  expected: [Change] = match (before.standing, after.standing) {
    (none, none) => []
    (none, some(_)) => [:began]
    (some(from), some(to)) if from == to => []
    (some(from), _) if not before.levels.values.has(from) => [:reset]
    (some(_), none) => [:ended]
    (some(from), some(to)) => if condition.is_worse(to, from) { [:worsened] } else { [:eased] }
  }

  told == expected and told.is_empty() == (after.standing == before.standing)
}

spec fn Ladder.stands_at_least_at(self, level: Level) -> Bool {
  @standing is some(worst) and not @levels.condition.is_worse(level, worst)
}

// Any listed level that's reached is then in force, or else a worse one is.
spec fn warns_of_what_is_reached(seen: Observation, after: Ladder) -> Bool {
  every level in after.levels.values {
    if after.levels.condition.zone(level, seen) is :beyond { after.stands_at_least_at(level) }
  }
}

// It only eases or ends after ten minutes that were clear of the level that it leaves, and never
// because that level was removed.
spec fn eases_only_when_clear(before: Ladder, told: [Change], after: Ladder) -> Bool {
  if told.any(change => change is :eased | :ended) {
    before.standing is some(left) and after.levels.values.has(left) and after.was_clear(left, 10)
  }
}

// While its value is missing, its warning is never lowered or taken down.
spec fn holds_while_missing(before: Ladder, seen: Observation, after: Ladder) -> Bool {
  if is_missing(before.levels.condition, seen) and before.standing is some(was) {
    after.stands_at_least_at(was)
  }
}

// The list stays as it was, and the histories that other claims read each gain this minute.
spec fn records_the_check(
  before: Ladder,
  seen: Observation,
  told: [Change],
  after: Ladder,
) -> Bool {
  after.levels == before.levels
    and after.has_kept_defaults == before.has_kept_defaults
    and after.changes == before.changes + told
    and after.checked == before.checked + [seen]
}

pub fn Ladder.new(condition: Condition) -> Ladder {
  claim result.has_kept_defaults

  Ladder { levels: Levels { condition, values: condition.defaults } }
}

// The alarms are left for the next check, so a level that's back by then carries on as it was.
pub fn Ladder.set_levels(edit self, take levels: Levels) {
  proved require levels.condition == @levels.condition

  claim identical(self, Ladder { ..old self, levels, has_kept_defaults: @has_kept_defaults })
  claim @has_kept_defaults == (old @has_kept_defaults and levels == old @levels)

  @has_kept_defaults = proof_only(@has_kept_defaults and levels == @levels)
  @levels = levels
}

// Call this once a minute.
pub fn Ladder.update(edit self, seen: Observation) -> Change? {
  claim is_updated(old self, seen, if result is some(change) { [change] } else { [] }, self)

  condition = @levels.condition
  renew_alarms(edit @alarms, @levels.values, is_value_missing: not condition.has_value(seen))
  check_alarms(edit @alarms, condition, seen)
  stood_at = replace(edit @standing, worst_raised(@alarms, condition))

  // The claim about the default levels rests on this.
  proof first_level_outlasts_the_rest(@levels, seen, old @alarms, @alarms)

  @checked = proof_only(@checked + [seen])
  change = try change_between(@levels, stood_at, @standing)
  @changes = proof_only(@changes + [change])
  change
}

// Leaves an alarm for each level of this check. New levels can't be judged without a value, so a
// removed one stays in force until there is one.
fn renew_alarms(edit alarms: Alarms, listed: [Level], is_value_missing: Bool) {
  claim every level: Level {
    before = alarm_in(old alarms, level)
    alarms.has(level) == (listed.has(level) or (is_value_missing and before.is_raised))
      and if alarms.has(level) { identical(alarm_in(alarms, level), before) }
  }

  alarms.retain((level, alarm) => listed.has(level) or (is_value_missing and alarm.is_raised))
  for at, level in listed {
    invariant every other: Level {
      before = alarm_in(old alarms, other)
      if listed.has(other) or (is_value_missing and before.is_raised) {
        identical(alarm_in(alarms, other), before)
          and (alarms.has(other) or listed[at..].has(other))
      } else {
        not alarms.has(other)
      }
    }

    if not alarms.has(level) { alarms[level] = Alarm() }
  }
}

fn check_alarms(edit alarms: Alarms, condition: Condition, seen: Observation) {
  claim every level: Level {
    alarms.has(level) == (old alarms).has(level)
      and if alarms.has(level) {
        is_checked(
          alarm_in(old alarms, level),
          condition.zone(level, seen),
          alarm_in(alarms, level),
        )
      }
  }

  for level, edit alarm in alarms {
    invariant every other: Level {
      before = alarm_in(old alarms, other)
      alarms.has(other) == (old alarms).has(other)
        and if _rest.has(other) {
          identical(alarm_in(alarms, other), before)
        } else if alarms.has(other) {
          is_checked(before, condition.zone(other, seen), alarm_in(alarms, other))
        }
    }

    alarm.update(condition.zone(level, seen))
  }
}

fn worst_raised(alarms: Alarms, condition: Condition) -> Level? {
  claim if result is some(worst) { alarm_in(alarms, worst).is_raised }
  claim every level, alarm in alarms {
    if alarm.is_raised {
      result is some(worst) and not condition.is_worse(level, worst)
    }
  }

  var found: Level? = none
  for level, alarm in alarms {
    if alarm.is_raised and (found is not some(worst) or condition.is_worse(level, worst)) {
      found = level
    }
  }

  found
}

fn change_between(levels: Levels, before: Level?, after: Level?) -> Change? {
  if before == after { return none }
  from = before else return :began
  if not levels.values.has(from) { return :reset }
  to = after else return :ended
  if levels.condition.is_worse(to, from) { :worsened } else { :eased }
}

// If a list's first level was going to outlast another, it still is once both have been checked.
proof fn first_level_outlasts_the_rest(
  levels: Levels,
  seen: Observation,
  before: Alarms,
  after: Alarms,
) {
  require every level in levels.values {
    is_checked(alarm_in(before, level), levels.condition.zone(level, seen), alarm_in(after, level))
  }

  spec first = levels.values[0]
  claim every level in levels.values {
    if outlasts(alarm_in(before, first), alarm_in(before, level)) {
      outlasts(alarm_in(after, first), alarm_in(after, level))
    }
  } by {
    zones_nest(levels.condition, first, level, seen)
  }
}
