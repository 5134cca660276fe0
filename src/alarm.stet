// Decides when one level is in force. It comes in at once, but only goes out after its value has
// stayed well clear of it, so a value that hovers there is reported just once.

// Where a value is in one minute's observation.
pub type Zone = beyond | near | clear | missing

const minutes_to_end = 10

// The zone of a value for which more is worse.
pub fn zone_of<T: Ordered>(value: T?, begins_at: T, clear_below: T) -> Zone {
  known = value else return :missing
  if known >= begins_at { :beyond } else if known < clear_below { :clear } else { :near }
}

pub type Alarm {
  pub readonly is_raised: Bool = false,
  pub readonly clear_minutes: Int = 0,
  pub readonly zones: ProofOnly<List<Zone>> = proof_only([]),
  pub readonly changes: ProofOnly<List<Bool>> = proof_only([]),  // each new value of is_raised
}
  claim 0 <= @clear_minutes < minutes_to_end and (@is_raised or @clear_minutes == 0)
  claim @changes.size % 2 == if @is_raised { 1 } else { 0 }

  // After the first change, each further pair takes ten clear minutes. So a value that's never
  // clear raises it at most once, however often it crosses the level or goes missing.
  claim @changes.size / 2 * 10 + @clear_minutes <= @zones.count(zone => zone is :clear)

// Whether `after` is `before` with one more minute checked. It's raised in the first minute that
// the value is beyond the level, and lowered in the tenth clear minute running.
pub spec fn is_checked(before: Alarm, zone: Zone, after: Alarm) -> Bool {
  begins = zone is :beyond and not before.is_raised
  ends = zone is :clear and before.clear_minutes == 9
  after.is_raised == (begins or (before.is_raised and not ends))
    and after.changes == before.changes + (if begins or ends { [after.is_raised] } else { [] })
    and after.zones == before.zones + [zone]
    and after.clear_minutes
      == if after.is_raised and zone is :clear { before.clear_minutes + 1 } else { 0 }
}

pub fn Alarm.new() -> Alarm { Alarm {} }

// Call this once a minute.
pub fn Alarm.update(edit self, zone: Zone) {
  claim is_checked(old self, zone, self)

  @zones = proof_only(@zones + [zone])
  @clear_minutes = if @is_raised and zone is :clear { @clear_minutes + 1 } else { 0 }
  if (zone is :beyond and not @is_raised) or @clear_minutes == minutes_to_end {
    @is_raised = not @is_raised
    @clear_minutes = 0
    @changes = proof_only(@changes + [@is_raised])
  }
}
