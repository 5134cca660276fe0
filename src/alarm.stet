// Decides when one condition begins and ends. It begins at once, but only ends after its value has
// stayed well clear of the threshold, so a value that hovers there is reported just once.

// Where a value is in one minute's observation.
pub type Zone = beyond | near | clear | missing

pub type Change = began | ended

const minutes_to_end = 10

// The zone of a value for which more is worse.
pub fn zone_of<T: Ordered>(value: T?, begins_at: T, clear_below: T) -> Zone {
  known = value else return :missing
  if known >= begins_at { :beyond } else if known < clear_below { :clear } else { :near }
}

pub type Alarm {
  pub readonly is_raised: Bool = false,
  pub readonly clear_minutes: Int = 0,
  pub readonly zones: ProofOnly<List<Zone>> = proof_only([]),
  pub readonly changes: ProofOnly<List<Change>> = proof_only([]),
}
  claim 0 <= @clear_minutes < minutes_to_end and (@is_raised or @clear_minutes == 0)
  claim @changes.size % 2 == if @is_raised { 1 } else { 0 }

  // After the first report, each further pair takes ten clear minutes. So a value that's never
  // clear is reported at most once, however often it crosses the threshold or goes missing.
  claim @changes.size / 2 * 10 + @clear_minutes <= @zones.count(zone => zone is :clear)

pub fn Alarm.new() -> Alarm { Alarm {} }

// Call this once a minute.
pub fn Alarm.update(edit self, zone: Zone) -> Change? {
  claim @zones == old @zones + [zone]
  claim @changes == if result is some(change) { old @changes + [change] } else { old @changes }
  claim @is_raised == if result is some(change) { change is :began } else { old @is_raised }

  // A crossing is reported in its first minute, and an end in the tenth clear minute running.
  claim (result == :began) == (zone is :beyond and not old @is_raised)
  claim (result == :ended) == (zone is :clear and old @clear_minutes == 9)
  claim @clear_minutes == if @is_raised and zone is :clear { old @clear_minutes + 1 } else { 0 }

  @zones = proof_only(@zones + [zone])
  @clear_minutes = if @is_raised and zone is :clear { @clear_minutes + 1 } else { 0 }
  change: Change = if zone is :beyond and not @is_raised {
    :began
  } else if @clear_minutes == minutes_to_end {
    :ended
  } else {
    return none
  }

  @is_raised = change is :began
  @clear_minutes = 0
  @changes = proof_only(@changes + [change])
  change
}
