// Remembers what has been done to each instrument and found wrong with it, for the reports' notes.
import ./station_time { Time, hour }
import ./units { Instrument }

pub type Remark = maintenance | heater | stuck | spike | silent

pub data Note { instrument: Instrument, remark: Remark }

pub data Entry { note: Note, at: Time }

pub type Logbook {
  last_noted: Map<Note, Time> = Map(),
  pub readonly entries: ProofOnly<List<Entry>> = proof_only([]),
}
  // The time that's kept for a note is that of its latest entry.
  claim every entry in @entries { @last_noted.get(entry.note) is some(at) and at >= entry.at }
  claim every note, at in @last_noted { @entries.has(Entry { note, at }) }

pub fn Logbook.new() -> Logbook { Logbook {} }

pub fn Logbook.note(edit self, instrument: Instrument, remark: Remark, at: Time) {
  claim @entries == old @entries + [Entry { note: Note { instrument, remark }, at }]

  note = Note { instrument, remark }
  @entries = proof_only(@entries + [Entry { note, at }])
  @last_noted[note] = max(at, @last_noted.get(note) else at)
}

pub spec fn Logbook.has_entry_after(self, note: Note, time: Int) -> Bool {
  any entry in @entries { entry.note == note and entry.at > time }
}

// The notes of the hour before `now`. That's all of a routine report's period, and covers every
// sample that any value is made from, apart from the first three of the hour's peak.
pub fn Logbook.recent(self, now: Time) -> List<Note> {
  claim every note: Note { result.has(note) == @has_entry_after(note, now - 3600) }

  notes = @last_noted.filter_map((note, at) => if at > now - hour { note } else { none })
  notes.sorted_by(note => (Int(note.instrument), Int(note.remark)))
}
