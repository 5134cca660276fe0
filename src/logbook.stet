// Remembers what has been done to each instrument and found wrong with it, for the reports' notes.
import ./station_time { Time, hour }
import ./units { Instrument }

pub type Remark = maintenance | heater | stuck | spike | silent

pub data Note { instrument: Instrument, remark: Remark }

pub type Logbook { last_noted: Map<Note, Time> = Map() }

pub fn Logbook.new() -> Logbook { Logbook {} }

pub fn Logbook.note(edit self, instrument: Instrument, remark: Remark, at: Time) {
  @last_noted[Note { instrument, remark }] = at
}

// The notes of the hour before `now`. That's all of a routine report's period, and covers every
// sample that any value is made from.
pub fn Logbook.recent(self, now: Time) -> List<Note> {
  notes = @last_noted.filter_map((note, at) => if at > now - hour { note } else { none })
  notes.sorted_by(note => (Int(note.instrument), Int(note.remark)))
}
