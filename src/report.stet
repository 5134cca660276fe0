// The reports that the station issues, and how they're written.
import ./conditions { Condition, Level }
import ./hour_peak { HourPeak }
import ./ladder { Change }
import ./logbook { Note }
import ./observation { Observation, direction_text, field }
import ./rain { Period, TipRange }
import ./specials { Reason, Standing, changes_in, level_in }
import ./station_time { time_of_day_text }

pub type Kind =
  | routine(rain: Period, peak: HourPeak?)
  | special(reasons: List<Reason>, standings: List<Standing>)

pub data Report { kind: Kind, observation: Observation, notes: List<Note> }

// Each change of one condition that these reports tell of, in order.
pub spec fn told_changes(reports: [Report], condition: Condition) -> [Change] {
  reports.flat_map(report => if report.kind is :special(reasons, _) {
    changes_in(reasons, condition)
  } else {
    []
  })
}

// Where each special among these reports puts one condition, in order.
pub spec fn told_levels(reports: [Report], condition: Condition) -> [Level?] {
  reports.flat_map(report => if report.kind is :special(_, standings) {
    [level_in(standings, condition)]
  } else {
    []
  })
}

// The tips that each of the routine reports lists, in order.
pub spec fn told_tips(reports: [Report]) -> [TipRange] {
  reports.flat_map(report => if report.kind is :routine(period, _) { [period.tips] } else { [] })
}

// Whether a note says why the gauge's samples were rejected.
pub spec fn explains_gap(note: Note) -> Bool {
  note.instrument is :rain and note.remark is :maintenance | :spike | :silent
}

// Whether a report that has no rain total says why.
pub spec fn is_explained(report: Report) -> Bool {
  if report.kind is :routine(period, _) and period.total is none {
    any note: Note { explains_gap(note) and report.notes.has(note) }
  }
}

pub fn Report.text(self) -> Text {
  body = match @kind {
    :routine(rain, peak) => "ROUTINE {@observation.text()} {period_text(rain)} {peak_text(peak)}"
    :special(reasons, standings) =>
      "SPECIAL {@observation.text()} {reasons_field(reasons)} {levels_field(standings)}"
  }

  "{body} {notes_field(@notes)}"
}

pub fn notes_field(notes: [Note]) -> Text {
  list_field("notes", notes.map(note => "{note.instrument}:{note.remark}"))
}

pub fn levels_field(standings: [Standing]) -> Text {
  list_field("levels", standings.map(standing => "{standing.condition}:{standing.level}"))
}

pub fn list_field(name: Str, items: [Text]) -> Text {
  if items.is_empty() { "{name}=none" } else { "{name}={items.join(",")}" }
}

fn period_text(period: Period) -> Text {
  tips = period.tips
  numbers = if tips.last_tip == tips.tips_before {
    "none"
  } else {
    "{tips.tips_before + 1}-{tips.last_tip}"
  }

  total = field("rain_mm", period.total.map(total => total.text()))
  "{total} tips={numbers} rejected_tips={period.rejected_tips}"
}

fn peak_text(hour_peak: HourPeak?) -> Text {
  fields = [
    field("hour_peak_kt", hour_peak.map(peak => "{peak.knots}")),
    field("hour_peak_dir", hour_peak.map(peak => direction_text(peak.direction))),
    field("hour_peak_time", hour_peak.map(peak => time_of_day_text(peak.at))),
  ]
  fields.join(" ")
}

fn reasons_field(reasons: [Reason]) -> Text {
  list_field("reasons", reasons.map(reason => "{reason.condition}:{reason.change}"))
}
