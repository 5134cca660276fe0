// The reports that the station issues, and how they're written.
import ./observation { Observation, field }
import ./rain { Period }
import ./specials { Reason }

pub type Kind = routine(rain: Period) | special(reasons: List<Reason>)

pub data Report { kind: Kind, observation: Observation }

pub fn Report.text(self) -> Text {
  match @kind {
    :routine(rain) => "ROUTINE {@observation.text()} {period_text(rain)}"
    :special(reasons) => "SPECIAL {@observation.text()} reasons={reasons_text(reasons)}"
  }
}

fn period_text(period: Period) -> Text {
  tips = period.tips
  numbers = if tips.last_tip == tips.tips_before {
    "none"
  } else {
    "{tips.tips_before + 1}-{tips.last_tip}"
  }

  total = field("rain_mm", period.total.map(total => total.text()))
  "{total} tips={numbers} rejected_tips={period.rejected_tips}"
}

fn reasons_text(reasons: [Reason]) -> Text {
  reasons.map(reason => "{reason.condition}:{reason.change}").join(",")
}
