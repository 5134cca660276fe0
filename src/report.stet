// The reports that the station issues, and how they're written.
import ./observation { Observation, field }
import ./rain { Period }

pub type Kind = routine(rain: Period)

pub data Report { kind: Kind, observation: Observation }

pub fn Report.text(self) -> Text {
  match @kind {
    :routine(rain) => "ROUTINE {@observation.text()} {period_text(rain)}"
  }
}

fn period_text(period: Period) -> Text {
  tips = period.tips
  numbers = if tips.last_tip == tips.tips_before {
    "none"
  } else {
    "{tips.tips_before + 1}-{tips.last_tip}"
  }

  total = field("rain_mm", period.total.map(total => total.text()))
  "{total} tips={numbers} rejected_tips={period.rejected_tips}"
}
