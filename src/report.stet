// What a calibration has to say when it can't meet every target.

import ./knob { End, Knob, Value }
import ./obstacles { Evidence, Obstacle }
import ./measurement { Measurement }
import ./target { Target }

// A knob that the best setting has at an end of its range. `is_pressing` estimates whether going
// further would help.
pub data Limit { knob: Text, end: End, is_pressing: Bool }

pub data Report {
  best: Measurement,
  missed: List<Text>,  // the targets whose best readings are out of tolerance
  limits: List<Limit>,
  obstacles: List<Obstacle>,  // estimates from the slopes near the best setting, never empty
}

pub Report is Shown {
  fn text(self) -> Text {
    var parts: List<Text> = ["missed {@missed.join(", ")}"]
    for obstacle in @obstacles { parts.push("{obstacle}") }
    for limit in @limits {
      note = if limit.is_pressing { ", and needs more room" } else { "" }
      parts.push("{limit.knob} is at its {limit.end.name} limit{note}")
    }

    parts.join("; ")
  }
}

internal fn report_on(
  knobs: [Knob],
  targets: [Target],
  best: Measurement,
  evidence: Evidence,
) -> Report {
  Report {
    best,
    missed: missed_targets(targets, best.readings),
    limits: limits_of(knobs, best.setting, evidence),
    obstacles: evidence.obstacles(targets),
  }
}

fn missed_targets(targets: [Target], readings: [F64]) -> List<Text> {
  var missed = List<Text>()
  for t, target in targets {
    if not target.is_met_by(readings[t]) { missed.push(target.name) }
  }

  missed
}

// A knob that has only one value is at both ends.
fn limits_of(knobs: [Knob], setting: [Value], evidence: Evidence) -> List<Limit> {
  var limits = List<Limit>()
  for k, knob in knobs {
    slope = evidence.error_slope(k)
    if knob.room(setting[k], :low) == 0 {
      limits.push(Limit { knob: knob.name, end: :low, is_pressing: slope > 0.0 })
    }

    if knob.room(setting[k], :high) == 0 {
      limits.push(Limit { knob: knob.name, end: :high, is_pressing: slope < 0.0 })
    }
  }

  limits
}
