// What a calibration has to say when it can't meet every target.

import ./knob { End, Knob, Value, allows_all }
import ./measurement { Measurement, is_within, misses_of }
import ./model { Model }
import ./obstacles { Obstacle }
import ./target { Target }

// A knob that the best setting has at an end of its range. `is_pressing` estimates whether going
// further would help.
pub data Limit { knob: Text, end: End, is_pressing: Bool }

pub data Report {
  best: Measurement,
  missed: List<Text>,  // the targets whose best readings are out of tolerance
  limits: List<Limit>,
  obstacles: List<Obstacle>,  // never empty
}

pub Report is Shown {
  fn text(self) -> Text {
    var parts: List<Text> = ["missed {@missed.join(", ")}"]
    for obstacle in @obstacles { parts.push("{obstacle}") }
    for limit in @limits {
      note = if limit.is_pressing { ", and needs more room" } else { "" }
      parts.push("{limit.knob} is at its {limit.end.name} limit{note}")
    }

    parts.join("; ")
  }
}

internal fn report_on(
  knobs: [Knob],
  targets: [Target],
  best: Measurement,
  model: Model,
  obstacles: [Obstacle],
) -> Report {
  require best.setting.size == knobs.size, best.readings.size == targets.size
  require not obstacles.is_empty()

  claim identical(result.best, best) and result.obstacles == obstacles
  claim if allows_all(knobs, best.setting) { result.is_accurate(knobs, targets) }

  Report {
    best,
    missed: missed_targets(targets, best.readings),
    limits: limits_of(knobs, best.setting, model, misses_of(targets, best.readings)),
    obstacles,
  }
}

fn missed_targets(targets: [Target], readings: [F64]) -> List<Text> {
  claim if readings.size == targets.size { names_the_missed(result, targets, readings) }

  var missed = List<Text>()
  for t, target in targets {
    if not target.is_met_by(readings[t]) { missed.push(target.name) }
  }

  missed
}

// A knob that has only one value is at both ends.
fn limits_of(knobs: [Knob], setting: [Value], model: Model, misses: [F64]) -> List<Limit> {
  claim if allows_all(knobs, setting) { names_the_limits(result, knobs, setting) }

  var limits = List<Limit>()
  for k, knob in knobs {
    slope = model.error_slope(misses, k)
    if knob.room(setting[k], :low) == 0 {
      limits.push(Limit { knob: knob.name, end: :low, is_pressing: slope > 0.0 })
    }

    if knob.room(setting[k], :high) == 0 {
      limits.push(Limit { knob: knob.name, end: :high, is_pressing: slope < 0.0 })
    }
  }

  limits
}

// The claims are written in these terms.

pub spec fn Report.is_accurate(self, knobs: [Knob], targets: [Target]) -> Bool {
  names_the_missed(@missed, targets, @best.readings)
    and names_the_limits(@limits, knobs, @best.setting)
    and @obstacles.size > 0
}

spec fn names_the_missed(names: [Text], targets: [Target], readings: [F64]) -> Bool {
  if readings.size != targets.size { return false }
  has_all = every t, target in targets { is_within(target, readings[t]) or names.has(target.name) }
  has_all and every name in names {
    any t, target in targets { target.name == name and not is_within(target, readings[t]) }
  }
}

spec fn names_the_limits(limits: [Limit], knobs: [Knob], setting: [Value]) -> Bool {
  if setting.size != knobs.size { return false }
  has_all = every k, knob in knobs {
    is_listed_if_at(:low, limits, knob, setting[k])
      and is_listed_if_at(:high, limits, knob, setting[k])
  }

  has_all and every limit in limits {
    any k, knob in knobs {
      knob.name == limit.knob and is_at(limit.end, knob, setting[k])
    }
  }
}

spec fn is_listed_if_at(end: End, limits: [Limit], knob: Knob, value: Value) -> Bool {
  not is_at(end, knob, value)
    or any limit in limits { limit.knob == knob.name and limit.end == end }
}

// Whether one more increment would leave the range.
spec fn is_at(end: End, knob: Knob, value: Value) -> Bool {
  match end {
    :low => value.units - knob.increment.units < knob.low.units
    :high => value.units + knob.increment.units > knob.high.units
  }
}
