// What a calibration has to say when it can't meet every target.

import ./knob { End, Knob, Value, allows_all }
import ./measurement { Measurement, is_within, misses_of }
import ./model { Model }
import ./obstacles { Obstacle }
import ./ranks { ranks_of }
import ./target { Target }

// A knob that the best setting has at an end of its range. `is_pressing` estimates whether going
// further would help.
pub data Limit { knob: Text, end: End, is_pressing: Bool }

// A knob that the compromise has at an end of its range.
pub data KnobAtEnd { knob: Text, end: End }

// The trial that's ahead of all the others by rank.
pub data Compromise {
  setting: List<Value>,
  readings: List<F64>,
  missed: List<Text>,
  limits: List<KnobAtEnd>,
}

pub data Report {
  best: Measurement,
  missed: List<Text>,  // the targets whose best readings are out of tolerance
  limits: List<Limit>,
  obstacles: List<Obstacle>,  // never empty
  compromise: Compromise,
  ranks_differ: Bool,  // if they don't, the compromise is the best, and the text leaves it out
}

pub Report is Shown {
  fn text(self) -> Text {
    var parts: List<Text> = ["missed {@missed.join(", ")}"]
    for obstacle in @obstacles { parts.push("{obstacle}") }
    for limit in @limits {
      note = if limit.is_pressing { ", and needs more room" } else { "" }
      parts.push("{limit.knob} is at its {limit.end.name} limit{note}")
    }

    if @ranks_differ {
      parts.push("the compromise misses {@compromise.missed.join(", ")}")
      for limit in @compromise.limits {
        parts.push("the compromise has {limit.knob} at its {limit.end.name} limit")
      }
    }

    parts.join("; ")
  }
}

internal fn report_on(
  knobs: [Knob],
  targets: [Target],
  best: Measurement,
  compromise: Measurement,
  model: Model,
  obstacles: [Obstacle],
) -> Report {
  require best.setting.size == knobs.size, best.readings.size == targets.size
  require compromise.setting.size == knobs.size, compromise.readings.size == targets.size
  require not obstacles.is_empty()

  claim identical(result.best, best) and result.obstacles == obstacles
  claim result.compromise.is_of(compromise)
  claim if allows_all(knobs, best.setting) and allows_all(knobs, compromise.setting) {
    result.is_accurate(knobs, targets)
  }

  Report {
    best,
    missed: missed_targets(targets, best.readings),
    limits: limits_of(knobs, best.setting, model, misses_of(targets, best.readings)),
    obstacles,
    compromise: Compromise {
      setting: compromise.setting,
      readings: compromise.readings,
      missed: missed_targets(targets, compromise.readings),
      limits: knobs_at_ends(knobs, compromise.setting),
    },
    ranks_differ: ranks_of(targets).size > 1,
  }
}

fn missed_targets(targets: [Target], readings: [F64]) -> List<Text> {
  claim if readings.size == targets.size { names_the_missed(result, targets, readings) }

  var missed = List<Text>()
  for t, target in targets {
    if not target.is_met_by(readings[t]) { missed.push(target.name) }
  }

  missed
}

fn limits_of(knobs: [Knob], setting: [Value], model: Model, misses: [F64]) -> List<Limit> {
  claim if allows_all(knobs, setting) {
    names_the_limits(without_estimates(result), knobs, setting)
  }

  ends_reached(knobs, setting).map(((k, end)) => {
    slope = model.error_slope(misses, k)
    is_pressing = if end is :low { slope > 0.0 } else { slope < 0.0 }
    Limit { knob: knobs[k].name, end, is_pressing }
  })
}

fn knobs_at_ends(knobs: [Knob], setting: [Value]) -> List<KnobAtEnd> {
  claim if allows_all(knobs, setting) { names_the_limits(result, knobs, setting) }

  ends_reached(knobs, setting).map(((k, end)) => KnobAtEnd { knob: knobs[k].name, end })
}

// Returns the position of each knob that's at an end, and which end. A knob that has only one value
// is at both.
fn ends_reached(knobs: [Knob], setting: [Value]) -> List<(Int, End)> {
  claim if allows_all(knobs, setting) {
    every reached in result {
      0 <= reached.0 < knobs.size and is_at(reached.1, knobs[reached.0], setting[reached.0])
    }
  }

  claim if allows_all(knobs, setting) {
    every k, knob in knobs {
      (not is_at(:low, knob, setting[k]) or result.has((k, :low)))
        and (not is_at(:high, knob, setting[k]) or result.has((k, :high)))
    }
  }

  var ends = List<(Int, End)>()
  for k, knob in knobs {
    if knob.room(setting[k], :low) == 0 { ends.push((k, :low)) }
    if knob.room(setting[k], :high) == 0 { ends.push((k, :high)) }
  }

  ends
}

// The claims are written in these terms.

pub spec fn Report.is_accurate(self, knobs: [Knob], targets: [Target]) -> Bool {
  names_the_missed(@missed, targets, @best.readings)
    and names_the_limits(without_estimates(@limits), knobs, @best.setting)
    and @obstacles.size > 0
    and names_the_missed(@compromise.missed, targets, @compromise.readings)
    and names_the_limits(@compromise.limits, knobs, @compromise.setting)
}

pub spec fn Compromise.is_of(self, measured: Measurement) -> Bool {
  @setting == measured.setting and identical(@readings, measured.readings)
}

spec fn without_estimates(limits: [Limit]) -> [KnobAtEnd] {
  limits.map(limit => KnobAtEnd { knob: limit.knob, end: limit.end })
}

spec fn names_the_missed(names: [Text], targets: [Target], readings: [F64]) -> Bool {
  if readings.size != targets.size { return false }
  has_all = every t, target in targets { is_within(target, readings[t]) or names.has(target.name) }
  has_all and every name in names {
    any t, target in targets { target.name == name and not is_within(target, readings[t]) }
  }
}

spec fn names_the_limits(limits: [KnobAtEnd], knobs: [Knob], setting: [Value]) -> Bool {
  if setting.size != knobs.size { return false }
  has_all = every k, knob in knobs {
    is_listed_if_at(:low, limits, knob, setting[k])
      and is_listed_if_at(:high, limits, knob, setting[k])
  }

  has_all and every limit in limits {
    any k, knob in knobs {
      knob.name == limit.knob and is_at(limit.end, knob, setting[k])
    }
  }
}

spec fn is_listed_if_at(end: End, limits: [KnobAtEnd], knob: Knob, value: Value) -> Bool {
  not is_at(end, knob, value)
    or any limit in limits { limit.knob == knob.name and limit.end == end }
}

// Whether one more increment would leave the range.
spec fn is_at(end: End, knob: Knob, value: Value) -> Bool {
  match end {
    :low => value.units - knob.increment.units < knob.low.units
    :high => value.units + knob.increment.units > knob.high.units
  }
}
