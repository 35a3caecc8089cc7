// Ranked targets, and the compromise that keeps the important ones.

import calibrator { Calibrator, Knob, Report, Target, Value }
import ./audit { audited }

// Each knob goes from 0 to 10 by 1.
fn report_of(names: [Str], targets: [Target], measure: fn([F64]) -> List<F64>) -> Report {
  run = audited(names.map(name => Knob(name, 0, 10, 1)), targets, measure)
  :stuck(report) = run.outcome else panic("the targets can't be met")
  report
}

fn rivals(p_rank: Int, q_rank: Int) -> List<Target> {
  [Target("p", 2.0, 0.5, p_rank), Target("q", 8.0, 0.5, q_rank)]
}

test "a conflict names its targets by rank, and the best takes no notice of ranks" {
  (p_rank, q_rank, names) = each((1, 2, "p, q"), (2, 1, "q, p"), (3, 3, "p, q"))
  report = report_of(["a"], rivals(p_rank, q_rank), s => [s[0], s[0]])
  expect report.obstacles is [:conflict(named)] and named.join(", ") == names
  expect report.best.setting == [5] and report.best.error == 50.0 and report.missed == ["p", "q"]
}

test "obstacles come by rank and then as declared, and missed targets just as declared" {
  targets = [
    Target("far", 20.0, 0.5, rank: 9),
    Target("low", 2.0, 0.5, rank: 4),
    Target("high", 8.0, 0.5, rank: 2),
    Target("further", 30.0, 0.5, rank: 4),
  ]

  report = report_of(["a", "b"], targets, s => [s[1], s[0], s[0], s[1]])
  expect report.obstacles
    == [:conflict(["high", "low"]), :out_of_reach("further"), :out_of_reach("far")]
  expect report.missed == ["far", "low", "high", "further"]
}

test "the compromise is the earliest trial that's ahead of the others, and can be read at any time" {
  knobs = ["a", "b", "c"].map(name => Knob(name, 0, 100, 1))
  var calibration =
    Calibrator(knobs, [Target("p", 0.0, 1.0, rank: 1), Target("q", 0.0, 1.0, rank: 2)])
  expect calibration.compromise is none

  answers = [[3.0, 0.0], [1.0, 50.0], [0.0, 50.0], [-1.0, 49.0]]
  var settings = List<List<Value>>()
  for n, ahead in [0, 1, 1, 3] {
    :waiting(trial) = calibration.status else panic("it should want another trial")
    settings.push(trial.setting)
    calibration.record(answers[n])
    expect calibration.compromise is some(compromise)
      and compromise.setting == settings[ahead]
      and compromise.readings == answers[ahead]
    expect calibration.best is some(best) and best.setting == settings[0]
  }
}
