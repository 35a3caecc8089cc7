// The calibration itself: it asks for trials, keeps the best, and says when it's over.

import ./knob { Knob, Value }
import ./measurement { Measurement, meets_all, misses_of }
import ./reach { Reach }
import ./report { Report, report_on }
import ./strategy { Point, Purpose, Strategy }
import ./target { Target, error_of }

// A setting to measure. It has a value for each knob, in the order that they were declared.
pub data Trial { setting: List<Value>, purpose: Purpose }

pub type Outcome = calibrated(Measurement) | stuck(Report)

pub type Status = waiting(Trial) | finished(Outcome)

pub type BadSetup = no_knobs | no_targets | repeated_knob(Text) | repeated_target(Text)

pub BadSetup is Shown {
  fn text(self) -> Text {
    match self {
      :no_knobs => "there are no knobs to turn"
      :no_targets => "there are no targets to meet"
      :repeated_knob(name) => "two knobs are named {name}"
      :repeated_target(name) => "two targets are named {name}"
    }
  }
}

pub type BadReadings = already_finished | wrong_count | unusable(Text)

pub BadReadings is Shown {
  fn text(self) -> Text {
    match self {
      :already_finished => "the calibration has finished, so no trial is waiting for readings"
      :wrong_count => "there has to be exactly one reading for each target"
      :unusable(name) => "the reading for {name} isn't a number within 1e100 tolerances of it"
    }
  }
}

pub type Calibrator {
  pub readonly knobs: List<Knob>,
  pub readonly targets: List<Target>,
  pub readonly status: Status,
  pub readonly best: Measurement? = none,
  pub readonly trial_count: Int = 0,
  reach: Reach,
  strategy: Strategy,
}

// Starts a calibration, whose first trial has each knob at its start.
pub fn Calibrator.new(knobs: [Knob], targets: [Target]) -> Calibrator fails BadSetup {
  if knobs.is_empty() { fail :no_knobs }
  if targets.is_empty() { fail :no_targets }

  // A report goes by names, so they mustn't be ambiguous.
  if repeated(knobs.map(knob => knob.name)) is some(name) { fail :repeated_knob(name) }
  if repeated(targets.map(target => target.name)) is some(name) { fail :repeated_target(name) }

  Calibrator {
    knobs,
    targets,
    status: :waiting(Trial { setting: knobs.map(knob => knob.start), purpose: :start }),
    reach: Reach.whole(knobs),
    strategy: Strategy(knobs, targets.size),
  }
}

// Takes the readings for the trial that's waiting, in the order of the targets, and moves `status`
// on to the next trial or the outcome.
pub fn Calibrator.record(edit self, readings: [F64]) fails BadReadings {
  :waiting(trial) = copy @status else fail :already_finished
  if readings.size != @targets.size { fail :wrong_count }
  for t, target in @targets {
    if not target.can_use(readings[t]) { fail :unusable(target.name) }
  }

  misses = misses_of(@targets, readings)
  measured = Measurement { setting: trial.setting, readings, error: error_of(misses) }
  @trial_count += 1
  if meets_all(@targets, readings) {
    @best = measured
    @status = :finished(:calibrated(measured))
    return
  }

  var best = copy measured
  if @best is some(before) {
    from = Point { setting: before.setting, misses: misses_of(@targets, before.readings) }
    @strategy.learn(@knobs, from, Point { setting: trial.setting, misses }, trial.purpose)

    // A tie counts as worse, so that a flat stretch can't be explored forever.
    is_better = measured.error < before.error
    if not is_better { best = before }
    match trial.purpose {
      :move if is_better => @reach.grow(@knobs, before.setting, trial.setting)
      :move => @reach.halve(@knobs, before.setting, trial.setting)
      :nudge(k) if not is_better => @reach.trim(@knobs, k)
      :nudge(_) | :start => {}
    }
  }

  @status = next_status(edit @strategy, @knobs, @targets, best, @reach)
  @best = best
}

fn next_status(
  edit strategy: Strategy,
  knobs: [Knob],
  targets: [Target],
  best: Measurement,
  reach: Reach,
) -> Status {
  point = Point { setting: best.setting, misses: misses_of(targets, best.readings) }
  proposal = strategy.propose(knobs, point, reach)
    else return :finished(:stuck(report_on(knobs, targets, best, strategy.evidence(knobs, point))))

  // The reach says how far the model is trusted, and a nudge doesn't rely on the model.
  limit = if proposal.purpose is :move { copy reach } else { Reach.whole(knobs) }
  setting = limit.apply(knobs, best.setting, proposal.turns)
  :waiting(Trial { setting, purpose: proposal.purpose })
}

// Runs a whole calibration, and calls `measure` for the readings at each setting.
pub fn Calibrator.run<E>(edit self, measure: fn([Value]) -> List<F64> fails E) -> Outcome
    fails BadReadings | E {
  loop {
    match @status {
      :waiting(trial) => @record(measure(trial.setting))
      :finished(outcome) => return outcome
    }
  }
}

fn repeated(names: [Text]) -> Text? {
  var seen = Set<Text>()
  for name in names {
    if seen.has(name) { return name }
    seen.add(name)
  }

  none
}
