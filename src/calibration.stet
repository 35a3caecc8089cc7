// The calibration itself: it asks for trials, keeps the best, and says when it's over.

import ./course { Course }
import ./knob { Knob, Value, allows_all }
import ./measurement { Measurement, is_on_target, meets_all, misses_of }
import ./obstacles { is_fair_to_increments }
import ./ranks {
  are_equal, are_usable, gives_up_nothing_met, is_ahead, is_as_close_at_first, meets_down_to,
}
import ./reach { is_half_or_less }
import ./status { Outcome, Status, Trial }
import ./target { Target, error_of }

pub type BadSetup = no_knobs | no_targets | repeated_knob(Text) | repeated_target(Text)

pub BadSetup is Shown {
  fn text(self) -> Text {
    match self {
      :no_knobs => "there are no knobs to turn"
      :no_targets => "there are no targets to meet"
      :repeated_knob(name) => "two knobs are named {name}"
      :repeated_target(name) => "two targets are named {name}"
    }
  }
}

pub type BadReadings = already_finished | wrong_count | unusable(Text)

pub BadReadings is Shown {
  fn text(self) -> Text {
    match self {
      :already_finished => "the calibration has finished, so no trial is waiting for readings"
      :wrong_count => "there has to be exactly one reading for each target"
      :unusable(name) => "the reading for {name} isn't a number within 1e100 tolerances of it"
    }
  }
}

pub type Calibrator {
  pub readonly knobs: List<Knob>,
  pub readonly targets: List<Target>,
  pub readonly status: Status,
  pub readonly best: Measurement? = none,
  pub readonly compromise: Measurement? = none,  // the trial that's ahead of the others by rank
  pub readonly trial_count: Int = 0,
  history: List<Measurement> = [],  // every trial
  course: Course,
}
  // Every setting is within each knob's range and on its increments.
  claim if @status is :waiting(trial) { allows_all(@knobs, trial.setting) }
  claim if @best is some(best) {
    allows_all(@knobs, best.setting) and best.readings.size == @targets.size
  }

  // There's a compromise once there are readings. If any one trial met every target down to some
  // rank, so does the compromise.
  claim (@compromise is none) == (@best is none) and (@best is none) == @history.is_empty()
  claim if @compromise is some(compromise) {
    allows_all(@knobs, compromise.setting) and compromise.readings.size == @targets.size
  }

  claim if @compromise is some(compromise) {
    every tried in @history {
      every rank: Int {
        if meets_down_to(@targets, tried.readings, rank) {
          meets_down_to(@targets, compromise.readings, rank)
        }
      }
    }
  }

  // Small losses never add up: no trial had a lower distance at the first rank.
  claim if @compromise is some(compromise) {
    are_usable(@targets, compromise.readings) and every tried in @history {
      is_as_close_at_first(@targets, compromise.readings, tried.readings)
    }
  }

  // With all ranks equal, the compromise is the best.
  claim if @best is some(best) {
    identical(best.error, error_of(misses_of(@targets, best.readings)))
  }
  claim if are_equal(@targets) { identical(@compromise, @best) }

  // The first trial has each knob at its start, and waits until readings are accepted for it.
  claim if @best is none {
    @status is :waiting(trial)
      and trial.purpose is :start
      and trial.setting.size == @knobs.size
      and every k, knob in @knobs { trial.setting[k] == knob.start }
  }

  // No later trial passes for the first, which would free it from the limits on moves.
  claim if @status is :waiting(trial) and trial.purpose is :start { @best is none }

  // A move stays within reach of the best setting.
  claim if @status is :waiting(trial) and trial.purpose is :move {
    @best is some(best) and @course.search.reach.covers(best.setting, trial.setting)
  }

  // A seeking move stays within reach of the compromise.
  claim if @status is :waiting(trial) and trial.purpose is :seek(:move) {
    @compromise is some(compromise)
      and @course.stage is :seeking(seeking)
      and seeking.search.reach.covers(compromise.setting, trial.setting)
  }

  // Once the search has given up, every trial seeks, and once that has ended, every one is a check.
  claim if @status is :waiting(trial) { @course.stage.asks_for(trial.purpose) }
  claim @course.fits(@knobs)

  // No report names targets that some trial met.
  claim if @status is :finished(:stuck(report)) {
    every obstacle in report.obstacles { obstacle.is_upheld_by(@history, @targets) }
  }

  // No target is out of reach if trials have read both above and below it.
  claim if @status is :finished(:stuck(report)) {
    every obstacle in report.obstacles { obstacle.was_never_passed(@history, @targets) }
  }

  // The increments aren't blamed if some trial met the remaining targets. With one knob and one
  // target, it takes two trials, one increment apart, that read on either side of it.
  claim if @status is :finished(:stuck(report)) {
    is_fair_to_increments(report.obstacles, @knobs, @targets, @history)
  }

  // It never carries on or gives up from a best that's on target.
  claim if @best is some(best) {
    is_on_target(@targets, best.readings) == (@status is :finished(:calibrated(_)))
  }

  // A success has no error, even at the edge of a tolerance.
  claim if @status is :finished(:calibrated(found)) { found.error == 0.0 }

  // An outcome is about the best measurement, a success is within every tolerance, and a report
  // names just the targets that were missed and the knobs that are at their limits.
  claim match @status {
    :waiting(_) => true
    :finished(:calibrated(found)) =>
      identical(@best, some(found)) and is_on_target(@targets, found.readings)
    :finished(:stuck(report)) =>
      identical(@best, some(report.best)) and report.is_accurate(@knobs, @targets)
  }

  // A report gives the compromise as it was measured.
  claim if @status is :finished(:stuck(report)) {
    @compromise is some(compromise) and report.compromise.is_of(compromise)
  }

// Starts a calibration, whose first trial has each knob at its start.
pub fn Calibrator.new(knobs: [Knob], targets: [Target]) -> Calibrator fails BadSetup {
  claim succeeds
    == (knobs.size > 0
      and targets.size > 0
      and (every i, knob in knobs {
        every j in 0..i { knobs[j].name != knob.name }
      })
      and every i, target in targets {
        every j in 0..i { targets[j].name != target.name }
      })

  claim if succeeds {
    identical(result.knobs, knobs) and identical(result.targets, targets)
  }

  claim if succeeds {
    result.status is :waiting(_) and result.best is none and result.trial_count == 0
  }

  if knobs.is_empty() { fail :no_knobs }
  if targets.is_empty() { fail :no_targets }

  // A report goes by names, so they mustn't be ambiguous.
  if repeated(knobs.map(knob => knob.name)) is some(name) { fail :repeated_knob(name) }
  if repeated(targets.map(target => target.name)) is some(name) { fail :repeated_target(name) }

  Calibrator {
    knobs,
    targets,
    status: :waiting(Trial { setting: knobs.map(knob => knob.start), purpose: :start }),
    course: Course(knobs, targets.size),
  }
}

// Takes the readings for the trial that's waiting, in the order of the targets, and moves `status`
// on to the next trial or the outcome.
pub fn Calibrator.record(edit self, readings: [F64]) fails BadReadings {
  spec was = old self

  claim succeeds
    == (was.status is :waiting(_)
      and readings.size == @targets.size
      and every t, target in @targets { target.can_use(readings[t]) })
  claim if fails { identical(self, was) }
  claim if succeeds { @trial_count == was.trial_count + 1 }
  claim identical(@knobs, was.knobs) and identical(@targets, was.targets)

  claim if succeeds and was.status is :waiting(asked) {
    error = error_of(misses_of(@targets, readings))
    identical(@history, was.history + [Measurement { setting: asked.setting, readings, error }])
  }

  // Only a check can follow a check.
  claim if was.status is :waiting(asked) and @status is :waiting(next) {
    asked.purpose is not :check(_) or next.purpose is :check(_)
  }

  // Only a check or more seeking can follow seeking.
  claim if was.status is :waiting(asked) and @status is :waiting(next) {
    asked.purpose is not :seek(_) or next.purpose is :seek(_) | :check(_)
  }

  // It's a success exactly when these readings are within every tolerance.
  claim if succeeds {
    (@status is :finished(:calibrated(_))) == is_on_target(@targets, readings)
  }

  // The best is this very trial if it's better, and otherwise stays as it was.
  claim if succeeds and was.status is :waiting(asked) {
    if was.is_bettered_by(readings) {
      @best is some(kept)
        and kept.setting == asked.setting
        and identical(kept.readings, readings)
        and identical(kept.error, error_of(misses_of(@targets, readings)))
    } else {
      identical(@best, was.best)
    }
  }

  // Whatever counts as better, the best is never lost, and its error never rises short of success.
  claim if was.best is some(earlier) {
    @best is some(kept)
      and (identical(kept, earlier)
        or kept.error < earlier.error
        or @status is :finished(:calibrated(_)))
  }

  // The compromise is this very trial if it's ahead, and otherwise stays as it was.
  claim if succeeds and was.status is :waiting(asked) {
    if was.is_overtaken_by(readings) {
      @compromise is some(kept)
        and kept.setting == asked.setting
        and identical(kept.readings, readings)
        and identical(kept.error, error_of(misses_of(@targets, readings)))
    } else {
      identical(@compromise, was.compromise)
    }
  }

  // No trial takes the compromise from one that met more of some rank's targets, unless it's closer
  // at that rank or ahead at an earlier one.
  claim if succeeds and was.compromise is some(earlier) and was.is_overtaken_by(readings) {
    gives_up_nothing_met(@targets, readings, earlier.readings)
  }

  // A trial that's no better shrinks the reach, and only a better move ever widens it.
  claim if succeeds and was.status is :waiting(asked) and was.best is some(kept) {
    is_better = was.is_bettered_by(readings)
    match asked.purpose {
      _ if is_on_target(@targets, readings) => @reaches_no_further(was)
      :move => @course.search.follows(
        was.course.search, @knobs, kept.setting, asked.setting, :move, is_better,
      )
      :nudge(k) => @course.search.follows(
        was.course.search,
        @knobs,
        kept.setting,
        asked.setting,
        :nudge(k),
        is_better,
      )
      :start | :seek(_) | :check(_) => @reaches_no_further(was)
    }
  }

  // Seeking's own reach follows the same rules, by whether the trial is ahead of the compromise.
  claim if succeeds and was.status is :waiting(asked) and asked.purpose is :seek(step) {
    was.compromise is some(kept)
      and was.course.stage is :seeking(earlier)
      and if @course.stage is :seeking(seeking) {
        is_on_target(@targets, readings)
          or seeking.search.follows(
            earlier.search,
            @knobs,
            kept.setting,
            asked.setting,
            step,
            was.is_overtaken_by(readings),
          )
      }
  }

  :waiting(trial) = copy @status else fail :already_finished
  if readings.size != @targets.size { fail :wrong_count }
  for t, target in @targets {
    if not target.can_use(readings[t]) { fail :unusable(target.name) }
  }

  misses = misses_of(@targets, readings)
  measured = Measurement { setting: trial.setting, readings, error: error_of(misses) }
  @trial_count += 1
  @history.push(measured)
  var compromise = copy measured
  if @compromise is some(before) {
    has_overtaken = is_ahead(@targets, readings, before.readings)
    if not has_overtaken { compromise = before }
    if trial.purpose is :seek(step) {
      @course.learn(@knobs, @targets, before, measured, step, has_overtaken)
    }
  }

  if meets_all(@targets, readings) {
    @best = measured
    @compromise = compromise
    @status = :finished(:calibrated(measured))
    return
  }

  var best = copy measured
  if @best is some(before) {
    is_better = measured.is_better_than(before)
    if not is_better { best = before }
    match trial.purpose {
      :move => @course.learn(@knobs, @targets, before, measured, :move, is_better)
      :nudge(k) => @course.learn(@knobs, @targets, before, measured, :nudge(k), is_better)
      :check(check) => @course.learn(@knobs, @targets, before, measured, check.step, is_better)
      :start | :seek(_) => {}
    }
  }

  @status = @course.next_status(@knobs, @targets, best, compromise, @history)
  @best = best
  @compromise = compromise
}

// Runs a whole calibration, and calls `measure` for the readings at each setting.
pub fn Calibrator.run<E>(edit self, measure: fn([Value]) -> List<F64> fails E) -> Outcome
    fails BadReadings | E {
  spec was = old self

  claim if succeeds { @status is :finished(outcome) and identical(result, outcome) }
  claim identical(@knobs, was.knobs) and identical(@targets, was.targets)

  // A success is the last setting that `measure` was given, with the readings that it returned.
  claim if succeeds and was.status is :waiting(_) and result is :calibrated(found) {
    last take_readings(setting) returned readings
      and setting == found.setting
      and identical(readings, found.readings)
      and is_on_target(was.targets, readings)
  }

  // The equipment is never given a setting that a knob doesn't allow, or touched after a success.
  claim before take_readings(setting, _) { allows_all(old @knobs, setting) }
  claim before take_readings {
    every take_readings returned readings { not is_on_target(old @targets, readings) }
  }

  // So only the last readings could have been a success, and it doesn't give up on one.
  claim if succeeds and was.status is :waiting(_) and result is :stuck(_) {
    last take_readings returned readings and not is_on_target(was.targets, readings)
  }

  claim if was.status is :finished(_) {
    take_readings never called and succeeds and identical(self, was)
  }

  loop {
    match @status {
      :waiting(trial) => @record(take_readings(trial.setting, measure))
      :finished(outcome) => return outcome
    }
  }
}

// A claim can't ask about a closure's calls, so `run` makes them all through this.
fn take_readings<E>(setting: [Value], measure: fn([Value]) -> List<F64> fails E) -> List<F64>
    fails E {
  measure(setting)
}

fn repeated(names: [Text]) -> Text? {
  claim (result is none) == every i, name in names {
    every j in 0..i { names[j] != name }
  }

  var seen = Set<Text>()
  for at, name in names {
    invariant every other: Text { seen.has(other) == names[..at].has(other) }

    if seen.has(name) { return name }
    seen.add(name)
  }

  none
}

// The claims above are written in these terms.

pub spec fn Calibrator.is_bettered_by(self, readings: [F64]) -> Bool {
  best = @best else return true
  readings.size == @targets.size
    and (is_on_target(@targets, readings) or error_of(misses_of(@targets, readings)) < best.error)
}

pub spec fn Calibrator.is_overtaken_by(self, readings: [F64]) -> Bool {
  compromise = @compromise else return true
  readings.size == @targets.size and is_ahead(@targets, readings, compromise.readings)
}

pub spec fn Calibrator.reaches_no_further(self, was: Calibrator) -> Bool {
  @course.search.reaches_no_further(was.course.search)
}

// Whether seeking has ended for good, or else is held to half of the move from `from` to `to`.
pub spec fn Calibrator.seeks_half_or_less(self, from: [Value], to: [Value]) -> Bool {
  :waiting(trial) = @status else return true
  :seeking(seeking) = @course.stage else return trial.purpose is :check(_)
  every k, knob in @knobs {
    is_half_or_less(seeking.search.reach.distances[k].units, knob, @knobs, from, to)
  }
}

pub spec fn Calibrator.is_held_to(self, k: Int, limit: Int) -> Bool {
  0 <= k < @knobs.size and @course.search.reach.distances[k].units <= limit
}
