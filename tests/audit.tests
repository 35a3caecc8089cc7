// Runs a calibration, and checks every trial against the spec's rules with its own arithmetic.

import calibrator {
  Calibrator, CheckStep, Knob, Measurement, Obstacle, Outcome, Purpose, Report, Step, Target, Trial,
  Value,
}

// Far more than any test needs, so a calibration that gets this far isn't going to end.
const too_many_trials = 1000

pub data Run {
  outcome: Outcome,
  compromise: Measurement,
  trial_count: Int,
  seek_count: Int,
  check_count: Int,
  is_best_a_check: Bool,
}

// The trials that were made before the search gave up.
pub fn Run.search_count(self) -> Int { @trial_count - @seek_count - @check_count }

// Returns the report of a small rig that ends stuck, which mustn't take many trials.
pub fn report_of(knobs: [Knob], targets: [Target], measure: fn([F64]) -> List<F64>) -> Report {
  run = audited(knobs, targets, measure)
  expect run.trial_count <= 30
  :stuck(report) = run.outcome else panic("the targets can't be met")
  report
}

// A trial, with the best and the compromise once it was recorded.
data Entry { purpose: Purpose, measured: Measurement, best: Measurement, compromise: Measurement }

// How large a search's next move may be. `shares` has the share of its range for each knob.
type Limits { shares: List<F64>, largest_next_move: F64 = 1.0 }

// A check, with its best trial for its own targets.
type Check { names: List<Text>, setting: List<Value>, error: F64, limits: Limits }

// A check's nudge that's aimed at all the targets.
data LastNudge { knob: Int, from: List<Value> }

pub fn audited(knobs: [Knob], targets: [Target], measure: fn([F64]) -> List<F64>) -> Run {
  var calibration = Calibrator(knobs, targets), log = List<Entry>()
  while calibration.status is :waiting(trial) {
    expect calibration.trial_count < too_many_trials
    expect (trial.purpose is :start) == (calibration.best is none)
    audit_setting(knobs, trial)
    log.push(recorded(edit calibration, trial, measure(trial.setting.map(value => F64(value)))))
  }

  :finished(outcome) = calibration.status else panic("no trial is waiting")
  audit_order(targets, log)
  audit_best(targets, log)
  audit_compromise(targets, log)
  audit_moves(knobs, targets, log)
  audit_last_nudges(knobs, targets, log, outcome)
  checks = audited_checks(knobs, targets, log)
  if outcome is :stuck(report) {
    audit_report(calibration, report, log.map(entry => entry.measured), checks)
  }

  last = log[log.size - 1]
  Run {
    outcome,
    compromise: last.compromise,
    trial_count: calibration.trial_count,
    seek_count: log.count(entry => entry.purpose is :seek(_)),
    check_count: log.count(entry => entry.purpose is :check(_)),
    is_best_a_check: log.first_where(entry => entry.best == last.best)?.purpose is some(:check(_)),
  }
}

fn audit_setting(knobs: [Knob], trial: Trial) {
  expect trial.setting.size == knobs.size
  expect trial.purpose is not :start or trial.setting == knobs.map(knob => knob.start)
  for k, value in trial.setting {
    expect knobs[k].low <= value <= knobs[k].high
    expect (value - knobs[k].low) % knobs[k].increment == 0
  }
}

fn recorded(edit calibration: Calibrator, trial: Trial, readings: [F64]) -> Entry {
  calibration.record(readings)
  error = error_of(calibration.targets, readings)
  expect (calibration.status is :finished(:calibrated(_))) == (error == 0.0)
  Entry {
    purpose: trial.purpose,
    measured: Measurement { setting: trial.setting, readings, error },
    best: calibration.best else panic("a trial has been recorded"),
    compromise: calibration.compromise else panic("a trial has been recorded"),
  }
}

// The search comes first, then any seeking, then checks of some targets, and then those of all.
fn audit_order(targets: [Target], log: [Entry]) {
  stages = log.map(entry => match entry.purpose {
    :start | :nudge(_) | :move => 0
    :seek(_) => 1
    :check(aim) => if is_aimed_at_all(aim, targets) { 3 } else { 2 }
  })

  expect stages.is_sorted()
  if log.any(entry => entry.purpose is :seek(_)) {
    expect targets.any(target => target.rank != targets[0].rank)
  }
}

fn is_aimed_at_all(aim: CheckStep, targets: [Target]) -> Bool {
  aim.targets == List.filled_by(targets.size, t => t)
}

fn audit_best(targets: [Target], log: [Entry]) {
  expect log[0].best == log[0].measured
  for n in 1..log.size {
    (before, entry) = (log[n - 1].best, log[n])
    if entry.measured.error < error_of(targets, before.readings) {
      expect entry.best == entry.measured

      // However the error is worked out, a trial that brings no reading closer can't be better.
      expect is_any_closer(targets, entry.measured.readings, before.readings)
    } else {
      expect entry.best == before
    }
  }
}

fn audit_compromise(targets: [Target], log: [Entry]) {
  var closest = F64.infinity()
  for n, entry in log {
    readings = entry.measured.readings
    is_new = n == 0 or is_ahead(targets, readings, log[n - 1].compromise.readings)
    expect entry.compromise == if is_new { entry.measured } else { log[n - 1].compromise }

    // Small losses never add up.
    closest = min(closest, first_distance(targets, readings))
    expect first_distance(targets, entry.compromise.readings) - closest <= 0.001
  }
}

// The search and seeking each keep to their own limits.
fn audit_moves(knobs: [Knob], targets: [Target], log: [Entry]) {
  var search = Limits(knobs), seeking = Limits(knobs)
  for n in 1..log.size {
    (best, compromise, tried) = (log[n - 1].best, log[n - 1].compromise, log[n].measured)
    is_better = tried.error < error_of(targets, best.readings)
    match log[n].purpose {
      :nudge(k) => search.audit(knobs, best.setting, tried.setting, :nudge(k), is_better)
      :move => search.audit(knobs, best.setting, tried.setting, :move, is_better)
      :seek(step) => {
        has_overtaken = is_ahead(targets, tried.readings, compromise.readings)
        seeking.audit(knobs, compromise.setting, tried.setting, step, has_overtaken)
      }
      :check(aim) if is_aimed_at_all(aim, targets) =>
        search.audit(knobs, best.setting, tried.setting, aim.step, is_better)
      :start | :check(_) => {}
    }
  }
}

// Returns the checks that were aimed at just some of the targets.
fn audited_checks(knobs: [Knob], targets: [Target], log: [Entry]) -> List<Check> {
  var checks = List<Check>()
  for n, entry in log {
    :check(aim) = entry.purpose else continue
    if is_aimed_at_all(aim, targets) { continue }
    expect aim.targets.is_sorted()
    aimed_at = aim.targets.map(t => targets[t])
    names = names_by_rank(aimed_at)
    if checks.last()?.names != names {
      // No check is wasted on what's already known.
      expect 0 < names.size < targets.size and checks.all(check => check.names != names)
      expect not log[..n].any(earlier => meets(targets, names, earlier.measured.readings))
      from = log[n - 1].best
      at_start = error_of(aimed_at, aim.targets.map(t => from.readings[t]))
      checks.push(Check { names, setting: from.setting, error: at_start, limits: Limits(knobs) })
    }

    own_error = error_of(aimed_at, aim.targets.map(t => entry.measured.readings[t]))
    checks[checks.size - 1].audit(knobs, entry.measured.setting, own_error, aim.step)
  }

  checks
}

fn Check.audit(edit self, knobs: [Knob], setting: [Value], error: F64, step: Step) {
  expect @error > 0.0
  @limits.audit(knobs, @setting, setting, step, error < @error)
  if error < @error {
    @setting = setting
    @error = error
  }
}

fn Limits.new(knobs: [Knob]) -> Limits { Limits { shares: knobs.map(_ => 1.0) } }

fn Limits.audit(edit self, knobs: [Knob], from: [Value], to: [Value], step: Step, is_better: Bool) {
  size = size_of(knobs, from, to)
  expect size > 0.0
  match step {
    :nudge(nudged) => {
      for k, value in to { expect k == nudged or value == from[k] }
      if not is_better {
        least = min(@shares[nudged], share_of(knobs[nudged], knobs[nudged].increment))
        @shares[nudged] = max(@shares[nudged] * 0.875, least)
      }
    }
    :move => {
      expect size <= @largest_next_move * (1.0 + 1e-12)
      @largest_next_move = if is_better { 1.0 } else { size / 2.0 }
      for k, edit limit in @shares {
        expect share_of(knobs[k], to[k] - from[k]) <= limit * (1.0 + 1e-12)
        earned = max(min(2.0 * size, 1.0), share_of(knobs[k], knobs[k].increment))
        limit = if is_better { max(limit, earned) } else { min(limit, size / 2.0) }
      }
    }
  }
}

// Nudges inward come last. If no target is named, a close look at the increments may come before,
// which takes the knobs in order.
fn audit_last_nudges(knobs: [Knob], targets: [Target], log: [Entry], outcome: Outcome) {
  nudges = last_nudges(targets, log)
  searched = log.count(entry => entry.purpose is :start | :nudge(_) | :move)
  gave_up_at = log[searched - 1].best.setting
  may_look_closely = not (outcome is :stuck(report) and not named_by(report).is_empty())

  // No limit goes by slopes that seeking or a check has left behind.
  limits: List<Int> = match outcome {
    :stuck(report) if report.best.setting != gave_up_at => at_one_end(knobs, report.best.setting)
    else => []
  }

  expect List.filled_by(if may_look_closely { nudges.size + 1 } else { 1 }, n => n).any(n => {
    (close, inward) = (nudges[..n], nudges[n..])
    close.map(nudge => nudge.knob).is_sorted()
      and are_once_each(inward)
      and inward.all(
        nudge => nudge.from != gave_up_at and at_one_end(knobs, nudge.from).has(nudge.knob)
      )
      and limits.all(k => inward.any(nudge => nudge.knob == k))
  })
}

fn last_nudges(targets: [Target], log: [Entry]) -> List<LastNudge> {
  var nudges = List<LastNudge>()
  for n, entry in log {
    if entry.purpose is :check(aim) and is_aimed_at_all(aim, targets) {
      :nudge(k) = aim.step else panic("no check moves toward all the targets")
      nudges.push(LastNudge { knob: k, from: log[n - 1].best.setting })
    }
  }

  nudges
}

fn are_once_each(nudges: [LastNudge]) -> Bool {
  Set.of(nudges.map(nudge => nudge.knob)).size == nudges.size
}

fn audit_report(calibration: Calibrator, report: Report, history: [Measurement], checks: [Check]) {
  expect calibration.best == report.best and not report.obstacles.is_empty()
  (knobs, targets) = (calibration.knobs, calibration.targets)
  expect report.missed == missed_by(targets, report.best.readings) and not report.missed.is_empty()
  expect report.limits.map(limit => "{limit.knob} {limit.end.name}")
    == limits_at(knobs, report.best.setting)

  compromise = report.compromise
  expect calibration.compromise is some(kept)
    and compromise.setting == kept.setting
    and compromise.readings == kept.readings
  expect compromise.missed == missed_by(targets, compromise.readings)
  expect compromise.limits.map(limit => "{limit.knob} {limit.end.name}")
    == limits_at(knobs, compromise.setting)
  expect report.ranks_differ == targets.any(target => target.rank != targets[0].rank)
  expect report.ranks_differ or calibration.compromise == calibration.best

  if report.obstacles.has(:coarse_increments) {
    expect report.obstacles.find(:coarse_increments) == report.obstacles.size - 1
    expect not history.any(tried => meets(targets, remaining_of(targets, report), tried.readings))
  }

  if report.obstacles.has(:coarse_increments) and knobs is [knob] and targets is [target] {
    expect history.any(a => history.any(b => {
      (a.setting[0] - b.setting[0]).abs() == knob.increment
        and a.readings[0] < target.value < b.readings[0]
    }))
  }

  for names in named_by(report) {
    expect not history.any(tried => meets(calibration.targets, names, tried.readings))
    expect names == names_by_rank(calibration.targets.filter(target => names.has(target.name)))
    expect names.size == calibration.targets.size
      or checks.any(check => check.names == names)
      or calibration.knobs.all(knob => knob.high - knob.low < knob.increment)
  }
}

fn missed_by(targets: [Target], readings: [F64]) -> List<Text> {
  var missed = List<Text>()
  for t, target in targets {
    if not is_met(target, readings[t]) { missed.push(target.name) }
  }

  missed
}

fn limits_at(knobs: [Knob], setting: [Value]) -> List<Text> {
  var limits = List<Text>()
  for k, knob in knobs {
    if setting[k] == knob.low { limits.push("{knob.name} low") }
    if knob.high - setting[k] < knob.increment { limits.push("{knob.name} high") }
  }

  limits
}

fn names_by_rank(targets: [Target]) -> List<Text> {
  targets.sorted_by(target => target.rank).map(target => target.name)
}

// Returns the positions of the knobs that are at a limit and can be turned away from it.
fn at_one_end(knobs: [Knob], setting: [Value]) -> List<Int> {
  List.filled_by(knobs.size, k => k).filter(k => {
    (setting[k] == knobs[k].low) != (knobs[k].high - setting[k] < knobs[k].increment)
  })
}

// Returns each group of targets that a report says can't be met.
pub fn named_by(report: Report) -> List<List<Text>> { report.obstacles.filter_map(names_in) }

// Returns the targets that are left once the last of each such group is given up.
pub fn remaining_of(targets: [Target], report: Report) -> List<Text> {
  targets
    .map(target => target.name)
    .filter(name => named_by(report).all(names => names.last() != name))
}

// Returns the targets that an obstacle says can't be met, if it's one that names any.
pub fn names_in(obstacle: Obstacle) -> List<Text>? {
  match obstacle {
    :out_of_reach(name) => [name]
    :conflict(names) => names
    :coarse_increments | :unpredictable => none
  }
}

pub fn meets(targets: [Target], names: [Text], readings: [F64]) -> Bool {
  for t, target in targets {
    if names.has(target.name) and not is_met(target, readings[t]) { return false }
  }

  true
}

fn is_met(target: Target, reading: F64) -> Bool {
  allowance = min(1e-15 * (target.value.abs() + target.tolerance), target.tolerance / 1000.0)
  (reading - target.value).abs() - target.tolerance <= allowance
}

pub fn error_of(targets: [Target], readings: [F64]) -> F64 {
  var error = 0.0
  for t, target in targets {
    tolerances = (readings[t] - target.value).abs() / target.tolerance
    if not is_met(target, readings[t]) { error += (tolerances - 1.0) * (tolerances - 1.0) }
  }

  error
}

pub fn is_ahead(targets: [Target], readings: [F64], other: [F64]) -> Bool {
  ranks = targets.map(target => target.rank).sorted()
  for rank in ranks {
    own = error_at(rank, targets, readings)
    others = error_at(rank, targets, other)
    if rank == ranks.last() { return own < others }
    if not round_alike(own.sqrt(), others.sqrt()) { return own < others }
    lead = met_at(rank, targets, readings) - met_at(rank, targets, other)
    if lead != 0 { return lead > 0 }
  }

  false
}

fn met_at(rank: Int, targets: [Target], readings: [F64]) -> Int {
  List
    .filled_by(targets.size, t => t)
    .count(t => targets[t].rank == rank and is_met(targets[t], readings[t]))
}

// Two distances round alike unless a half lies between them, or is the greater of them.
fn round_alike(a: F64, b: F64) -> Bool {
  if (a - b).abs() > 0.002 { return false }
  base = min(a, b).floor()
  ((a - base) * 1000.0 + 0.5).floor() == ((b - base) * 1000.0 + 0.5).floor()
}

// Returns how many tolerances the readings are off at the first rank, with no rounding.
fn first_distance(targets: [Target], readings: [F64]) -> F64 {
  rank = targets.map(target => target.rank).min() else panic("there are targets")
  error_at(rank, targets, readings).sqrt()
}

pub fn error_at(rank: Int, targets: [Target], readings: [F64]) -> F64 {
  chosen = List.filled_by(targets.size, t => t).filter(t => targets[t].rank == rank)
  error_of(chosen.map(t => targets[t]), chosen.map(t => readings[t]))
}

fn is_any_closer(targets: [Target], readings: [F64], earlier: [F64]) -> Bool {
  for t, target in targets {
    if (readings[t] - target.value).abs() < (earlier[t] - target.value).abs() { return true }
  }

  false
}

fn size_of(knobs: [Knob], from: [Value], to: [Value]) -> F64 {
  var size = 0.0
  for k, knob in knobs { size = max(size, share_of(knob, to[k] - from[k])) }
  size
}

fn share_of(knob: Knob, turn: Value) -> F64 {
  if turn == 0 { 0.0 } else { F64(turn).abs() / F64(knob.high - knob.low) }
}
