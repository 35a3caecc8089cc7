// Works out why a search gave up. The model says which targets to suspect, and they're only named
// once real trials have failed to meet them.

import ./check { Check }
import ./closeup { Closeup, Verdict, is_worth_a_check }
import ./evidence { Evidence }
import ./focus { Focus }
import ./knob { Knob, allows_all }
import ./measurement { Measurement, misses_any }
import ./model { Model }
import ./obstacles { Obstacle, is_fair_to_increments, obstacle_of, remaining_after }
import ./search { Attempt }
import ./strategy { Step }
import ./survey { Survey }
import ./target { Target }

// It takes the targets by rank, and keeps each that can be met along with those kept so far. Each
// of the others gets an obstacle, in which it's the last target named.
pub type Inquiry {
  stage: Stage = :opening,
  evidence: Evidence,
  order: List<Int>,               // the targets' positions, by rank and then as declared
  findings: List<Finding> = [],   // one for each of those that it has come to
  checked: List<List<Int>> = [],  // the targets of each check that has been started
  verdict: Verdict? = none,       // on the increments, for the targets that last remained
  pub readonly survey: Survey,
}

// They come in this order, with any number of checks. A trial can happen to clear some suspects,
// and checks may then follow a close look, but nothing follows the survey.
type Stage = opening | checking(Check) | looking_closely(Closeup) | surveying

type Finding = kept | suspected(List<Int>)

pub data CheckAttempt { chosen: List<Int>, attempt: Attempt }

// `slopes` are the search's last, and `gave_up_at` was its best, which is near where it took them.
pub fn Inquiry.new(
  knobs: [Knob],
  targets: [Target],
  slopes: Model,
  gave_up_at: Measurement,
) -> Inquiry {
  claim result.fits(knobs)

  Inquiry {
    evidence: Evidence(slopes, knobs, targets, gave_up_at),
    order: List.filled_by(targets.size, t => t).sorted_by(t => targets[t].rank),
    survey: Survey(slopes, gave_up_at.setting),
  }
}

// Returns the next trial, or none once it's ready to give its obstacles. `history` has every trial.
pub fn Inquiry.propose(
  edit self,
  knobs: [Knob],
  targets: [Target],
  best: Measurement,
  history: [Measurement],
) -> CheckAttempt? {
  spec is_sound = (old self).fits(knobs) and allows_all(knobs, best.setting)

  claim if is_sound { @fits(knobs) }
  claim if is_sound and result is some(next) { allows_all(knobs, next.attempt.setting) }
  claim if result is none { @is_upheld_by(history, targets) }

  loop {
    if @propose_in_stage(knobs, targets, best, history) is some(next) { return next }
    if @stage is :surveying { break }
    @stage = @next_stage(knobs, targets, best, history)
  }

  // The survey may have cleared some suspects. No move may follow it, so new ones go unchecked.
  @drop_disproved(targets, history)
  while @findings.size < targets.size { @findings.push(@next_finding(targets, history)) }
  none
}

// Returns none once the stage has ended.
fn Inquiry.propose_in_stage(
  edit self,
  knobs: [Knob],
  targets: [Target],
  best: Measurement,
  history: [Measurement],
) -> CheckAttempt? {
  spec is_sound = (old self).fits(knobs) and allows_all(knobs, best.setting)

  claim if is_sound { @fits(knobs) }
  claim if is_sound and result is some(next) { allows_all(knobs, next.attempt.setting) }

  match edit @stage {
    :opening => none
    :checking(check) => {
      attempt = try check.propose(knobs)
      CheckAttempt { chosen: check.focus.chosen, attempt }
    }
    :looking_closely(closeup) => {
      attempt = try closeup.propose(knobs, targets, history)
      CheckAttempt { chosen: closeup.focus.chosen, attempt }
    }
    :surveying => {
      attempt = try @survey.propose(knobs, best.setting)
      CheckAttempt { chosen: List.filled_by(targets.size, t => t), attempt }
    }
  }
}

// Returns what follows the stage that has just ended: a check of the next suspects, or else
// whatever it takes to judge the increments, or else the survey.
fn Inquiry.next_stage(
  edit self,
  knobs: [Knob],
  targets: [Target],
  best: Measurement,
  history: [Measurement],
) -> Stage {
  claim if (old self).fits(knobs) and allows_all(knobs, best.setting) {
    @fits(knobs) and result.fits(knobs)
  }

  if @stage is :looking_closely(closeup) { @verdict = closeup.verdict(knobs) }
  if @next_to_check(targets, history) is some(suspects) {
    return @begin_check(knobs, targets, suspects, best)
  }

  remaining = remaining_after(@named(targets, history), targets)
  if not has_met(history, targets, remaining) and @verdict?.chosen != remaining {
    return @judge_increments(knobs, targets, remaining, best)
  }

  :surveying
}

// Returns the next stage toward a verdict on the increments, for the `remaining` targets. A close
// look only follows trials that were aimed at just those, so it may need a check first.
fn Inquiry.judge_increments(
  edit self,
  knobs: [Knob],
  targets: [Target],
  remaining: [Int],
  best: Measurement,
) -> Stage {
  claim if (old self).fits(knobs) and allows_all(knobs, best.setting) {
    @fits(knobs) and result.fits(knobs)
  }

  if @stage is :checking(ended) and ended.focus.chosen == remaining {
    return @begin_close_look(knobs, ended.focus, ended.slopes())
  }

  focus = Focus(targets, remaining, best)
  slopes = @evidence.model().narrowed(remaining)

  // With no suspects, all the targets remain, and the search was aimed at those.
  if @findings.all(finding => finding is :kept) { return @begin_close_look(knobs, focus, slopes) }

  by_rank = @order.filter(t => remaining.has(t))
  if not @has_aimed_at(by_rank, targets) and is_worth_a_check(knobs, focus, slopes) {
    return @begin_check(knobs, targets, by_rank, best)
  }

  @skip_close_look(knobs, remaining, slopes)
}

fn Inquiry.begin_check(
  edit self,
  knobs: [Knob],
  targets: [Target],
  chosen: [Int],
  best: Measurement,
) -> Stage {
  claim if allows_all(knobs, best.setting) { result.fits(knobs) }

  @checked.push(chosen)
  :checking(Check(knobs, Focus(targets, chosen.sorted(), best), @evidence.model()))
}

fn Inquiry.begin_close_look(edit self, knobs: [Knob], focus: Focus, slopes: Model) -> Stage {
  closeup =
    Closeup.open(knobs, focus, slopes) else return @skip_close_look(knobs, focus.chosen, slopes)
  :looking_closely(closeup)
}

fn Inquiry.skip_close_look(edit self, knobs: [Knob], chosen: [Int], slopes: Model) -> Stage {
  @verdict = Verdict.without_nudges(knobs, chosen, slopes)
  :surveying
}

// `best` is from before the trial that was `measured`.
pub fn Inquiry.learn(
  edit self,
  knobs: [Knob],
  targets: [Target],
  best: Measurement,
  measured: Measurement,
  step: Step,
) {
  claim if (old self).fits(knobs) and allows_all(knobs, measured.setting) { @fits(knobs) }

  match edit @stage {
    :opening => panic("the opening has no trials")
    :checking(check) => check.learn(knobs, measured, step)
    :looking_closely(closeup) => closeup.learn(measured)
    :surveying => {
      :nudge(k) = step else panic("the survey only nudges")
      @survey.learn(knobs, targets, best, measured, k)
    }
  }
}

// Adds findings until one has suspects that haven't been checked, and returns those.
fn Inquiry.next_to_check(edit self, targets: [Target], history: [Measurement]) -> List<Int>? {
  claim @is_upheld_by(history, targets)
  claim identical(@stage, old @stage) and identical(@verdict, old @verdict)

  @drop_disproved(targets, history)
  while @findings.size < targets.size {
    finding = @next_finding(targets, history)
    @findings.push(finding)
    if finding is :suspected(chosen) and not @has_aimed_at(chosen, targets) { return chosen }
  }

  none
}

// One check can happen to meet the targets of an earlier one. Later findings rest on that one.
fn Inquiry.drop_disproved(edit self, targets: [Target], history: [Measurement]) {
  disproved = @findings.find_where(finding => {
    finding is :suspected(chosen) and has_met(history, targets, chosen)
  })

  if disproved is some(t) { @findings.truncate(t) }
}

// The search itself was aimed at all the targets together.
fn Inquiry.has_aimed_at(self, chosen: [Int], targets: [Target]) -> Bool {
  chosen.size == targets.size or @checked.has(chosen)
}

fn Inquiry.next_finding(self, targets: [Target], history: [Measurement]) -> Finding {
  claim result.is_upheld_by(history, targets)

  t = @order[@findings.size]
  kept =
    List.filled_by(@findings.size, i => i).filter(i => @findings[i] is :kept).map(i => @order[i])
  fewest = @evidence.suspects(t, kept) else return :kept
  if not has_met(history, targets, fewest) { return :suspected(fewest) }

  // The model has been shown wrong about these, and trying each other group in turn could take a
  // check for every subset. So this may have a target to spare.
  together = kept + [t]
  if has_met(history, targets, together) { :kept } else { :suspected(together) }
}

pub fn Inquiry.obstacles(
  self,
  knobs: [Knob],
  targets: [Target],
  history: [Measurement],
) -> List<Obstacle> {
  claim not result.is_empty()
  claim every obstacle in result { obstacle.was_never_passed(history, targets) }
  claim if @is_upheld_by(history, targets) {
    every obstacle in result { obstacle.is_upheld_by(history, targets) }
  }

  claim if @fits(knobs) { is_fair_to_increments(result, knobs, targets, history) }

  var found = @named(targets, history)
  remaining = remaining_after(found, targets)
  if @verdict is some(verdict)
      and verdict.chosen == remaining
      and verdict.is_blaming(knobs, targets, history)
      and not has_met(history, targets, remaining) {
    found.push(:coarse_increments)
  }

  if found.is_empty() { [:unpredictable] } else { found }
}

// Returns what there is to say of the targets that are suspected.
fn Inquiry.named(self, targets: [Target], history: [Measurement]) -> List<Obstacle> {
  claim not result.has(:coarse_increments)
  claim every obstacle in result { obstacle.was_never_passed(history, targets) }
  claim if @is_upheld_by(history, targets) {
    every obstacle in result { obstacle.is_upheld_by(history, targets) }
  }

  var found = List<Obstacle>()
  for finding in @findings {
    :suspected(chosen) = finding else continue
    was_tried = @has_aimed_at(chosen, targets)
    found.push_unique(
      if was_tried { obstacle_of(targets, chosen, history) } else { :unpredictable }
    )
  }

  found
}

// Whether any one trial met all the chosen targets.
fn has_met(history: [Measurement], targets: [Target], chosen: [Int]) -> Bool {
  claim result or every tried in history { misses_any(targets, chosen, tried.readings) }

  history.any(tried => chosen.all(t => targets[t].is_met_by(tried.readings[t])))
}

// The claims are written in these terms.

pub spec fn Inquiry.fits(self, knobs: [Knob]) -> Bool {
  @stage.fits(knobs) and if @verdict is some(verdict) { verdict.fits(knobs) }
}

spec fn Stage.fits(self, knobs: [Knob]) -> Bool {
  match self {
    :checking(check) => check.fits(knobs)
    :looking_closely(closeup) => closeup.fits(knobs)
    :opening | :surveying => true
  }
}

pub spec fn Inquiry.is_upheld_by(self, history: [Measurement], targets: [Target]) -> Bool {
  every finding in @findings { finding.is_upheld_by(history, targets) }
}

spec fn Finding.is_upheld_by(self, history: [Measurement], targets: [Target]) -> Bool {
  :suspected(chosen) = self else return true
  every tried in history { misses_any(targets, chosen, tried.readings) }
}
