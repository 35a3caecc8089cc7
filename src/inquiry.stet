// Works out why a search gave up. The model says which targets to suspect, and they're only named
// once real trials have failed to meet them.

import ./check { Check }
import ./closeup { Closeup, Verdict, is_worth_a_check }
import ./evidence { Evidence }
import ./focus { Focus }
import ./knob { Knob, Value, allows_all }
import ./measurement { Measurement, misses_any }
import ./model { Model }
import ./obstacles { Obstacle, is_fair_to_increments, obstacle_of, remaining_after }
import ./search { Attempt }
import ./strategy { Step }
import ./survey { Survey }
import ./target { Target }

// It takes the targets by rank, and keeps each that can be met along with those kept so far. Each
// of the others gets an obstacle, in which it's the last target named.
pub type Inquiry {
  evidence: Evidence,
  order: List<Int>,               // the targets' positions, by rank and then as declared
  findings: List<Finding> = [],   // one for each of those that it has come to
  checked: List<List<Int>> = [],  // the targets of each check that has been started
  check: Check? = none,           // the latest of those, until it ends
  closeup: Closeup? = none,       // of the targets that remain once the others are given up
  verdict: Verdict? = none,       // on the increments, for those targets
  pub readonly survey: Survey,    // which comes after them all
}

type Finding = kept | suspected(List<Int>)

pub data CheckAttempt { chosen: List<Int>, attempt: Attempt }

pub fn Inquiry.new(take evidence: Evidence, targets: [Target], gave_up_at: [Value]) -> Inquiry {
  order = List.filled_by(targets.size, t => t).sorted_by(t => targets[t].rank)
  Inquiry { survey: Survey(evidence.model(), gave_up_at), evidence, order }
}

// Returns the next step of a check, or none once every obstacle has been tried and the survey is
// done. `history` has every trial.
pub fn Inquiry.propose(
  edit self,
  knobs: [Knob],
  targets: [Target],
  best: Measurement,
  history: [Measurement],
) -> CheckAttempt? {
  spec is_sound = (old self).fits(knobs) and allows_all(knobs, best.setting)

  claim if is_sound and result is some(next) {
    @fits(knobs) and allows_all(knobs, next.attempt.setting)
  }

  claim if result is none { @is_upheld_by(history, targets) }

  loop {
    if edit @check is some(check) and check.propose(knobs) is some(attempt) {
      return CheckAttempt { chosen: check.focus.chosen, attempt }
    }

    if edit @closeup is some(closeup)
        and closeup.propose(knobs, targets, history) is some(attempt) {
      return CheckAttempt { chosen: closeup.focus.chosen, attempt }
    }

    if @closeup.take() is some(closeup) { @verdict = closeup.verdict(knobs) }
    ended = @check.take()
    if @next_to_check(targets, history) is some(chosen) {
      // No move may follow from the survey's nudges, so suspects that they turn up go unchecked.
      if not @survey.has_begun() { @begin_check(knobs, targets, chosen, best) }
      continue
    }

    remaining = remaining_after(@named(targets, history), targets)
    is_settled = has_met(history, targets, remaining) or @verdict?.chosen == remaining
    if is_settled or @survey.has_begun() { break }
    if ended is some(check) and check.focus.chosen == remaining {
      @look_closely(knobs, check.focus, check.slopes())
    } else {
      @suspect_increments(knobs, targets, remaining, best)
    }
  }

  nudge = try @survey.propose(knobs, best.setting)
  CheckAttempt { chosen: List.filled_by(targets.size, t => t), attempt: nudge }
}

fn Inquiry.begin_check(
  edit self,
  knobs: [Knob],
  targets: [Target],
  chosen: [Int],
  best: Measurement,
) {
  claim if (old self).fits(knobs) and allows_all(knobs, best.setting) { @fits(knobs) }

  @checked.push(chosen)
  @check = Check(knobs, Focus(targets, chosen.sorted(), best), @evidence.model())
}

// Asks the search's slopes whether the increments keep the `remaining` targets from being met. If
// so, a close look follows trials that were aimed at just those, so it may need a check first.
fn Inquiry.suspect_increments(
  edit self,
  knobs: [Knob],
  targets: [Target],
  remaining: [Int],
  best: Measurement,
) {
  claim if (old self).fits(knobs) and allows_all(knobs, best.setting) { @fits(knobs) }

  focus = Focus(targets, remaining, best)
  slopes = @evidence.model().narrowed(remaining)
  by_rank = @order.filter(t => remaining.has(t))
  if @findings.all(finding => finding is :kept) {
    @look_closely(knobs, focus, slopes)
  } else if not @has_aimed_at(by_rank, targets) and is_worth_a_check(knobs, focus, slopes) {
    @begin_check(knobs, targets, by_rank, best)
  } else {
    @verdict = Verdict.without_nudges(knobs, remaining, slopes)
  }
}

fn Inquiry.look_closely(edit self, knobs: [Knob], focus: Focus, slopes: Model) {
  @closeup = Closeup.open(knobs, focus, slopes)
  if @closeup is none {
    @verdict = Verdict.without_nudges(knobs, focus.chosen, slopes)
  }
}

// `best` is from before the trial that was `measured`.
pub fn Inquiry.learn(
  edit self,
  knobs: [Knob],
  targets: [Target],
  best: Measurement,
  measured: Measurement,
  step: Step,
) {
  claim if (old self).fits(knobs) and allows_all(knobs, measured.setting) { @fits(knobs) }

  if edit @check is some(check) {
    check.learn(knobs, measured, step)
    return
  }

  :nudge(k) = step else panic("only a check makes moves")
  if edit @closeup is some(closeup) {
    closeup.learn(measured)
  } else {
    @survey.learn(knobs, targets, best, measured, k)
  }
}

fn Inquiry.next_to_check(edit self, targets: [Target], history: [Measurement]) -> List<Int>? {
  claim @is_upheld_by(history, targets) and identical(@check, old @check)

  // One check can happen to meet the targets of an earlier one. Later findings rest on that one.
  disproved = @findings.find_where(finding => {
    finding is :suspected(chosen) and has_met(history, targets, chosen)
  })

  if disproved is some(t) { @findings.truncate(t) }
  while @findings.size < targets.size {
    finding = @next_finding(targets, history)
    @findings.push(finding)
    if finding is :suspected(chosen) and not @has_aimed_at(chosen, targets) { return chosen }
  }

  none
}

// The search itself was aimed at all the targets together.
fn Inquiry.has_aimed_at(self, chosen: [Int], targets: [Target]) -> Bool {
  chosen.size == targets.size or @checked.has(chosen)
}

fn Inquiry.next_finding(self, targets: [Target], history: [Measurement]) -> Finding {
  claim result.is_upheld_by(history, targets)

  t = @order[@findings.size]
  kept =
    List.filled_by(@findings.size, i => i).filter(i => @findings[i] is :kept).map(i => @order[i])
  fewest = @evidence.suspects(t, kept) else return :kept
  if not has_met(history, targets, fewest) { return :suspected(fewest) }

  // The model has been shown wrong about these, and trying each other group in turn could take a
  // check for every subset. So this may have a target to spare.
  together = kept + [t]
  if has_met(history, targets, together) { :kept } else { :suspected(together) }
}

pub fn Inquiry.obstacles(
  self,
  knobs: [Knob],
  targets: [Target],
  history: [Measurement],
) -> List<Obstacle> {
  claim not result.is_empty()
  claim every obstacle in result { obstacle.was_never_passed(history, targets) }
  claim if @is_upheld_by(history, targets) {
    every obstacle in result { obstacle.is_upheld_by(history, targets) }
  }

  claim is_fair_to_increments(result, knobs, targets, history)

  var found = @named(targets, history)
  remaining = remaining_after(found, targets)
  if @verdict is some(verdict)
      and verdict.chosen == remaining
      and verdict.is_blaming(knobs, targets, history)
      and not has_met(history, targets, remaining) {
    found.push(:coarse_increments)
  }

  if found.is_empty() { [:unpredictable] } else { found }
}

// Returns what there is to say of the targets that are suspected.
fn Inquiry.named(self, targets: [Target], history: [Measurement]) -> List<Obstacle> {
  claim not result.has(:coarse_increments)
  claim every obstacle in result { obstacle.was_never_passed(history, targets) }
  claim if @is_upheld_by(history, targets) {
    every obstacle in result { obstacle.is_upheld_by(history, targets) }
  }

  var found = List<Obstacle>()
  for finding in @findings {
    :suspected(chosen) = finding else continue
    was_tried = @has_aimed_at(chosen, targets)
    found.push_unique(
      if was_tried { obstacle_of(targets, chosen, history) } else { :unpredictable }
    )
  }

  found
}

// Whether any one trial met all the chosen targets.
fn has_met(history: [Measurement], targets: [Target], chosen: [Int]) -> Bool {
  claim result or every tried in history { misses_any(targets, chosen, tried.readings) }

  history.any(tried => chosen.all(t => targets[t].is_met_by(tried.readings[t])))
}

// The claims are written in these terms.

pub spec fn Inquiry.fits(self, knobs: [Knob]) -> Bool {
  (if @check is some(check) { check.fits(knobs) })
    and if @closeup is some(closeup) { closeup.fits(knobs) }
}

pub spec fn Inquiry.is_upheld_by(self, history: [Measurement], targets: [Target]) -> Bool {
  every finding in @findings { finding.is_upheld_by(history, targets) }
}

spec fn Finding.is_upheld_by(self, history: [Measurement], targets: [Target]) -> Bool {
  :suspected(chosen) = self else return true
  every tried in history { misses_any(targets, chosen, tried.readings) }
}
