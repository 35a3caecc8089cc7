// The stages of a calibration. It searches for a setting that meets every target. If that gives up
// and ranks differ, it seeks a better compromise. Then it checks what's in the way, and reports.

import ./inquiry { Inquiry }
import ./knob { Knob, allows_all }
import ./measurement { Measurement }
import ./obstacles { is_fair_to_increments }
import ./ranking { Ranking }
import ./ranks { ranks_of }
import ./report { report_on }
import ./search { Search }
import ./status { CheckStep, Purpose, Status, Trial }
import ./strategy { Step }
import ./target { Target }

// The search outlasts its stage, since each later one begins with its last slopes.
pub type Course { pub readonly search: Search, pub readonly stage: Stage = :searching }

pub type Stage = searching | seeking(Seeking) | checking(Inquiry)

// `gave_up_at` is the best that the search found. Seeking may find a better one far away, but the
// checks that follow need the one where the search's slopes hold.
pub data Seeking { search: Search, gave_up_at: Measurement }

pub fn Course.new(knobs: [Knob], target_count: Size) -> Course {
  Course { search: Search(knobs, target_count) }
}

// Returns the next trial, or a report once the last stage has ended. `history` has every trial.
pub fn Course.next_status(
  edit self,
  knobs: [Knob],
  targets: [Target],
  best: Measurement,
  compromise: Measurement,
  history: [Measurement],
) -> Status {
  proved require @fits(knobs)
  proved require allows_all(knobs, best.setting) and allows_all(knobs, compromise.setting)

  claim @fits(knobs) and @comes_after(old self)
  claim if result is :waiting(trial) {
    allows_all(knobs, trial.setting)
      and trial.purpose is not :start
      and @stage.asks_for(trial.purpose)
      and (trial.purpose is not :move or @search.reach.covers(best.setting, trial.setting))
      and (trial.purpose is not :seek(:move)
        or (@stage is :seeking(seeking)
          and seeking.search.reach.covers(compromise.setting, trial.setting)))
  }

  claim if result is :finished(outcome) {
    outcome is :stuck(report)
      and identical(report.best, best)
      and report.compromise.is_of(compromise)
      and report.is_accurate(knobs, targets)
      and is_fair_to_increments(report.obstacles, knobs, targets, history)
      and every obstacle in report.obstacles {
        obstacle.is_upheld_by(history, targets) and obstacle.was_never_passed(history, targets)
      }
  }

  if @search_on(knobs, targets, best) is some(trial) { return :waiting(trial) }
  if @seek_on(knobs, targets, compromise) is some(trial) { return :waiting(trial) }
  @check_on(knobs, targets, best, compromise, history)
}

// This and `seek_on` return none if their stage is over. When it ends, they begin the next.
fn Course.search_on(edit self, knobs: [Knob], targets: [Target], best: Measurement) -> Trial? {
  if @stage is not :searching { return none }
  if @search.propose(knobs, targets, best) is some(attempt) {
    purpose: Purpose = match attempt.step {
      :nudge(k) => :nudge(k)
      :move => :move
    }

    return Trial { setting: attempt.setting, purpose }
  }

  if ranks_of(targets).size > 1 {
    search = Search.from_slopes(knobs, @search.slopes(), :by_rank(Ranking(targets)))
    @stage = :seeking(Seeking { search, gave_up_at: best })
  } else {
    @stage = :checking(Inquiry(knobs, targets, @search.slopes(), gave_up_at: best))
  }

  none
}

fn Course.seek_on(edit self, knobs: [Knob], targets: [Target], compromise: Measurement) -> Trial? {
  :seeking(seeking) = edit @stage else return none
  if seeking.search.propose(knobs, targets, compromise) is some(attempt) {
    return Trial { setting: attempt.setting, purpose: :seek(attempt.step) }
  }

  @stage = :checking(Inquiry(knobs, targets, @search.slopes(), seeking.gave_up_at))
  none
}

fn Course.check_on(
  edit self,
  knobs: [Knob],
  targets: [Target],
  best: Measurement,
  compromise: Measurement,
  history: [Measurement],
) -> Status {
  :checking(inquiry) = edit @stage else panic("the earlier stages have ended")
  if inquiry.propose(knobs, targets, best, history) is some(next) {
    purpose = Purpose.check(CheckStep { targets: next.chosen, step: next.attempt.step })
    return :waiting(Trial { setting: next.attempt.setting, purpose })
  }

  obstacles = inquiry.obstacles(knobs, targets, history)
  :finished(:stuck(report_on(knobs, targets, best, compromise, inquiry.survey.model, obstacles)))
}

// Gives the stage the result of its trial. `before` is the compromise while seeking, and otherwise
// the best, and `is_better` says whether the trial replaces that.
pub fn Course.learn(
  edit self,
  knobs: [Knob],
  targets: [Target],
  before: Measurement,
  measured: Measurement,
  step: Step,
  is_better: Bool,
) {
  match edit @stage {
    :searching => @search.learn(knobs, targets, before, measured, step, is_better)
    :seeking(seeking) => seeking.search.learn(knobs, targets, before, measured, step, is_better)
    :checking(inquiry) => inquiry.learn(knobs, targets, before, measured, step)
  }
}

// The claims are written in these terms.

pub spec fn Course.fits(self, knobs: [Knob]) -> Bool {
  @search.reach.distances.size == knobs.size and match @stage {
    :searching => true
    :seeking(seeking) => seeking.search.reach.distances.size == knobs.size
    :checking(inquiry) => inquiry.fits(knobs)
  }
}

pub spec fn Stage.asks_for(self, purpose: Purpose) -> Bool {
  match self {
    :searching => purpose is :start | :nudge(_) | :move
    :seeking(_) => purpose is :seek(_)
    :checking(_) => purpose is :check(_)
  }
}

// Whether it's in the same stage as `was` or a later one, and no reach has changed.
spec fn Course.comes_after(self, was: Course) -> Bool {
  identical(@search.reach, was.search.reach) and match was.stage {
    :searching => true
    :seeking(earlier) => @stage is :checking(_)
      or (@stage is :seeking(seeking) and identical(seeking.search.reach, earlier.search.reach))
    :checking(_) => @stage is :checking(_)
  }
}
