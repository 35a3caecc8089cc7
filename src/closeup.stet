// A close look at the increments before a report blames them. The slope of a wide nudge can make
// fine increments seem coarse, so the blame has to rest on trials that are one increment apart.
//
// There's one procedure for a lone knob, and another for several.

import ./closeup_line { has_straddle }
import ./closeup_lone { LoneLook, can_step_over, lone_knob, lone_suspect }
import ./closeup_several { SeveralLook }
import ./evidence { Evidence }
import ./focus { Focus }
import ./knob { End, Knob, allows_all }
import ./measurement { Measurement, misses_any }
import ./model { Model }
import ./obstacles { was_stepped_over }
import ./search { Attempt }
import ./target { Target }

// Here, every model is of just the focus's targets.
pub type Closeup { pub readonly focus: Focus, model: Model, look: Look }

type Look = lone(LoneLook) | several(SeveralLook)

// What was found of the increments, for the targets at the `chosen` positions.
pub type Verdict { pub readonly chosen: List<Int>, blame: Blame }

// Several knobs are blamed by their slopes. A lone one, at that position, is only blamed if two of
// the whole calibration's trials are astride the targets.
type Blame = cleared | by_slopes | if_straddled(Int)

// Whether the search's slopes give enough reason to aim a check at the focus's targets.
pub fn is_worth_a_check(knobs: [Knob], focus: Focus, model: Model) -> Bool {
  can_step_over(knobs, model) or evidence_of(knobs, focus, model).suspects_increments()
}

// Returns none if the slopes don't suspect the increments.
pub fn Closeup.open(knobs: [Knob], focus: Focus, model: Model) -> Closeup? {
  claim if focus.fits(knobs) and result is some(closeup) { closeup.fits(knobs) }

  evidence = evidence_of(knobs, focus, model)
  if not evidence.suspects_increments() { return none }
  ways = evidence.ideal_turns().map(turn => if turn < 0.0 { End.low } else { End.high })
  look: Look = match lone_knob(knobs) {
    some(k) => :lone(LoneLook(k, ways[k]))
    none => :several(SeveralLook(ways))
  }

  Closeup { focus, model, look }
}

// Returns the next nudge, or none once it's ready for a verdict. `history` has every trial.
pub fn Closeup.propose(
  edit self,
  knobs: [Knob],
  all_targets: [Target],
  history: [Measurement],
) -> Attempt? {
  claim identical(@focus, old @focus)
  claim if (old self).fits(knobs) { @fits(knobs) }
  claim if @fits(knobs) and result is some(attempt) { allows_all(knobs, attempt.setting) }

  if @focus.is_met() { return none }
  match edit @look {
    :lone(look) => look.propose(knobs, all_targets, @focus, history)
    :several(look) => look.propose(knobs, all_targets, @focus, edit @model, history)
  }
}

// `measured` has a reading for every target, and not just the chosen ones.
pub fn Closeup.learn(edit self, measured: Measurement) {
  claim identical(@focus.best, old @focus.best) or @focus.best.setting == measured.setting

  @focus.keep_if_better(@focus.narrowed(measured))
}

pub fn Closeup.verdict(self, knobs: [Knob]) -> Verdict {
  claim if @fits(knobs) { result.fits(knobs) }

  blame: Blame = match @look {
    _ if @focus.is_met() => :cleared
    :lone(_) => lone_blame(knobs, @model)
    :several(_) if evidence_of(knobs, @focus, @model).suspects_increments() => :by_slopes
    :several(_) => :cleared
  }

  Verdict { chosen: @focus.chosen, blame }
}

// Returns the verdict where there's no close look. A lone knob's slope may be from the wrong side
// of the best setting, so the other trials can still blame its increments.
pub fn Verdict.without_nudges(knobs: [Knob], chosen: [Int], model: Model) -> Verdict {
  claim result.fits(knobs)

  Verdict { chosen, blame: lone_blame(knobs, model) }
}

pub fn Verdict.is_blaming(
  self,
  knobs: [Knob],
  all_targets: [Target],
  history: [Measurement],
) -> Bool {
  claim if result
      and @fits(knobs)
      and knobs is [knob]
      and all_targets is [target]
      and @chosen.has(0) {
    was_stepped_over(target, knob, history)
      or any tried in history { not misses_any(all_targets, [0], tried.readings) }
  }

  match @blame {
    :cleared => false
    :by_slopes => true
    :if_straddled(k) => has_straddle(history, knobs, k, all_targets, @chosen)
  }
}

fn lone_blame(knobs: [Knob], model: Model) -> Blame {
  if lone_suspect(knobs, model) is some(k) { :if_straddled(k) } else { :cleared }
}

fn evidence_of(knobs: [Knob], focus: Focus, model: Model) -> Evidence {
  Evidence(model, knobs, focus.targets, focus.best)
}

// The claims are written in these terms.

pub spec fn Closeup.fits(self, knobs: [Knob]) -> Bool {
  @focus.fits(knobs) and (knobs.size != 1 or @look is :lone(_))
}

pub spec fn Verdict.fits(self, knobs: [Knob]) -> Bool {
  knobs.size != 1 or @blame is :cleared | :if_straddled(0)
}
