// A close look at the increments before a report blames them. The slope of a wide nudge can make
// fine increments seem coarse, so the blame has to rest on trials that are one increment apart.
//
// It takes the knobs in turn. Where trials of one have passed over the targets, it closes in on
// them by halves. Then it measures that knob's slopes over a single increment.

import ./evidence { Evidence }
import ./focus { Focus }
import ./knob { End, Knob, Value, allows_all, spans_of, turns_between }
import ./measurement { Measurement, misses_any, misses_of }
import ./model { Model }
import ./nudges { faint_effect }
import ./obstacles { was_stepped_over }
import ./search { Attempt }
import ./target { Target }

// A target is met across this many tolerances.
const target_width = 2.0

pub type Closeup {
  pub readonly focus: Focus,
  model: Model,
  verdict: Verdict = :cleared,
  next_knob: Size = 0,
  stride: Int = 1,  // how many increments a lone knob goes next, to get past the targets
}

// An open one has the way that each knob should go to meet the targets.
type Verdict = open(List<End>) | cleared | suspected

// `model` is of just the focus's targets.
pub fn Closeup.new(knobs: [Knob], take focus: Focus, take model: Model) -> Closeup {
  claim if focus.fits(knobs) { result.fits(knobs) }

  var closeup = Closeup { focus, model }
  evidence = closeup.evidence(knobs)
  if evidence.suspects_increments() {
    closeup.verdict =
      :open(evidence.ideal_turns().map(turn => if turn < 0.0 { End.low } else { End.high }))
  } else {
    closeup.end(knobs)
  }

  closeup
}

// Ends it with no more nudges. A lone knob's slope may be from the wrong side of the best setting,
// so the trials that have been made can still blame its increments.
pub fn Closeup.end(edit self, knobs: [Knob]) {
  claim identical(@focus.best, old @focus.best)

  @verdict = if lone_knob(knobs) is some(k) and @may_be_coarse(k) { :suspected } else { :cleared }
}

pub fn Closeup.is_open(self) -> Bool { @verdict is :open(_) }

// Whether the targets are worth a trial. A curve can put them between a lone knob's increments
// though the slopes don't, if one increment is enough to step over them.
pub fn Closeup.is_worth_a_check(self, knobs: [Knob]) -> Bool {
  @is_open() or (lone_knob(knobs) is some(k) and @model.strength(k) > target_width)
}

// With several knobs this goes by the slopes. With one it takes trials on either side.
pub fn Closeup.is_blaming(
  self,
  knobs: [Knob],
  all_targets: [Target],
  history: [Measurement],
) -> Bool {
  claim if result and knobs is [knob] and all_targets is [target] and @focus.chosen.has(0) {
    was_stepped_over(target, knob, history)
      or any tried in history { not misses_any(all_targets, [0], tried.readings) }
  }

  if @verdict is not :suspected { return false }
  k = lone_knob(knobs) else return true
  has_straddle(history, knobs, k, all_targets, @focus.chosen)
}

// Returns the next nudge, or none once it has a verdict. `history` has every trial.
pub fn Closeup.propose(
  edit self,
  knobs: [Knob],
  all_targets: [Target],
  history: [Measurement],
) -> Attempt? {
  claim identical(@focus.best, old @focus.best)
  claim if @fits(knobs) and result is some(attempt) { allows_all(knobs, attempt.setting) }

  :open(ways) = copy @verdict else return none
  if @focus.is_met() {
    @verdict = :cleared
    return none
  }

  if lone_knob(knobs) is some(k) {
    if not has_straddle(history, knobs, k, all_targets, @focus.chosen) {
      turn = @halfway(knobs, k, all_targets, history) else @onward(knobs, k, ways[k], history)
      if turn is some(found) { return @nudge(knobs, k, found) }
    }

    @end(knobs)
    return none
  }

  for k in @next_knob..knobs.size {
    @next_knob = k
    if not @may_be_coarse(k) { continue }
    turn = @halfway(knobs, k, all_targets, history) else @take_slopes(knobs, k, ways[k], history)
    if turn is some(found) { return @nudge(knobs, k, found) }
  }

  @verdict = if @evidence(knobs).suspects_increments() { :suspected } else { :cleared }
  none
}

// `measured` has a reading for every target, and not just the chosen ones.
pub fn Closeup.learn(edit self, measured: Measurement) {
  claim identical(@focus.best, old @focus.best) or @focus.best.setting == measured.setting

  @focus.keep_if_better(@focus.narrowed(measured))
}

fn Closeup.evidence(self, knobs: [Knob]) -> Evidence {
  Evidence(@model, knobs, @focus.targets, @focus.best)
}

// An increment with a faint effect can't be to blame, and a nudge of one might only show noise.
fn Closeup.may_be_coarse(self, k: Int) -> Bool { @model.strength(k) >= faint_effect }

fn Closeup.nudge(self, knobs: [Knob], k: Int, turn: Int) -> Attempt {
  claim if @fits(knobs) { allows_all(knobs, result.setting) }

  var setting = copy @focus.best.setting
  setting[k] = knobs[k].turned(setting[k], turn)
  Attempt { setting, step: :nudge(k) }
}

// Returns the latest trial that was `turn` increments of knob `k` from the best.
fn Closeup.trial_at(self, knobs: [Knob], k: Int, turn: Int, history: [Measurement]) -> Int? {
  setting = @nudge(knobs, k, turn).setting
  history.find_last_where(tried => tried.setting == setting)
}

// Of the trials that differ from the best in just knob `k`, finds the nearest two that are astride
// the targets, and returns the turn to midway between them, if there's a setting there.
fn Closeup.halfway(
  self,
  knobs: [Knob],
  k: Int,
  all_targets: [Target],
  history: [Measurement],
) -> Int? {
  line = history
    .filter(tried => differ_only_at(k, tried.setting, @focus.best.setting))
    .sorted_by(tried => tried.setting[k].units)
  turns = line.map(tried => knobs[k].increments_in(tried.setting[k] - @focus.best.setting[k]))
  gaps = List.filled_by(line.size - 1, i => i).filter(i => {
    turns[i] < turns[i + 1] and are_astride(line[i], line[i + 1], all_targets, @focus.chosen)
  })

  i = try gaps.min_by(gap => turns[gap + 1] - turns[gap])
  width = turns[i + 1] - turns[i]
  if width > 1 { turns[i] + width / 2 } else { none }
}

// Returns a turn that may get past the targets. They double in size, as far as the range's end.
fn Closeup.onward(edit self, knobs: [Knob], k: Int, way: End, history: [Measurement]) -> Int? {
  claim identical(@focus.best, old @focus.best)

  room = knobs[k].room(@focus.best.setting[k], way)
  loop {
    size = min(@stride, room)
    @stride = size + min(size, room - size)
    turn = if way == :high { size } else { -size }
    if @trial_at(knobs, k, turn, history) is none { return turn }
    if size == room { return none }
  }
}

// Takes knob `k`'s slopes from a trial that's one increment from the best, and preferably on the
// targets' side. If there's none yet, it returns the turn that would make one.
fn Closeup.take_slopes(edit self, knobs: [Knob], k: Int, way: End, history: [Measurement]) -> Int? {
  claim identical(@focus.best, old @focus.best)

  sides: List<End> = if way == :high { [:high, :low] } else { [:low, :high] }
  turns = sides
    .filter(side => knobs[k].room(@focus.best.setting[k], side) > 0)
    .map(side => if side == :high { 1 } else { -1 })
  at = turns.filter_map(turn => @trial_at(knobs, k, turn, history)).first() else return turns[0]
  tried = @focus.narrowed(history[at])
  @model.learn(
    turns_between(knobs, @focus.best.setting, tried.setting),
    spans_of(knobs),
    misses_of(@focus.targets, @focus.best.readings),
    misses_of(@focus.targets, tried.readings),
  )

  none
}

fn differ_only_at(k: Int, a: [Value], b: [Value]) -> Bool {
  a[..k] == b[..k] and a[k + 1..] == b[k + 1..]
}

// Returns the position of the only knob that matters, or none if several can be turned.
fn lone_knob(knobs: [Knob]) -> Int? {
  claim if knobs.size == 1 { result == 0 }

  if knobs.count(knob => knob.width() >= knob.increment) > 1 { return none }
  knobs.find_where(knob => knob.width() >= knob.increment) else 0
}

// Whether two trials that are one increment of knob `k` apart are astride the chosen targets.
fn has_straddle(
  history: [Measurement],
  knobs: [Knob],
  k: Int,
  targets: [Target],
  chosen: [Int],
) -> Bool {
  history.any(a => history.any(b => {
    b.setting[k] - a.setting[k] == knobs[k].increment and are_astride(a, b, targets, chosen)
  }))
}

// Whether each chosen target is met by one of two trials, or lies between their readings.
fn are_astride(a: Measurement, b: Measurement, targets: [Target], chosen: [Int]) -> Bool {
  chosen.all(t => {
    (x, y, value) = (a.readings[t], b.readings[t], targets[t].value)
    targets[t].is_met_by(x) or targets[t].is_met_by(y) or x < value < y or y < value < x
  })
}

// The claims are written in these terms.

pub spec fn Closeup.fits(self, knobs: [Knob]) -> Bool { allows_all(knobs, @focus.best.setting) }
