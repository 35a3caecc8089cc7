// What a calibration gives its user: a trial to make, or the outcome.

import ./knob { Value }
import ./measurement { Measurement }
import ./report { Report }
import ./strategy { Step }

// A setting to measure. It has a value for each knob, in the order that they were declared.
pub data Trial { setting: List<Value>, purpose: Purpose }

// Why a trial is asked for. A nudge turns only the knob at that position, to learn its effects.
// If the search gives up and ranks differ, it goes on to seek a better compromise.
// Checks come after that, and try some targets before a report names them.
// Any that are aimed at all the targets come last, and are nudges. They look closely at the
// increments, or turn a knob inward from its limit.
pub type Purpose = start | nudge(Int) | move | seek(Step) | check(CheckStep)

// A nudge or a move that's aimed at just the targets at these positions.
pub data CheckStep { targets: List<Int>, step: Step }

pub type Outcome = calibrated(Measurement) | stuck(Report)

pub type Status = waiting(Trial) | finished(Outcome)
