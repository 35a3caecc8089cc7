// Brings several measurements to their targets when every knob affects them all.

pub module

import ./src/calibration
import ./src/knob
import ./src/strategy
import ./src/target

pub type Value = knob.Value
pub type Knob = knob.Knob
pub type BadKnob = knob.BadKnob
pub type KnobFault = knob.KnobFault

pub type Target = target.Target
pub type BadTarget = target.BadTarget
pub type TargetFault = target.TargetFault

pub type Calibrator = calibration.Calibrator
pub type Status = calibration.Status
pub type Trial = calibration.Trial
pub type Purpose = strategy.Purpose
pub type Measurement = calibration.Measurement
pub type Outcome = calibration.Outcome
pub type BadSetup = calibration.BadSetup
pub type BadReadings = calibration.BadReadings
