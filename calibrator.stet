// Brings several measurements to their targets when every knob affects them all.

pub module

import ./src/calibration
import ./src/knob
import ./src/measurement
import ./src/obstacles
import ./src/report
import ./src/status
import ./src/strategy
import ./src/target

pub type Value = knob.Value
pub type Knob = knob.Knob
pub type BadKnob = knob.BadKnob
pub type KnobFault = knob.KnobFault

pub type Target = target.Target
pub type BadTarget = target.BadTarget
pub type TargetFault = target.TargetFault

pub type Calibrator = calibration.Calibrator
pub type Status = status.Status
pub type Trial = status.Trial
pub type Purpose = status.Purpose
pub type CheckStep = status.CheckStep
pub type Step = strategy.Step
pub type Measurement = measurement.Measurement
pub type Outcome = status.Outcome
pub type BadSetup = calibration.BadSetup
pub type BadReadings = calibration.BadReadings

pub type Report = report.Report
pub type Obstacle = obstacles.Obstacle
pub type Limit = report.Limit
pub type Compromise = report.Compromise
pub type KnobAtEnd = report.KnobAtEnd
pub type End = knob.End
