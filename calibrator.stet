// Brings several measurements to their targets when every knob affects them all.

pub module

import ./src/knob
import ./src/target

pub type Value = knob.Value
pub type Knob = knob.Knob
pub type BadKnob = knob.BadKnob
pub type KnobFault = knob.KnobFault

pub type Target = target.Target
pub type BadTarget = target.BadTarget
pub type TargetFault = target.TargetFault
