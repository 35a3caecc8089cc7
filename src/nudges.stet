// How large a nudge has to be to measure a slope.

// A knob's first nudge is its range divided by this.
pub const nudges_per_range = 16

// Later nudges are only large enough to move the readings by this many tolerances. That stands
// clear of noise, and is small enough to measure the slope nearby.
pub const clear_effect = 8.0

// A nudge that moves no reading by this many tolerances may have shown only noise, or be lost in a
// dead zone or between a meter's digits.
pub const faint_effect = 0.5
