// Adjusts the power of transmitters that interfere with one another, until each just meets its
// target for the ratio of signal to interference.

pub module

must only panic explicitly

import ./src/decibels

pub type Gain = decibels.Gain

pub type Decibels = decibels.Decibels

// Converts a plain ratio of two powers, so that 100.0 is 20 dB. It rounds down, so that a link is
// never taken to be better than it is. Returns none for a NaN or a negative ratio.
pub fn from_ratio(ratio: F64) -> Decibels? { decibels.from_ratio(ratio) }

// Converts a float that's already in decibels, rounding down. Returns none for a NaN, or a finite
// number that's out of range.
pub fn from_float(value: F64) -> Decibels? { decibels.from_float(value) }
