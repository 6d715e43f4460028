// How well a microphone hears sound from each direction.
import ./geometry { nearest }

pub type Decibels = Decimal(2)

// Rounds a level that has been worked out in floats.
pub fn decibels(level: F64) -> Decibels { Decibels.units(nearest(level * 100.0)) }

// Each pattern is a mix of an omni and a figure-8. `pressure` is the omni's share.
pub table Pattern | label: Str      | pressure: F64 {
  omni            | "omni"          | 1.0
  subcardioid     | "subcardioid"   | 0.7
  cardioid        | "cardioid"      | 0.5
  supercardioid   | "supercardioid" | 0.366
  hypercardioid   | "hypercardioid" | 0.25
  figure_8        | "figure-8"      | 0.0
}

// On paper a null rejects everything. No real microphone does, and a plan shouldn't count on it.
const deepest_null = -25.0

// This is 1 straight ahead, and negative in a rear lobe, where the polarity is inverted.
pub fn Pattern.response(self, degrees_off_axis: F64) -> F64 {
  @pressure + (1.0 - @pressure) * degrees_off_axis.to_radians().cos()
}

// The level from this direction, relative to the same sound from straight ahead.
pub fn Pattern.gain(self, degrees_off_axis: F64) -> Decibels {
  decibels(max(20.0 * @response(degrees_off_axis).abs().log10(), deepest_null))
}

test "every pattern is at full level straight ahead" { expect each(Pattern.all).gain(0.0) == 0 }

test "the patterns have their textbook levels at the side and the back" {
  expect Pattern.omni.gain(180.0) == 0
  expect Pattern.subcardioid.gain(180.0) == -7.96
  expect Pattern.cardioid.gain(90.0) == -6.02 and Pattern.cardioid.gain(180.0) == -25
  expect Pattern.supercardioid.gain(125.0) == -25 and Pattern.supercardioid.gain(180.0) == -11.44
  expect Pattern.hypercardioid.gain(110.0) == -25 and Pattern.hypercardioid.gain(180.0) == -6.02
  expect Pattern.figure_8.gain(-90.0) == -25 and Pattern.figure_8.gain(180.0) == 0
}
