// How well a microphone hears sound from each direction.
import ./geometry { Tilt, nearest }

pub type Decibels = Decimal(2)

// Rounds a level that has been worked out in floats.
pub fn decibels(level: F64) -> Decibels { Decibels.units(nearest(level * 100.0)) }

// Each pattern is a mix of an omni and a figure-8. `pressure` is the omni's share.
pub table Pattern | label: Str      | pressure: F64 {
  omni            | "omni"          | 1.0
  subcardioid     | "subcardioid"   | 0.7
  cardioid        | "cardioid"      | 0.5
  supercardioid   | "supercardioid" | 0.366
  hypercardioid   | "hypercardioid" | 0.25
  figure_8        | "figure-8"      | 0.0
}

// On paper a null rejects everything. No real microphone does, and a plan shouldn't count on it.
const deepest_null = -25.0

// This is 1 straight ahead, and negative in a rear lobe, where the polarity is inverted.
pub fn Pattern.response(self, cosine_off_axis: F64) -> F64 {
  @pressure + (1.0 - @pressure) * cosine_off_axis
}

// How far a plot's outline reaches, this many degrees round from the aim. That's the response to
// sound from the microphone's own height.
pub fn Pattern.reach(self, degrees: Int, tilt: Tilt) -> F64 {
  @response(F64(degrees).to_radians().cos() * F64(tilt).to_radians().cos()).abs()
}

// The level from this direction, relative to the same sound from straight ahead.
pub fn Pattern.gain(self, cosine_off_axis: F64) -> Decibels {
  decibels(max(20.0 * @response(cosine_off_axis).abs().log10(), deepest_null))
}
