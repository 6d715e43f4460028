fn Pattern.gain_at(self, degrees: F64) -> Decibels { @gain(degrees.to_radians().cos()) }

test "every pattern is at full level straight ahead" { expect each(Pattern.all).gain_at(0.0) == 0 }

test "the patterns have their textbook levels at the side and the back" {
  expect Pattern.omni.gain_at(180.0) == 0
  expect Pattern.subcardioid.gain_at(180.0) == -7.96
  expect Pattern.cardioid.gain_at(90.0) == -6.02 and Pattern.cardioid.gain_at(180.0) == -25
  expect Pattern.supercardioid.gain_at(125.0) == -25
    and Pattern.supercardioid.gain_at(180.0) == -11.44
  expect Pattern.hypercardioid.gain_at(110.0) == -25
    and Pattern.hypercardioid.gain_at(180.0) == -6.02
  expect Pattern.figure_8.gain_at(-90.0) == -25 and Pattern.figure_8.gain_at(180.0) == 0
}
