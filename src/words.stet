// How numbers and advice are worded, so that the screen and the saved sheets agree.
import ./geometry { Height, Point, metres }
import ./leaks { Arrival, Hearing }
import ./pattern { Decibels }
import ./setup { Latency }
import ./turns { Turn }

type Tenths = Decimal(1)

// A level, such as "98.9".
pub fn level(decibels: Decibels) -> Text {
  "{Tenths.from_decimal(decibels, :half_up) else panic("it has fewer places")}"
}

// A difference between levels, such as "+3.0" or "-12.4".
pub fn difference(decibels: Decibels) -> Text {
  if decibels >= 0.05 { "+{level(decibels)}" } else { level(decibels) }
}

// A leak's level next to the wanted player's, or by itself in a room microphone.
pub fn leak_level(hearing: Hearing, leak: Arrival) -> Text {
  if hearing.wanted is some(wanted) {
    difference(leak.level - wanted.level)
  } else {
    level(leak.level)
  }
}

// A distance in metres, to the nearest centimetre.
pub fn distance(micrometres: Int) -> Text { metres((micrometres + 5_000) / 10_000) }

pub fn place(point: Point) -> Text { "{metres(point.x)}, {metres(point.y)} m" }

pub fn height(centimetres: Height) -> Text { "{metres(centimetres)} m high" }

// The number is as it's typed, with no comma.
pub fn latency(samples: Latency) -> Text {
  if samples == 1 { "1 sample" } else { "{samples} samples" }
}

// Returns the words for each change that a turn makes, and the degrees that it ends at.
pub fn turn(suggested: Turn) -> List<(Text, Int)> {
  var changes = List<(Text, Int)>()
  if suggested.degrees != 0 {
    way = if suggested.degrees > 0 { "clockwise" } else { "anticlockwise" }
    changes.push(("Turn {suggested.degrees.abs()}° {way}", suggested.aim))
  }

  if suggested.degrees_up != 0 {
    verb = if changes.is_empty() { "Tilt" } else { "and tilt" }
    way = if suggested.degrees_up > 0 { "up" } else { "down" }
    changes.push(("{verb} {way} {suggested.degrees_up.abs()}°", suggested.tilt))
  }

  changes
}

// A change in separation, worded as the leak's level before and after.
pub fn change(before: Decibels, after: Decibels) -> Text {
  "{difference(-before)} → {difference(-after)} dB"
}

expect level(98.94) == "98.9" and distance(1_234_999) == "1.23" and distance(1_235_000) == "1.24"
expect difference(3) == "+3.0" and difference(-12.44) == "-12.4"
expect difference(0.04) == "0.0" and difference(-0.04) == "0.0"
expect change(-2, 7.04) == "+2.0 → -7.0 dB"
