import ./geometry { turned }
import ./leaks { Separation }

// Words a turn of a microphone that has direction 0 and this tilt.
fn worded(degrees: Int, degrees_up: Int, from_tilt: Int = 0) -> List<(Text, Int)> {
  level = Separation { over_worst: 0, over_all: 0 }
  (aim, tilt) = (turned(0, degrees), from_tilt + degrees_up)
  turn(Turn { degrees, degrees_up, aim, tilt, before: level, after: level })
}

test "a turn of any size is worded in its own direction" {
  size = each(1..180)
  (degrees, way) = each((size, "clockwise"), (-size, "anticlockwise"))
  expect worded(degrees, 0) == [("Turn {size}° {way}", turned(0, degrees))]
}

test "a tilt is worded by its change, alone or after the direction's" {
  expect worded(0, 19) == [("Tilt up 19°", 19)]
  expect worded(0, -180, from_tilt: 90) == [("Tilt down 180°", -90)]
  expect worded(-21, 22, from_tilt: -40)
    == [("Turn 21° anticlockwise", 339), ("and tilt up 22°", -18)]
}
