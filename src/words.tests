import ./geometry { turned }
import ./leaks { Separation }

test "a turn of any size is worded in its own direction" {
  level = Separation { over_worst: 0, over_all: 0 }
  size = each(1..180)
  (degrees, way) = each((size, "clockwise"), (-size, "anticlockwise"))
  expect turn(Turn { degrees, aim: turned(0, degrees), before: level, after: level })
    == "Turn {size}° {way}"
}
