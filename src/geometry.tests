const origin = Point { x: 0, y: 0 }

expect metres(320) == "3.20" and metres(5) == "0.05"
expect turned(350, 15) == 5 and turned(0, -5) == 355

fn position(x: Coordinate, y: Coordinate, height: Height) -> Position {
  Position { at: Point { x, y }, height }
}

expect position(0, 0, 0).distance_to(position(300, 400, 0)) == 5_000_000
expect position(0, 0, 1250).distance_to(position(300, 400, 50)) == 13_000_000

test "the nearest tilt runs from straight down to straight up" {
  (x, height, tilt) = each((0, 0, -90), (60, 20, -53), (5, 100, 0), (-50, 150, 45), (0, 101, 90))
  expect position(0, 0, 100).direction_to(position(x, 0, height))?.nearest_tilt() == tilt
}

test "directions run clockwise from the top of the plot" {
  (x, y, degrees) = each((0, -5, 0), (5, -5, 45), (5, 0, 90), (0, 5, 180), (-5, 0, 270))
  expect origin.direction_to(Point { x, y }).map(exact => nearest(exact)) == degrees
  expect origin.direction_to(origin) is none
}

fn segment(x1: Coordinate, y1: Coordinate, x2: Coordinate, y2: Coordinate) -> Segment {
  Segment { from: Point { x: x1, y: y1 }, to: Point { x: x2, y: y2 } }
}

test "a segment lies square to the way that it faces" {
  middle = Point { x: 100, y: 100 }
  expect Segment.across(middle, 0, 120) == segment(40, 100, 160, 100)
  expect Segment.across(middle, 90, 120) == segment(100, 40, 100, 160)
  expect Segment.across(middle, 45, 120) == segment(58, 58, 142, 142)
}

test "a path crosses a barrier only by going through it" {
  barrier = segment(0, 10, 20, 10)
  expect segment(5, 0, 15, 20).crosses(barrier) and segment(15, 20, 5, 0).crosses(barrier)
  expect not segment(21, 0, 21, 20).crosses(barrier)   // passes beside it
  expect not segment(5, 0, 5, 9).crosses(barrier)      // stops short
  expect not segment(5, 0, 5, 10).crosses(barrier)     // ends on it
  expect not segment(-5, 10, 25, 10).crosses(barrier)  // runs along it
  expect not segment(5, 10, 5, 10).crosses(barrier)    // has no length
}

test "a path through the joint of two barriers crosses exactly one" {
  path = each(segment(10, 0, 10, 20), segment(10, 20, 10, 0), segment(0, 0, 20, 20))
  expect path.crosses(segment(0, 10, 10, 10)) != path.crosses(segment(10, 10, 20, 10))
}

test "a path that touches a barrier's end crosses it only if the barrier lies to its right" {
  eastward = segment(0, 0, 20, 0)
  expect eastward.crosses(segment(10, 0, 10, 5)) and not eastward.crosses(segment(10, 0, 10, -5))
}

test "a barrier catches a ray up to its very top, whichever way the ray goes" {
  (low, high) = (position(100, 300, 40), position(500, 300, 160))
  ray = each(Ray { from: low, to: high }, Ray { from: high, to: low })
  (x, needed) = each((200, 70), (205, 72), (101, 41), (499, 160))
  barrier = segment(x, 240, x, 360)
  expect ray.height_to_catch(barrier) == needed
  expect ray.goes_through(barrier, needed) and not ray.goes_through(barrier, needed - 1)
}

test "no height catches a ray that goes beside a barrier, or straight up" {
  ray = Ray { from: position(each(5, 21), 10, 0), to: position(each(5, 21), 10, 200) }
  expect ray.height_to_catch(segment(0, 10, 20, 10)) is none
  beside = Ray { from: position(21, 0, 0), to: position(21, 20, 0) }
  expect beside.height_to_catch(segment(0, 10, 20, 10)) is none
}
