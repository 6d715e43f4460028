const origin = Point { x: 0, y: 0 }

expect metres(320) == "3.20" and metres(5) == "0.05"
expect turned(350, 15) == 5 and turned(0, -5) == 355
expect origin.distance_to(Point { x: 300, y: 400 }) == 5_000_000

test "directions run clockwise from the top of the plot" {
  (x, y, degrees) = each((0, -5, 0), (5, -5, 45), (5, 0, 90), (0, 5, 180), (-5, 0, 270))
  expect origin.direction_to(Point { x, y }).map(exact => nearest(exact)) == degrees
  expect origin.direction_to(origin) is none
}
