const origin = Point { x: 0, y: 0 }

expect ms(250) == "250ms" and px(10.50) == "10.5px" and deg(0) == "0deg"

test "a distance is rounded to the nearest hundredth" {
  expect distance(origin, Point { x: -3, y: 4 }) == 5
  expect distance(origin, Point { x: 1, y: 1 }) == 1.41
  expect distance(origin, Point { x: 2, y: 2 }) == 2.83
}

test "the farthest corners can be measured" {
  corner = Point { x: -1_000_000, y: -1_000_000 }
  expect distance(corner, Point { x: 1_000_000, y: 1_000_000 }) == 2_828_427.12
}

test "up is toward a smaller y" {
  above = Point { x: 0, y: -10 }
  expect Direction.up.angle_to(origin, above) == 0
  expect Direction.down.angle_to(origin, above) == 180
  expect Direction.left.angle_to(origin, above) == 90
}

test "an angle is the same on either side of its direction" {
  expect Direction.right.angle_to(origin, Point { x: 7, y: each(7, -7) }) == 45
  expect Direction.left.angle_to(origin, Point { x: -4, y: each(3, -3) }) == 36.87
}
