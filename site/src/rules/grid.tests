expect Heading.north.turned(3) == :south_east and Heading.east.turned(-1) == :north_east
expect Point(2, 2).heading_to(Point(0, 4)) == :south_west

test "a path is filled in between its corners" {
  path = path_through([Point(0, 0), Point(2, 0), Point(4, 2)])
  expect path == [Point(0, 0), Point(1, 0), Point(2, 0), Point(3, 1), Point(4, 2)]
  expect has_map_angles(path)
}

test "a knight's move, a gap and a step on the spot aren't map angles" {
  to = each(Point(2, 1), Point(2, 0), Point(0, 0))
  expect not has_map_angles([Point(0, 0), to])
}

test "a turn of more than a right angle doubles back" {
  (heading, eighths) = (Heading.all[each(0..8)], each(-3..5))
  corner = Point(5, 5)
  path = [corner.moved(heading.opposite()), corner, corner.moved(heading.turned(eighths))]
  expect never_doubles_back(path) == (eighths.abs() <= 2)
}

test "areas overlap only if they share a point" {
  (x, y) = (each(-4..5), each(-4..5))
  (a, b) = (Area.around(Point(0, 0), 1), Area.around(Point(x, y), 2))
  expect a.overlaps(b) == a.points().any(point => b.has(point))
}
