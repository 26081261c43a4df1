import ./grid { has_map_angles, path_through }

fn eastward(x: Int, y: Int) -> Pose { Pose { point: Point(x, y), heading: :east } }

test "on an open floor a path has no more bends than it needs" {
  north = Pose { point: Point(20, 5), heading: :north }
  expect Terrain().find_path(eastward(5, 10), north)
    == path_through([Point(5, 10), Point(15, 10), Point(20, 5)])
}

test "a path crosses a cheap toll, and goes round a dear one" {
  toll = each(20, 500)
  var terrain = Terrain()
  terrain.add_toll([Point(10, 10)], toll)
  path = terrain.find_path(eastward(5, 10), eastward(15, 10)) else panic("there's no path")
  expect path.has(Point(10, 10)) == (toll == 20)
}

test "a path can't slip through a diagonal wall" {
  var terrain = Terrain()
  terrain.wall_off(path_through([Point(0, 9), Point(9, 0)]))
  expect terrain.find_path(eastward(1, 1), eastward(12, 12)) is none
}

test "a path that's over budget isn't taken" {
  expect Terrain().find_path(eastward(0, 0), eastward(10, 0), budget: 100) is not none
  expect Terrain().find_path(eastward(0, 0), eastward(10, 0), budget: 99) is none
}

test "a path of no steps can't turn sharply either" {
  (heading, is_gentle) = each((Heading.north, true), (Heading.north_west, false))
  path = Terrain().find_path(eastward(5, 5), Pose { point: Point(5, 5), heading })
  expect (path is not none) == is_gentle
}

test "a path keeps to map angles, and off the walls" (walls: List<(u8, u8)>) {
  var terrain = Terrain()
  for (x, y) in walls {
    terrain.wall_off(Area.around(Point(6 + x % 20, y % 20), 1).points())
  }

  path = terrain.find_path(eastward(0, 10), eastward(31, 10)) else panic("there's no path")
  expect path.first() == Point(0, 10) and path.last() == Point(31, 10)
  expect has_map_angles(path) and path.all(point => terrain.is_open(point))
}
