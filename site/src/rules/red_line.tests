import ./calendar { on }
import ./cubicle { Station, Topic }
import ./grid { path_through }

const direct = path_through([desk, Point(40, 11), window])

fn story_cubicle(x: Int, y: Int, day: Int) -> Cubicle {
  station = Station { name: "Did You Eat", topic: :story(day), platform: Point(x, y + 2) }
  Cubicle { center: Point(x, y), due: day, station }
}

test "the line has to go all the way from the desk to the window" {
  expect serves(direct, [], 0)
  expect not serves([], [], 0)
  expect not serves(direct[1..], [], 0)
  expect not serves(direct[..direct.size - 1], [], 0)
  expect not serves([desk, window], [], 0)
}

test "the line may cross a cubicle's place only until that cubicle comes" {
  in_the_way = [Cubicle { center: Point(33, 11), due: 5 }]
  expect serves(direct, in_the_way, 4)
  expect not serves(direct, in_the_way, 5)
}

test "the line passes a cubicle if and only if that's a station" {
  expect serves(direct, [story_cubicle(33, 9, 0)], 0)
  expect not serves(direct, [story_cubicle(33, 8, 0)], 0)
  expect not serves(direct, [Cubicle { center: Point(33, 9), due: 0 }], 0)
  expect serves(direct, [Cubicle { center: Point(33, 8), due: 0 }], 0)
}

test "the line calls at the story's stations in order" {
  expect serves(direct, [story_cubicle(36, 9, 2), story_cubicle(31, 9, 1)], 2)
  expect not serves(direct, [story_cubicle(36, 9, 1), story_cubicle(31, 9, 2)], 2)
}

fn station_with(topic: Topic, x: Int) -> Cubicle {
  station = Station { name: "You Too", topic, platform: Point(x, 11) }
  Cubicle { center: Point(x, 9), due: 0, station }
}

test "the line calls at a visitor's stations in order of their dates, unless they're asides" {
  (first, second) = (Topic.stretch_call(on("1994-10-28")), Topic.small_talk(0, on("1994-10-31")))
  (earlier, later, may_swap) = each(
    (first, second, false),
    (Topic.story(0), first, false),
    (second, Topic.story(1), false),
    (Topic.story(0), Topic.small_talk(0, on("1994-10-03")), false),
    (second, Topic.small_talk(1, on("1994-10-31")), true),
    (Topic.aside(0, 0), first, true),
  )
  expect serves(direct, [station_with(earlier, 31), station_with(later, 36)], 0)
  expect serves(direct, [station_with(earlier, 36), station_with(later, 31)], 0) == may_swap
}

test "the line can't cross itself, at a point or between two" {
  at_point = [desk, Point(52, 11), Point(52, 13), Point(50, 13), window]

  // This crosses itself between (37, 12) and (38, 13).
  between = [
    desk,
    Point(36, 11),
    Point(40, 15),
    Point(40, 17),
    Point(36, 17),
    Point(36, 14),
    Point(49, 1),
    window,
  ]
  for path in [path_through(at_point), path_through(between)] {
    expect has_map_angles(path) and never_doubles_back(path) and path.all(it => floor.has(it))
    expect not serves(path, [], 0)
  }
}

test "the line can't cross itself between two points by turning sharply" {
  between = [desk, Point(28, 12), Point(27, 12), Point(38, 1), window]
  expect not serves(path_through(between), [], 0)
}

test "the line may turn by a right angle, and no more" {
  expect serves(path_through([desk, Point(50, 11), window]), [], 0)
  expect not serves(path_through([desk, Point(60, 11), window]), [], 0)
}

test "the line may run along a wall, but not beyond one" {
  y = each(0, -1)
  expect serves(path_through([desk, Point(27, y), Point(50, y), window]), [], 0) == (y == 0)
}
