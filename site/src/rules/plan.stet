// Management's floor plan. It leaves a right of way from the desk to the window, past every cubicle
// in the story, so there's always somewhere for the cord to go.
import ./cubicle { Cubicle, Station, passing_distance }
import ./grid { Area, Heading, Point, path_through }
import ./staff { colleagues }
import ./story

const corners = [
  (27, 11), (30, 11), (32, 13), (37, 13), (40, 16), (40, 20), (37, 23), (30, 23), (28, 21),
  (22, 21), (16, 15), (16, 6), (13, 3), (6, 3), (3, 6), (3, 11), (5, 13), (5, 21),
  (14, 30), (21, 30), (23, 32), (32, 32), (35, 35), (35, 38), (32, 41), (24, 41), (22, 39),
  (9, 39), (3, 45), (3, 48), (6, 51), (16, 51), (18, 49), (26, 49), (28, 51), (40, 51),
  (52, 39), (58, 39), (70, 51), (77, 51), (79, 49), (84, 49), (87, 46), (87, 42), (84, 39),
  (73, 39), (65, 31), (58, 31), (55, 28), (55, 25), (58, 22), (69, 22), (76, 29), (83, 29),
  (87, 25), (87, 20), (83, 16), (83, 14), (87, 10), (87, 6), (84, 3), (77, 3), (69, 11),
  (64, 11), (62, 13), (55, 13), (50, 8), (50, 1),
]

// Each day's platform, and the side of its cubicle that it's on.
const platforms: List<(Int, Int, Heading)> = [
  (27, 11, :south), (34, 13, :south), (40, 17, :west), (36, 23, :south),
  (26, 21, :north), (17, 16, :south_west), (16, 7, :east), (7, 3, :north),
  (5, 15, :east), (7, 23, :south_west), (13, 29, :south_west), (26, 32, :south),
  (33, 33, :north_east), (30, 41, :south), (21, 39, :north), (13, 39, :north),
  (7, 41, :north_west), (7, 51, :south), (15, 51, :south), (24, 49, :north),
  (32, 51, :south), (42, 49, :south_east), (54, 39, :north), (61, 42, :south_west),
  (67, 48, :south_west), (75, 51, :south), (83, 49, :south), (83, 39, :north),
  (74, 39, :south), (62, 31, :north), (56, 24, :north_west), (67, 22, :north),
  (75, 28, :south_west), (82, 29, :south), (84, 17, :south_west), (87, 9, :west),
  (81, 3, :north), (72, 8, :south_east), (66, 11, :north), (56, 13, :south),
]

// The places for cubicles that are away from the red line.
const back_office = [
  (1, 42), (2, 20), (3, 27), (3, 31), (6, 9), (7, 28), (8, 36), (10, 9), (13, 21),
  (16, 34), (17, 21), (17, 43), (19, 25), (20, 10), (26, 37), (24, 16), (36, 47), (37, 29),
  (41, 8), (41, 29), (41, 34), (38, 38), (49, 35), (47, 53), (51, 51), (55, 33), (57, 49),
  (58, 6), (62, 6), (66, 6), (61, 53), (62, 19), (72, 15), (73, 32), (74, 22), (76, 14),
  (77, 32), (80, 14), (81, 34), (84, 23), (85, 34), (89, 34), (89, 30), (70, 2),
]

const landmarks = colleagues.flat_map(it => [it.errand.area(), it.haunt.area()])
const window_sign = Area { left: 52, top: 0, right: 65, bottom: 2 }
pub const colleagues_lanes = Area { left: 19, top: 0, right: 48, bottom: 5 }

// Nothing is built on these.
pub const fixtures: List<Area> = landmarks + [window_sign, colleagues_lanes]

// The words on the floor that aren't stations' names.
pub const signs: List<Area> = landmarks.map(it => Area { ..it, top: it.bottom }) + [window_sign]

pub fn right_of_way() -> List<Point> { path_through(corners.map(((x, y)) => Point(x, y))) }

pub fn back_office_places() -> List<Point> { back_office.map(((x, y)) => Point(x, y)) }

// The cubicle that comes on a day, and is named from that day's call. Day 0's is Martin's own.
pub fn story_cubicle(day: Int) -> Cubicle {
  (x, y, side) = platforms[day]
  Cubicle {
    center: Point(x, y).moved(side.opposite(), steps: passing_distance),
    due: day,
    station: Station { name: story.calls[day].name, topic: :story(day), platform: Point(x, y) },
  }
}

// The cubicles whose places are kept for them from the start.
pub fn booked_cubicles() -> List<Cubicle> {
  List.filled_by(platforms.size, day => story_cubicle(day)) + colleagues.map(it => it.cubicle())
}
