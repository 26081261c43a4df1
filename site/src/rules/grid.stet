// The floor is a grid of whole-numbered points, with y pointing away from the window.
import json { Json }

// This reaches far beyond the walls, and keeps sums of coordinates from overflowing.
pub type Coordinate = Int where -1000 <= it <= 1000

pub data Point { x: Coordinate, y: Coordinate }
pub Point is Json

pub fn Point.new(x: Int, y: Int) -> Point { Point { x, y } }

// The only directions in which a line may run, in clockwise order.
pub table Heading | dx: Int | dy: Int {
  east            | 1       | 0
  south_east      | 1       | 1
  south           | 0       | 1
  south_west      | -1      | 1
  west            | -1      | 0
  north_west      | -1      | -1
  north           | 0       | -1
  north_east      | 1       | -1
}

// Turns clockwise, by eighths of a circle.
pub fn Heading.turned(self, eighths: Int) -> Heading {
  Heading.all[(Int(self) + eighths).floor_mod(8)]
}

pub fn Heading.opposite(self) -> Heading { @turned(4) }
pub fn Heading.is_diagonal(self) -> Bool { @dx != 0 and @dy != 0 }

pub fn Point.moved(self, heading: Heading, steps: Int = 1) -> Point {
  Point(@x + heading.dx * steps, @y + heading.dy * steps)
}

// How many steps apart two points are, where a diagonal step counts as one.
pub fn Point.steps_to(self, other: Point) -> Int { max((@x - other.x).abs(), (@y - other.y).abs()) }

pub fn Point.squared_distance(self, other: Point) -> Int {
  (@x - other.x).pow(2) + (@y - other.y).pow(2)
}

// The direction of another point, which has to be straight or diagonally across from this one.
pub fn Point.heading_to(self, other: Point) -> Heading {
  steps = @steps_to(other)
  Heading.all.first_where(heading => @moved(heading, steps: steps) == other)
    else panic("two points of a line aren't at a map angle")
}

// A rectangle of points, which includes its edges.
pub data Area { left: Int, top: Int, right: Int, bottom: Int }

pub const floor = Area { left: 0, top: 0, right: 90, bottom: 54 }

pub fn Area.around(center: Point, reach: Int) -> Area {
  Area { left: center.x, top: center.y, right: center.x, bottom: center.y }.grown(reach)
}

pub fn Area.grown(self, margin: Int) -> Area {
  Area {
    left: @left - margin,
    top: @top - margin,
    right: @right + margin,
    bottom: @bottom + margin,
  }
}

pub fn Area.has(self, point: Point) -> Bool {
  @left <= point.x <= @right and @top <= point.y <= @bottom
}

pub fn Area.encloses(self, other: Area) -> Bool {
  @left <= other.left and other.right <= @right and @top <= other.top and other.bottom <= @bottom
}

pub fn Area.overlaps(self, other: Area) -> Bool {
  @left <= other.right and other.left <= @right and @top <= other.bottom and other.top <= @bottom
}

// The part of this area that's in another, which may have no points.
pub fn Area.within(self, other: Area) -> Area {
  Area {
    left: max(@left, other.left),
    top: max(@top, other.top),
    right: min(@right, other.right),
    bottom: min(@bottom, other.bottom),
  }
}

pub fn Area.points(self) -> List<Point> {
  claim every point: Point { result.has(point) == @has(point) }

  var points = List<Point>()
  for y in @top..=@bottom {
    for x in @left..=@right {
      invariant every point: Point {
        points.has(point) == (@has(point) and (point.y < y or (point.y == y and point.x < x)))
      }

      points.push(Point(x, y))
    }
  }

  points
}

// Whether each step of a path goes to one of the eight points round the last. Such a path has no
// gaps, and only runs at multiples of 45 degrees.
pub fn has_map_angles(path: [Point]) -> Bool {
  every i in 1..path.size { path[i - 1].steps_to(path[i]) == 1 }
}

// Whether a path never turns by more than a right angle.
pub fn never_doubles_back(path: [Point]) -> Bool {
  every i in 2..path.size { not is_sharp(path[i - 2], path[i - 1], path[i]) }
}

// Whether the step out of a corner undoes some of the step into it.
fn is_sharp(from: Point, corner: Point, to: Point) -> Bool {
  (corner.x - from.x) * (to.x - corner.x) + (corner.y - from.y) * (to.y - corner.y) < 0
}

// Fills in every point of the path that has these corners.
pub fn path_through(corners: [Point]) -> List<Point> {
  var path: List<Point> = [corners[0]]
  for i in 1..corners.size {
    (from, to) = (corners[i - 1], corners[i])
    heading = from.heading_to(to)
    for steps in 1..=from.steps_to(to) { path.push(from.moved(heading, steps: steps)) }
  }

  path
}
