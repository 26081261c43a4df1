// What has to be true of the red line. Other files search for routes, and these checks decide.
import ./cubicle { Cubicle, passing_distance }
import ./grid { Point, floor, has_map_angles, never_doubles_back }

pub const desk = Point { x: 27, y: 11 }
pub const window = Point { x: 50, y: 1 }

// Whether a path will do as the red line, among the cubicles that have come by this day.
pub fn serves(path: [Point], cubicles: [Cubicle], day: Int) -> Bool {
  path.first() == desk
    and path.last() == window
    and path.all(point => floor.has(point))
    and has_map_angles(path)
    and never_doubles_back(path)
    and never_crosses_itself(path)
    and (cubicles.all(cubicle => cubicle.due > day or goes_round(path, cubicle)))
    and tells_story_in_order(path, cubicles, day)
    and keeps_additions_in_order(path, cubicles, day)
}

// The line stops beside a station without cutting through it or its name. It keeps further from any
// other cubicle, since one that it passed would have to be a station.
fn goes_round(path: [Point], cubicle: Cubicle) -> Bool {
  if cubicle.platform() is some(platform) {
    path.has(platform)
      and platform.steps_to(cubicle.center) == passing_distance
      and path.all(point => point.steps_to(cubicle.center) >= passing_distance)
      and not (cubicle.label_area() is some(label) and path.any(point => label.has(point)))
  } else {
    path.all(point => point.steps_to(cubicle.center) > passing_distance)
  }
}

fn tells_story_in_order(path: [Point], cubicles: [Cubicle], day: Int) -> Bool {
  cubicles.all(
    later => later.due > day or cubicles.all(earlier => are_in_order(path, earlier, later))
  )
}

fn are_in_order(path: [Point], a: Cubicle, b: Cubicle) -> Bool {
  is_told_first = a.due < b.due and a.is_in_story() and b.is_in_story()
  not is_told_first or position(path, a) < position(path, b)
}

// Each station that's been added to a stretch is in its place among all those that have dates.
fn keeps_additions_in_order(path: [Point], cubicles: [Cubicle], day: Int) -> Bool {
  cubicles.all(added => {
    if added.due > day or added.station?.topic.stretch() is none { return true }
    place = position(path, added)
    cubicles.all(other => other.due > day or is_in_date_order(path, added, place, other))
  })
}

// One that shares a date with the story's station comes after it.
fn is_in_date_order(path: [Point], added: Cubicle, place: Int, other: Cubicle) -> Bool {
  (some(date), some(others_date)) = (added.date_on_line(), other.date_on_line()) else return true
  if date < others_date { return place < position(path, other) }
  (date == others_date and not other.is_in_story()) or position(path, other) < place
}

// How many steps down the line a cubicle's station is. One that isn't on it comes after the end.
pub fn position(path: [Point], cubicle: Cubicle) -> Int {
  platform = cubicle.platform() else return path.size
  path.find(platform) else path.size
}

fn never_crosses_itself(path: [Point]) -> Bool {
  every j in 1..path.size {
    every i in 1..j { not steps_meet(path[i - 1], path[i], path[j - 1], path[j]) }
  }
}

// Whether the step from c to d ends where the one from a to b began, or has the same middle, as
// two diagonals that cross do.
fn steps_meet(a: Point, b: Point, c: Point, d: Point) -> Bool {
  a == d or (a.x + b.x == c.x + d.x and a.y + b.y == c.y + d.y)
}
