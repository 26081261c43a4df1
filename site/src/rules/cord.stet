// Lays the cord for one day. It cuts across the floor where that's still empty, and keeps to the
// right of way where it isn't.
import ./calendar { Day, last_day }
import ./cubicle { Cubicle, passing_distance }
import ./grid { Area, Point }
import ./plan
import ./red_line { position, serves }
import ./search { Pose, Terrain, step_cost }

pub fn lay(way: [Point], cubicles: [Cubicle], day: Day) -> List<Point> {
  proved require serves(way, cubicles, last_day)
  claim serves(result, cubicles, day)

  shorter = with_shortcuts(way, cubicles, day)
  if serves(shorter, cubicles, day) { shorter } else { way }
}

fn with_shortcuts(way: [Point], cubicles: [Cubicle], day: Day) -> List<Point> {
  present = cubicles.filter(cubicle => cubicle.due <= day)
  to_come = cubicles.filter(cubicle => cubicle.due > day)
  stops = stops_on(way, present)
  var cord: List<Point> = [way[0]]
  for i in 1..stops.size {
    (from, to) = (stops[i - 1], stops[i])
    var leg: List<Point> = way[from + 1..to]
    if to_come.first_where(cubicle => from < position(way, cubicle) < to) is some(next) {
      terrain = terrain_among(present, copy cord + way[to..], grazed: corners_cut_by(leg))
      via = if next.due == day + 1 { some(pose_through(next, way)) } else { none }
      leg = shortcut(terrain, leaving(way, from), via, arriving(way, to)) else leg
    }

    cord.extend(leg)
    cord.push(way[to])
  }

  cord
}

// It's Martin's luck that the cord always lies just where tomorrow's cubicle is going to go.
fn pose_through(cubicle: Cubicle, way: [Point]) -> Pose {
  Pose { point: cubicle.center, heading: leaving(way, position(way, cubicle)).heading }
}

fn shortcut(terrain: Terrain, from: Pose, via: Pose?, to: Pose) -> List<Point>? {
  if via is some(pose) and path_via(terrain, from, pose, to) is some(path) { return path }
  terrain.find_path(from, to)
}

// A path that runs straight through `via`, and doesn't cross itself there.
pub fn path_via(
  take terrain: Terrain,
  from: Pose,
  via: Pose,
  to: Pose,
  budget: Int = 100_000,
) -> List<Point>? {
  before = Pose { ..via, point: via.point.moved(via.heading.opposite()) }
  after = Pose { ..via, point: via.point.moved(via.heading) }
  if not [before.point, via.point, after.point].all(point => terrain.is_open(point)) { return none }

  terrain.wall_off([from.point, via.point, after.point])
  there = try terrain.find_path(from, before, budget: budget)
  keep_off(edit terrain, there)
  there + [via.point] + (try terrain.find_path(after, to, budget: budget))
}

// The positions of a path's ends and of these cubicles' stations, in order, and each only once.
pub fn stops_on(path: [Point], cubicles: [Cubicle]) -> List<Int> {
  stations = cubicles.filter(cubicle => cubicle.station is not none)
  stops = Set.of(stations.map(cubicle => position(path, cubicle)) + [0, path.size - 1])
  List.filled_by(path.size, i => i).filter(i => stops.has(i))
}

// The line runs straight through each stop, so a leg begins a step after one and ends a step
// before the next.
pub fn leaving(path: [Point], stop: Int) -> Pose {
  Pose { point: path[stop + 1], heading: path[stop].heading_to(path[stop + 1]) }
}

pub fn arriving(path: [Point], stop: Int) -> Pose {
  Pose { point: path[stop - 1], heading: path[stop - 1].heading_to(path[stop]) }
}

// The points on either side of each diagonal step.
fn corners_cut_by(path: [Point]) -> List<Point> {
  var corners = List<Point>()
  for i in 1..path.size {
    (from, to) = (path[i - 1], path[i])
    if from.heading_to(to).is_diagonal() { corners += [Point(from.x, to.y), Point(to.x, from.y)] }
  }

  corners
}

// Where a leg of the cord may go, among these cubicles and the rest of the cord. A search won't cut
// a wall's corner, so to go wherever the right of way does, it has to be told which ones that cuts.
pub fn terrain_among(cubicles: [Cubicle], rest_of_cord: [Point], grazed: [Point] = []) -> Terrain {
  taken = plan.fixtures.flat_map(it => it.points()) + cubicles.flat_map(it => points_taken_by(it))
  var terrain = Terrain()
  terrain.rope_off(taken)
  terrain.wall_off(taken.filter(point => not grazed.has(point)))
  keep_off(edit terrain, rest_of_cord)
  terrain
}

fn points_taken_by(cubicle: Cubicle) -> List<Point> {
  if cubicle.label_area() is some(label) {
    cubicle.area().points() + label.points()
  } else {
    Area.around(cubicle.center, passing_distance).points()
  }
}

// Two stretches of cord side by side would be hard to follow, so that costs extra.
fn keep_off(edit terrain: Terrain, cord: [Point]) {
  terrain.wall_off(cord)
  for point in cord {
    terrain.add_toll(Area.around(point, 1).points(), step_cost / 2)
  }
}
