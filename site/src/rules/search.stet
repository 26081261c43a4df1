// Finds the neatest way across the floor: a short one with few bends, and none sharper than a
// right angle.
import ./grid { Area, Heading, Point, floor }

const columns = floor.right + 1
const point_count = columns * (floor.bottom + 1)

// Every cost is in tenths of a straight step.
pub const step_cost = 10
const diagonal_cost = 14

table bend_cost(eighths: Int) -> Int? {
  0      => 0
  1 or 7 => 24
  2 or 6 => 90
  else   => none
}

// A place on a line, and the way that the line is going there.
pub data Pose { point: Point, heading: Heading }

// What it costs to step on each point. A wall has no price.
pub type Terrain { tolls: List<Int?> }

pub fn Terrain.new() -> Terrain { Terrain { tolls: List.filled(point_count, some(0)) } }

pub fn Terrain.wall_off(edit self, points: [Point]) {
  for point in points {
    if floor.has(point) { @tolls[index_of(point)] = none }
  }
}

pub fn Terrain.add_toll(edit self, points: [Point], cost: Int) {
  for point in points {
    if @toll(point) is some(toll) { @tolls[index_of(point)] = toll + cost }
  }
}

fn Terrain.toll(self, point: Point) -> Int? {
  if floor.has(point) { @tolls[index_of(point)] } else { none }
}

pub fn Terrain.is_open(self, point: Point) -> Bool { @toll(point) is not none }

// A diagonal step can't cut a wall's corner, which also keeps it from slipping through a line.
fn Terrain.cost_of_step(self, from: Point, heading: Heading) -> Int? {
  to = from.moved(heading)
  toll = try @toll(to)
  if not heading.is_diagonal() { return step_cost + toll }
  if not (@is_open(Point(from.x, to.y)) and @is_open(Point(to.x, from.y))) { return none }
  diagonal_cost + toll
}

// The cheapest way to a pose that has been found so far. `previous` is an earlier visit's number.
type Visit { pose: Pose, cost: Int, previous: Int? }

// The cheapest path between two poses, by A*, or none if there's none that costs `budget` or less.
pub fn Terrain.find_path(self, from: Pose, to: Pose, budget: Int = 100_000) -> List<Point>? {
  var visits: List<Visit> = [Visit { pose: from, cost: 0, previous: none }]
  var cheapest = Map<Int, Int>()
  var queue = Heap<(Int, Int)>()
  queue.push((0, 0), (a, b) => a < b)
  while queue.pop((a, b) => a < b) is some((_, number)) {
    visit = visits[number]
    if visit.pose.point == to.point { return retrace(visits, number) }
    if visit.cost > (cheapest.get(visit.pose.key()) else visit.cost) { continue }

    for eighths in -2..=2 {
      heading = visit.pose.heading.turned(eighths)
      pose = Pose { point: visit.pose.point.moved(heading), heading }
      cost = visit.cost + (@cost_of_move(visit.pose, pose, to) else continue)
      estimate = cost + least_cost(pose.point, to.point)
      if estimate > budget or (cheapest.get(pose.key()) is some(best) and best <= cost) { continue }
      cheapest[pose.key()] = cost
      queue.push((estimate, visits.size), (a, b) => a < b)
      visits.push(Visit { pose, cost, previous: number })
    }
  }

  none
}

// The move that reaches the goal also pays to face the way that the line goes on from there.
fn Terrain.cost_of_move(self, from: Pose, to: Pose, goal: Pose) -> Int? {
  cost = (try @cost_of_step(from.point, to.heading)) + (try turn_cost(from.heading, to.heading))
  if to.point == goal.point { cost + (try turn_cost(to.heading, goal.heading)) } else { cost }
}

fn turn_cost(from: Heading, to: Heading) -> Int? { bend_cost((Int(to) - Int(from)).floor_mod(8)) }

fn least_cost(from: Point, to: Point) -> Int {
  (across, down) = ((from.x - to.x).abs(), (from.y - to.y).abs())
  diagonal_cost * min(across, down) + step_cost * (across - down).abs()
}

fn retrace(visits: [Visit], last: Int) -> List<Point> {
  var path = List<Point>()
  var next = some(last)
  while next is some(number) {
    path.push(visits[number].pose.point)
    next = visits[number].previous
  }

  path.reversed()
}

fn index_of(point: Point) -> Int { point.y * columns + point.x }
fn Pose.key(self) -> Int { index_of(@point) * 8 + Int(@heading) }
