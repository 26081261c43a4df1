// Finds the neatest way across the floor: a short one with few bends, and none sharper than a
// right angle.
import ./grid { Area, Heading, Point, floor, has_map_angles, never_doubles_back }

const columns = floor.right + 1
const point_count = columns * (floor.bottom + 1)

// Every cost is in tenths of a straight step.
pub const step_cost = 10
const diagonal_cost = 14
const largest_budget = 100_000

pub type Cost = Int where 0 <= it <= largest_budget

table bend_cost(eighths: Int) -> Int? {
  0      => 0
  1 or 7 => 24
  2 or 6 => 90
  else   => none
}

// A place on a line, and the way that the line is going there.
pub data Pose { point: Point, heading: Heading }

// A trail is a line with the way that it's going at each point.
pub spec fn is_trail(poses: [Pose]) -> Bool {
  every i in 1..poses.size { poses[i - 1].leads_to(poses[i]) }
}

// Whether the next pose is a turn and one step forward from this one.
pub spec fn Pose.leads_to(self, next: Pose) -> Bool {
  @can_turn(next.heading)
    and next.point.x == @point.x + next.heading.dx
    and next.point.y == @point.y + next.heading.dy
}

// Whether it's no more than a right angle to this heading.
pub spec fn Pose.can_turn(self, to: Heading) -> Bool {
  @heading.dx * to.dx + @heading.dy * to.dy >= 0
}

pub fn path_of(trail: [Pose]) -> List<Point> {
  claim if is_trail(trail) { has_map_angles(result) and never_doubles_back(result) }

  trail.map(pose => pose.point)
}

// What it costs to step on each point. A wall has no price.
pub type Terrain { tolls: List<Cost?> }
  claim @tolls.size == point_count

pub fn Terrain.new() -> Terrain { Terrain { tolls: List.filled(point_count, some(0)) } }

pub fn Terrain.wall_off(edit self, points: [Point]) {
  claim every point: Point {
    @is_open(point) == ((old self).is_open(point) and not points.has(point))
  }

  for point in points {
    if floor.has(point) { @tolls[index_of(point)] = none }
  }
}

// Tolls stop adding up at the largest budget, which already leaves nothing to pay for the step.
pub fn Terrain.add_toll(edit self, points: [Point], cost: Cost) {
  claim every point: Point { @is_open(point) == (old self).is_open(point) }

  for point in points {
    if @toll(point) is some(toll) { @tolls[index_of(point)] = min(toll + cost, largest_budget) }
  }
}

// No line can afford to step on these points, but one may cut their corners.
pub fn Terrain.rope_off(edit self, points: [Point]) { @add_toll(points, largest_budget) }

fn Terrain.toll(self, point: Point) -> Int? {
  if floor.has(point) { @tolls[index_of(point)] } else { none }
}

pub fn Terrain.is_open(self, point: Point) -> Bool { @toll(point) is not none }

// A diagonal step can't cut a wall's corner, which also keeps it from slipping through a line.
fn Terrain.cost_of_step(self, from: Point, heading: Heading) -> Int? {
  to = from.moved(heading)
  toll = try @toll(to)
  if not heading.is_diagonal() { return step_cost + toll }
  if not (@is_open(Point(from.x, to.y)) and @is_open(Point(to.x, from.y))) { return none }
  diagonal_cost + toll
}

// The cheapest way to a pose that has been found so far. `previous` is an earlier visit's number.
type Visit { pose: Pose, cost: Cost, previous: Size? }

// Each visit but the first is one move on from an earlier one.
spec fn are_linked(visits: [Visit]) -> Bool {
  every number, visit in visits {
    match visit.previous {
      some(previous) => previous < number and visits[previous].pose.leads_to(visit.pose)
      none => number == 0
    }
  }
}

pub fn Terrain.find_path(
  self,
  from: Pose,
  to: Pose,
  budget: Cost = largest_budget,
) -> List<Point>? {
  path_of(try @find_trail(from, to, budget: budget))
}

// The cheapest trail between two poses, by A*, or none if there's none that costs `budget` or less.
pub fn Terrain.find_trail(
  self,
  from: Pose,
  to: Pose,
  budget: Cost = largest_budget,
) -> List<Pose>? {
  require floor.has(from.point)
  claim never panics
  claim if result is some(trail) {
    is_trail(trail)
      and trail.first() == from
      and (trail.last() is some(end) and end.point == to.point and end.can_turn(to.heading))
      and every i in 1..trail.size { @is_open(trail[i].point) }
  }

  if from.point == to.point and turn_cost(from.heading, to.heading) is none { return none }

  var visits: List<Visit> = [Visit { pose: from, cost: 0, previous: none }]
  var cheapest = Map<Int, Int>()
  var queue = Heap<(Int, Int)>()
  queue.push((0, 0), (a, b) => a < b)
  while queue.pop((a, b) => a < b) is some((_, number)) {
    invariant are_linked(visits) and visits.first()?.pose == from
    invariant every entry in queue.items() { 0 <= entry.1 < visits.size }
    invariant every i in 1..visits.size { @admits(visits[i].pose, to) }

    visit = visits[number]
    if visit.pose.point == to.point { return retrace(visits, number) }
    if visit.cost > (cheapest.get(visit.pose.key()) else visit.cost) { continue }

    for eighths in -2..3 {
      invariant are_linked(visits) and visits.first()?.pose == from and visits.get(number) == visit
      invariant every entry in queue.items() { 0 <= entry.1 < visits.size }
      invariant every i in 1..visits.size { @admits(visits[i].pose, to) }

      heading = visit.pose.heading.turned(eighths)
      pose = Pose { point: visit.pose.point.moved(heading), heading }
      cost = visit.cost + (@cost_of_move(visit.pose, pose, to) else continue)
      estimate = cost + least_cost(pose.point, to.point)
      if estimate > budget or (cheapest.get(pose.key()) is some(best) and best <= cost) { continue }
      cheapest[pose.key()] = cost
      queue.push((estimate, visits.size), (a, b) => a < b)
      visits.push(Visit { pose, cost, previous: number })
    }
  }

  none
}

spec fn Terrain.admits(self, pose: Pose, goal: Pose) -> Bool {
  @is_open(pose.point) and (pose.point != goal.point or pose.can_turn(goal.heading))
}

// The move that reaches the goal also pays to face the way that the line goes on from there.
fn Terrain.cost_of_move(self, from: Pose, to: Pose, goal: Pose) -> Int? {
  claim if result is not none and to.point == from.point.moved(to.heading) {
    from.leads_to(to) and @admits(to, goal)
  }

  cost = (try @cost_of_step(from.point, to.heading)) + (try turn_cost(from.heading, to.heading))
  if to.point == goal.point { cost + (try turn_cost(to.heading, goal.heading)) } else { cost }
}

fn turn_cost(from: Heading, to: Heading) -> Int? { bend_cost((Int(to) - Int(from)).floor_mod(8)) }

fn least_cost(from: Point, to: Point) -> Int {
  (across, down) = ((from.x - to.x).abs(), (from.y - to.y).abs())
  diagonal_cost * min(across, down) + step_cost * (across - down).abs()
}

fn retrace(visits: [Visit], last: Size) -> List<Pose> {
  proved require are_linked(visits) and last < visits.size
  claim never panics
  claim is_trail(result) and result.first() == visits[0].pose and result.last() == visits[last].pose
  claim every i in 1..result.size {
    any number in 1..visits.size { result[i] == visits[number].pose }
  }

  var backward: List<Pose> = [visits[last].pose]
  var number = last
  while visits[number].previous is some(previous) {
    invariant backward.first() == visits[last].pose and backward.last() == visits[number].pose
    invariant every i in 1..backward.size { backward[i].leads_to(backward[i - 1]) }
    invariant every i in 0..backward.size - 1 {
      any n in 1..visits.size { backward[i] == visits[n].pose }
    }

    backward.push(visits[previous].pose)
    number = previous
  }

  backward.reversed()
}

fn index_of(point: Point) -> Int { point.y * columns + point.x }
fn Pose.key(self) -> Int { index_of(@point) * 8 + Int(@heading) }
