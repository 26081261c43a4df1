// Threads the colleagues' lines between the cubicles.
import ./staff { Colleague, arrived_by, colleagues }
import ./cubicle { Cubicle }
import ./grid { Area, Point, floor, has_map_angles, never_doubles_back }
import ./plan
import ./search { Pose, Terrain, is_trail, path_of, step_cost }

// Crossing a line or a name costs this once, and running along it costs this at every step.
const line_toll = 5 * step_cost
const name_toll = 14 * step_cost

// The lines of those who have arrived, in the order that they're listed in `colleagues`. Anyone who
// has no way through goes without one, so that the page can go on.
pub fn routes_among(cubicles: [Cubicle], cord: [Point], day: Int) -> List<List<Point>?> {
  spec owners = colleagues.filter(colleague => colleague.arrives <= day)
  claim never panics
  claim result.size == owners.size
  claim every i, line in result {
    if line is some(route) {
      is_threaded(route, cubicles) and calls_at_stops(route, owners[i], day)
    }
  }

  arrived = arrived_by(day)
  var terrain = terrain_of(cubicles, cord)
  var routes: List<List<Point>?> = List.filled(arrived.size, none)

  // The inside lane goes first, so that the others curve round it without crossing.
  for i in List.filled_by(arrived.size, i => i).sorted_by(i => -arrived[i].lane) {
    invariant walls_off(terrain, cubicles) and routes.size == arrived.size
    invariant every j, line in routes {
      if line is some(found) {
        is_threaded(found, cubicles) and calls_at_stops(found, arrived[j], day)
      }
    }

    route = route_of(arrived[i], day, terrain) else continue
    terrain.add_toll(route, line_toll)
    routes[i] = route
  }

  routes
}

// The lanes are taken as they are, since an office never has a cubicle on them.
pub spec fn is_threaded(route: [Point], cubicles: [Cubicle]) -> Bool {
  has_map_angles(route) and never_doubles_back(route) and every point in route {
    floor.has(point) and (plan.colleagues_lanes.has(point) or is_clear(point, cubicles))
  }
}

spec fn is_clear(point: Point, cubicles: [Cubicle]) -> Bool {
  every cubicle in cubicles { not cubicle.area().has(point) }
}

spec fn calls_at_stops(route: [Point], owner: Colleague, day: Int) -> Bool {
  ends_well = if day < owner.reroutes {
    route.last() == owner.haunt.pose.point
  } else {
    route.has(owner.window_stop()) and route.last() == owner.desk_stop()
  }

  route.first() == owner.errand.pose.point and route.has(owner.door.point) and ends_well
}

fn route_of(colleague: Colleague, day: Int, terrain: Terrain) -> List<Point>? {
  proved require 1 <= colleague.lane <= 5
  claim never panics
  claim if result is some(route) {
    has_map_angles(route)
      and never_doubles_back(route)
      and calls_at_stops(route, colleague, day)
      and every point in route { terrain.is_open(point) or plan.colleagues_lanes.has(point) }
  }

  if not terrain.is_open(colleague.errand.pose.point) { return none }
  to_door = try continued([colleague.errand.pose], colleague.door, terrain)
  if day < colleague.reroutes {
    return path_of(try continued(to_door, colleague.haunt.pose, terrain))
  }

  lane = lane_of(colleague)
  path_of((try continued(to_door, lane[0], terrain)) + lane[1..])
}

// A trail may come to a stop at an angle, and has to turn from the way that it's then facing.
fn continued(trail: [Pose], to: Pose, terrain: Terrain) -> List<Pose>? {
  proved require trail.size > 0 and is_open_trail(trail, terrain)
  claim never panics
  claim if result is some(longer) {
    is_open_trail(longer, terrain)
      and longer.size >= trail.size
      and longer[..trail.size] == trail
      and longer[longer.size - 1].point == to.point
      and longer[longer.size - 1].can_turn(to.heading)
  }

  trail + (try terrain.find_trail(trail[trail.size - 1], to))[1..]
}

spec fn is_open_trail(trail: [Pose], terrain: Terrain) -> Bool {
  is_trail(trail) and every pose in trail { terrain.is_open(pose.point) }
}

// The way from the window to Martin's desk.
fn lane_of(colleague: Colleague) -> List<Pose> {
  (window, desk) = (colleague.window_stop(), colleague.desk_stop())
  List.filled_by(window.x - desk.x + 1, steps => Pose {
    point: window.moved(:west, steps: steps),
    heading: :west,
  })
}

// There's an aisle round every cubicle, which leaves a way through. The lanes to Martin's desk can
// only be entered from the window's end.
fn terrain_of(cubicles: [Cubicle], cord: [Point]) -> Terrain {
  claim never panics
  claim walls_off(result, cubicles)

  var terrain = Terrain()
  terrain.wall_off(Area { ..plan.colleagues_lanes, right: staff.window_column - 1 }.points())
  terrain.add_toll(cord, line_toll)
  for sign in plan.signs { terrain.add_toll(on_floor(sign), name_toll) }
  for done, cubicle in cubicles {
    invariant walls_off(terrain, cubicles[..done])

    terrain.wall_off(on_floor(cubicle.area()))
    (some(platform), some(label)) = (cubicle.platform(), cubicle.label_area()) else continue
    terrain.add_toll(on_floor(Area.around(platform, 1)) + on_floor(label), name_toll)
  }

  terrain
}

spec fn walls_off(terrain: Terrain, cubicles: [Cubicle]) -> Bool {
  every point: Point { not terrain.is_open(point) or is_clear(point, cubicles) }
}

fn on_floor(area: Area) -> List<Point> { area.within(floor).points() }
