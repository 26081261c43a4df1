// Threads the colleagues' lines between the cubicles.
import ./staff { Colleague, colleagues }
import ./cord { arriving }
import ./cubicle { Cubicle }
import ./grid { Area, Point, path_through }
import ./plan
import ./search { Pose, Terrain, step_cost }

// Crossing a line or a name costs this once, and running along it costs this at every step.
const line_toll = 5 * step_cost
const name_toll = 14 * step_cost

// The lines of those who have arrived, in the order that they're listed in `colleagues`. Anyone who
// has no way through goes without one, so that the page can go on.
pub fn routes_among(cubicles: [Cubicle], cord: [Point], day: Int) -> List<List<Point>?> {
  arrived = colleagues.filter(colleague => colleague.arrives <= day)
  var terrain = terrain_of(cubicles, cord)
  var routes: List<List<Point>?> = List.filled(arrived.size, none)

  // The inside lane goes first, so that the others curve round it without crossing.
  for i in List.filled_by(arrived.size, i => i).sorted_by(i => -arrived[i].lane) {
    route = route_of(arrived[i], day, terrain) else continue
    terrain.add_toll(route, line_toll)
    routes[i] = route
  }

  routes
}

fn route_of(colleague: Colleague, day: Int, terrain: Terrain) -> List<Point>? {
  to_door = try terrain.find_path(colleague.errand.pose, colleague.door)

  // They may come to the door at an angle, and have to turn from the way that they're then facing.
  door = Pose { ..colleague.door, heading: arriving(to_door, to_door.size - 1).heading }
  if day < colleague.reroutes {
    return to_door + (try terrain.find_path(door, colleague.haunt.pose))[1..]
  }

  window = Pose { point: colleague.window_stop(), heading: :west }
  to_desk = path_through([window.point, colleague.desk_stop()])
  to_door + (try terrain.find_path(door, window))[1..] + to_desk[1..]
}

// There's an aisle round every cubicle, which leaves a way through. The lanes to Martin's desk can
// only be entered from the window's end.
fn terrain_of(cubicles: [Cubicle], cord: [Point]) -> Terrain {
  var terrain = Terrain()
  terrain.wall_off(Area { ..plan.colleagues_lanes, right: staff.window_column - 1 }.points())
  terrain.add_toll(cord, line_toll)
  for sign in plan.signs { terrain.add_toll(sign.points(), name_toll) }
  for cubicle in cubicles {
    terrain.wall_off(cubicle.area().points())
    (some(platform), some(label)) = (cubicle.platform(), cubicle.label_area()) else continue
    terrain.add_toll(Area.around(platform, 1).points() + label.points(), name_toll)
  }

  terrain
}
