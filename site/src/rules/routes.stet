// Threads the colleagues' lines between the cubicles.
import ./staff { Colleague, colleagues }
import ./cubicle { Cubicle }
import ./grid { Area, Point, path_through }
import ./office { Office }
import ./plan
import ./search { Pose, Terrain, step_cost }

// Crossing a line or a name costs this once, and running along it costs this at every step.
const line_toll = 5 * step_cost
const name_toll = 14 * step_cost

// The lines of those who have arrived, in the order that they're listed in `colleagues`.
pub fn routes_in(office: Office) -> List<List<Point>> {
  var terrain = terrain_of(office.present(), office.cord)
  var routes = List<List<Point>>()
  for colleague in colleagues {
    if colleague.arrives > office.day { break }
    route = route_of(colleague, office.day, terrain) else panic("{colleague.name} is walled in")
    terrain.add_toll(route, line_toll)
    routes.push(route)
  }

  routes
}

fn route_of(colleague: Colleague, day: Int, terrain: Terrain) -> List<Point>? {
  to_door = try terrain.find_path(colleague.errand.pose, colleague.door)
  if day < colleague.reroutes {
    return to_door + (try terrain.find_path(colleague.door, colleague.haunt.pose))[1..]
  }

  window = Pose { point: colleague.window_stop(), heading: :west }
  to_desk = path_through([window.point, colleague.desk_stop()])
  to_door + (try terrain.find_path(colleague.door, window))[1..] + to_desk[1..]
}

// Only cubicles are walls. There's an aisle round each of those, so there's always a way through.
fn terrain_of(cubicles: [Cubicle], cord: [Point]) -> Terrain {
  var terrain = Terrain()
  terrain.add_toll(cord, line_toll)
  for sign in plan.signs { terrain.add_toll(sign.points(), name_toll) }
  for cubicle in cubicles {
    terrain.wall_off(cubicle.area().points())
    (some(platform), some(label)) = (cubicle.platform(), cubicle.label_area()) else continue
    terrain.add_toll(Area.around(platform, 1).points() + label.points(), name_toll)
  }

  terrain
}
