// Finds room for a cubicle that a visitor asks for. If it's on the cord, the right of way is bent
// round it, and it becomes a station.
import ./cord { arriving, leaving }
import ./cubicle { Cubicle, Station, passing_distance }
import ./grid { Area, Heading, Point, floor }
import ./memory
import ./office { Office }
import ./room { has_room }
import ./search { Pose, step_cost }
import ./stretch

// A cubicle goes at most this many steps from where it was asked for.
pub const reach = 5

// These keep the search quick, and the detours short.
const most_places_tried = 14
const detour_budget = 36 * step_cost

// A new cubicle, and the right of way that there would be with it.
pub data Proposal { cubicle: Cubicle, way: List<Point> }

spec fn may_join(cubicle: Cubicle, office: Office) -> Bool {
  cubicle.due == office.day and cubicle.looks_back() and has_room(cubicle, office.cubicles)
}

pub fn propose(office: Office, wanted: Point) -> Proposal? {
  claim if result is some(proposal) { may_join(proposal.cubicle, office) }

  if not floor.grown(1).has(wanted) { return none }

  places = Area.around(wanted, reach)
    .points()
    .sorted_by(center => center.squared_distance(wanted))
    .map(center => Cubicle { center, due: office.day })
    .filter(cubicle => has_room(cubicle, office.cubicles))
  if office.cord.any(point => point.steps_to(wanted) <= passing_distance) {
    for place in places[..min(places.size, most_places_tried)] {
      if as_station(office, place) is some(proposal) { return proposal }
    }
  }

  cubicle = try places.first_where(
    it => not it.is_passed_by(office.way) and not it.is_passed_by(office.cord)
  )
  Proposal { cubicle, way: office.way }
}

// Tries a platform on each side of the cubicle, and takes the one that leaves the neatest line.
fn as_station(office: Office, place: Cubicle) -> Proposal? {
  proved require place.due == office.day
  claim if result is some(proposal) { may_join(proposal.cubicle, office) }

  stops = cord.stops_on(office.way, office.cubicles)
  var proposals = List<Proposal>()
  for side in Heading.all {
    invariant every proposal in proposals { may_join(proposal.cubicle, office) }

    platform = place.center.moved(side, steps: passing_distance)
    leg = nearest_leg(office.way, stops, platform)
    topic = stretch.topic_after(leg.from, office.way, office.cubicles)
    station = Station { name: memory.recall(topic).call.name, topic, platform }
    cubicle = Cubicle { ..place, station }
    if not has_room(cubicle, office.cubicles) { continue }
    for way in ways_past(office, leg, cubicle, platform) {
      proposals.push(Proposal { cubicle: copy cubicle, way })
    }
  }

  proposals.min_by(proposal => untidiness(proposal.way))
}

// A part of the right of way, by the positions of the stops at its ends.
type Leg { from: Int, to: Int }

fn nearest_leg(way: [Point], stops: [Int], point: Point) -> Leg {
  nearest = nearest_position(way, point)
  next = max(1, stops.partition_point(stop => stop < nearest))
  Leg { from: stops[next - 1], to: stops[next] }
}

// The ways to bend a leg through a new platform, in either direction.
fn ways_past(office: Office, leg: Leg, cubicle: Cubicle, platform: Point) -> List<List<Point>> {
  way = office.way
  Leg { from, to } = leg
  (head, tail) = (way[..=from], way[to..])
  unmoved = way[..=from + 1] + way[to - 1..]
  if unmoved.any(point => cubicle.covers(Area.around(point, 0))) { return [] }

  terrain = cord.terrain_among(office.cubicles + [cubicle], head + tail)
  [-2, 2].filter_map(eighths => {
    via = Pose { point: platform, heading: cubicle.center.heading_to(platform).turned(eighths) }
    detour =
      cord.path_via(copy terrain, leaving(way, from), via, arriving(way, to), budget: detour_budget)
    some(head + (try detour) + tail)
  })
}

fn nearest_position(path: [Point], point: Point) -> Int {
  List.filled_by(path.size, i => i).min_by(i => path[i].squared_distance(point))
    else panic("a line has no points")
}

// A bend is as bad as two more steps.
fn untidiness(path: [Point]) -> Int {
  var total = path.size
  for i in 1..path.size - 1 {
    if arriving(path, i).heading != leaving(path, i).heading { total += 2 }
  }

  total
}
