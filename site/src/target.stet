// What's at a place on the map, for someone who points at it.
import ./paint/network { is_at_stop }
import ./paint/stations { is_at_terminus, largest_ring_radius }
import ./paint/vector { Vector, spot }
import ./rules/cubicle { Cubicle, Station }
import ./rules/grid { Area, Point, floor }

// How near to a platform a touch has to be, in pixels.
const touch_radius = 12.0

pub type Target = station(Station) | carpet(Point) | nothing

// What's drawn at a place comes before a platform that's only near it.
pub fn target_among(stations: [Cubicle], day: Int, place: Vector, scale: F64) -> Target {
  if platform_within(largest_ring_radius, place, stations) is some(station) {
    return :station(station)
  }

  point = Point(nearest_coordinate(place.x), nearest_coordinate(place.y))
  under = stations.first_where(cubicle => cubicle.covers(Area.around(point, 0)))
  if under?.station is some(station) { return :station(station) }

  reach = max(largest_ring_radius, touch_radius / scale)
  if platform_within(reach, place, stations) is some(station) { return :station(station) }

  // These look like stations, but have no call to recall.
  if is_at_terminus(place, reach) or is_at_stop(place, reach, day) { return :nothing }
  if floor.has(point) { :carpet(point) } else { :nothing }
}

fn platform_within(steps: F64, place: Vector, stations: [Cubicle]) -> Station? {
  stations
    .filter_map(cubicle => cubicle.station)
    .filter(station => (spot(station.platform) - place).length() <= steps)
    .min_by(station => (spot(station.platform) - place).length())
}

fn nearest_coordinate(value: F64) -> Int { value.round().to_int_clamped(low: -1000, high: 1000) }
