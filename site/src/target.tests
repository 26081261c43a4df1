import json
import ./paint/vector { at }
import ./rules/calendar { last_day }
import ./rules/office { Office, office_on }
import ./rules/staff { colleagues }
import ./samples { busy_office }

test "every part of a station's ring, cubicle and name is that station's, at any zoom" {
  set_time_limit(120s)
  office = json.decode<Office>(busy_office)
  stations = office.stations()
  scale = each(3.0, 4.0, 11.0, 23.0, 48.0)
  for cubicle in stations {
    (some(station), some(name)) = (cubicle.station, cubicle.label_area()) else panic("no station")

    // This is the ring's size while the mouse is on it.
    ring = List.filled_by(12, i => spot(station.platform) + at(F64(i).cos(), F64(i).sin()) * 0.84)
    for place in ring + (cubicle.area().points() + name.points()).map(point => spot(point)) {
      expect target_among(stations, office.day, place, scale) == :station(station)
    }
  }
}

test "a stop is as easy to touch as a station, at any zoom, and is floor until it's drawn" {
  (day, scale) = (each(0..=last_day), each(3.0, 11.0, 48.0))
  var stops: List<(Point, Int)> = [(Point(50, 1), 0)]
  for it in colleagues {
    stops += [it.errand.pose, it.door, it.haunt.pose].map(pose => (pose.point, it.arrives))

    // Anita's lane is 5. The interchanges are stretched over the rest when Dot takes lane 1.
    stops += [it.window_stop(), it.desk_stop()].map(point => (point, min(it.reroutes, 14)))
  }

  // A red station is recalled from 12 pixels away, or from the edge of its ring.
  reach = max(12.0 / scale, 0.85)
  for (point, first_day) in stops {
    if day >= first_day {
      for i in 0..12 {
        place = spot(point) + at(F64(i).cos(), F64(i).sin()) * (reach - 0.01)
        expect target_among([], day, place, scale) == :nothing
      }
    } else if reach < 1.0 {
      expect target_among([], day, spot(point), scale) == :carpet(point)
    }
  }

  // The floor begins just beyond that: left of the terminus, and above Kettle.
  for place in [at(49.99 - reach, 1.0), at(78.0, 20.99 - reach)] {
    expect target_among([], day, place, scale) is :carpet(_)
  }
}

test "a touch that's within reach of both a station and a stop recalls the station" {
  stations = office_on(3).stations()

  // At three pixels to a step, this is within reach of both Smoking Room and Did You Eat.
  expect target_among([], 3, at(34.0, 9.5), 3.0) == :nothing
  expect target_among(stations, 3, at(34.0, 9.5), 3.0)
    is :station(Station { name: "Did You Eat", .. })
}
