import random
import ../rules/calendar { last_day }
import ../rules/routes { routes_among }
import ../rules/staff { colleagues }

// These are the canvases of a desktop, a phone held each way, and the saved picture.
const usual_canvases = [at(1112.0, 847.0), at(390.0, 343.0), at(472.0, 315.0), at(1440.0, 1095.0)]

// Opposite corners of the ink that's round each point of a line, each stop and each name.
fn inked_places(office: Office, routes: [List<Point>?]) -> List<Vector> {
  // "Pass It On" begins at the first, and the sign by the window ends at the second.
  var places: List<Vector> = [at(20.5, 1.0), at(64.7, 1.9)]
  for point in office.cord + routes.flat_map(route => route else []) {
    places.extend([spot(point) - at(0.65, 0.65), spot(point) + at(0.65, 0.65)])
  }

  for colleague in colleagues[..routes.size] {
    for landmark in [colleague.errand, colleague.haunt] {
      stop = spot(landmark.pose.point)
      places.extend([stop - at(2.6, 0.5), stop + at(2.6, 1.7)])
    }
  }

  for name in office.present().filter_map(cubicle => cubicle.label_area()) {
    places.push(at(F64(name.left) - 0.6, F64(name.top) - 0.8))
    places.push(at(F64(name.right) + 0.6, F64(name.bottom) + 0.8))
  }

  places
}

fn is_in_sight(pixel: Vector, canvas: Vector) -> Bool {
  is_behind_buttons = pixel.x > canvas.x - 112.0 and pixel.y > canvas.y - 40.0
  0.0 <= pixel.x <= canvas.x and 0.0 <= pixel.y <= canvas.y and not is_behind_buttons
}

test "every line, stop and name is in sight, on any day and any canvas, whatever has been built" {
  set_time_limit(120s)
  (seed, builds_a_day) = each((1, 0), (2, 1), (3, 3))
  var rng = random.new(seed)
  var office = Office()
  for _ in 0..=last_day {
    for _ in 0..builds_a_day {
      _ = office.add_cubicle(office.cord[rng.below(office.cord.size)])
    }

    routes = routes_among(office.present(), office.cord, office.day)
    places = inked_places(office, routes)
    others = List.filled_by(12, _ => at(F64(280 + rng.below(1700)), F64(200 + rng.below(1200))))
    for canvas in usual_canvases + others {
      view = whole_office(office, routes, canvas)
      expect places.filter(place => not is_in_sight(on_canvas(view, place), canvas)) == []
    }

    office.next_morning()
  }
}
