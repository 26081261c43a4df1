// Draws the stops on the colleagues' lines, and the key to those lines.
import ../rules/staff { Landmark, arrived_by, colleagues }
import ./color { Color, Inks, cord_red, hex, white }
import ./pen { Lettering, Pen }
import ./stations { draw_interchange }
import ./vector { Patch, Vector, at, spot }

pub const line_colors = [hex(0xeba80e), hex(0x9b3a96), hex(0x2a5fc4), hex(0x2e9a4e), hex(0x22b3c4)]

const key_corner = at(1.0, -13.3)

// The room for a stop's name.
const name_size = at(5.2, 1.3)

pub fn draw_stops(pen: Pen, day: Int, inks: Inks) {
  for i, colleague in arrived_by(day) {
    draw_landmark(pen, colleague.errand, line_colors[i], inks)
    draw_stop(pen, spot(colleague.door.point), line_colors[i])

    // A haunt that nobody goes to any more stays on the map, as a disused station.
    is_disused = colleague.reroutes <= day
    pen.place(
      Vector {},
      opacity: if is_disused { 0.4 } else { 1.0 },
      () => draw_landmark(pen, colleague.haunt, line_colors[i], inks),
    )
  }

  if relay_on(day) is some(relay) { draw_relay(pen, relay, inks) }
}

// Whether a place is on the name of a stop that's drawn on this day, or within `reach` of the
// middle of its ring.
pub fn is_at_stop(place: Vector, reach: F64, day: Int) -> Bool {
  arrived = arrived_by(day)
  var rings = arrived
    .flat_map(it => [it.errand.pose, it.door, it.haunt.pose])
    .map(pose => Patch { corner: spot(pose.point) })
  var names = arrived.flat_map(it => [room_for_name(it.errand), room_for_name(it.haunt)])
  if relay_on(day) is some(relay) {
    rings += [relay.window, relay.desk]
    names.push(relay.room_for_name())
  }

  rings.any(ring => ring.has(place, within: reach)) or names.any(name => name.has(place))
}

fn draw_stop(pen: Pen, center: Vector, color: Color) {
  pen.disc(center, 0.38, white)
  pen.stroke(0.2, color)
}

fn draw_landmark(pen: Pen, landmark: Landmark, color: Color, inks: Inks) {
  draw_stop(pen, spot(landmark.pose.point), color)
  room = room_for_name(landmark)
  pen.write(landmark.name, room.middle(), Lettering { ..small_print(inks), max_width: room.size.x })
}

fn room_for_name(landmark: Landmark) -> Patch {
  Patch { corner: spot(landmark.pose.point) + at(0.0, 1.1) - name_size / 2.0, size: name_size }
}

fn small_print(inks: Inks) -> Lettering {
  Lettering { size: 0.85, color: inks.text, weight: 400, halo: inks.paper.faded(0.8) }
}

// The two interchanges where colleagues look at the sky, and where they tell Martin about it. Each
// is the line down the middle of its ring, which crosses the lanes that are in use.
type Relay { window: Patch, desk: Patch }

fn relay_on(day: Int) -> Relay? {
  helpers = colleagues.filter(it => it.reroutes <= day)
  (first, last) = (try helpers.min_by(it => it.lane), try helpers.max_by(it => it.lane))
  size = at(0.0, F64(last.lane - first.lane))
  Relay {
    window: Patch { corner: spot(first.window_stop()), size },
    desk: Patch { corner: spot(first.desk_stop()), size },
  }
}

fn Relay.room_for_name(self) -> Patch {
  Patch { corner: @desk.middle() - at(1.2 + name_size.x, name_size.y / 2.0), size: name_size }
}

fn draw_relay(pen: Pen, relay: Relay, inks: Inks) {
  bottom = relay.desk.corner + relay.desk.size
  pen.dashed(0.01, 0.45, () => pen.line([bottom, bottom + at(0.0, 2.6)], 0.22, inks.text))
  for ring in [relay.window, relay.desk] {
    draw_interchange(pen, ring.corner, ring.corner + ring.size, scale: 0.9)
  }

  room = relay.room_for_name()
  style = Lettering { ..small_print(inks), size: 1.0, align: :right, max_width: room.size.x }
  pen.write("Pass It On", room.middle() + at(room.size.x / 2.0, 0.0), style)
}

// The key is pinned up with the third colleague, by when the view is wide enough to have room for
// it.
pub fn draw_key(pen: Pen, day: Int, inks: Inks) {
  arrived = arrived_by(day)
  if arrived.size < 3 { return }
  pen.place(key_corner, () => {
    pen.box(Vector {}, at(17.0, 4.0 + 1.35 * F64(arrived.size)), inks.paper, radius: 0.3)
    title = if inks.darkness < 0.5 { "Key to lines" } else { "Night service" }
    pen.write(title, at(1.0, 1.3), Lettering { size: 1.05, color: inks.text, align: :left })
    draw_key_row(pen, 0, "Martin, on the phone", cord_red, inks)
    for i, colleague in arrived {
      note = if colleague.reroutes <= day { "via the window" } else { colleague.job[..] }
      draw_key_row(pen, i + 1, "{colleague.name}, {note}", line_colors[i], inks)
    }
  })
}

fn draw_key_row(pen: Pen, row: Int, words: Str, color: Color, inks: Inks) {
  y = 2.85 + 1.35 * F64(row)
  pen.line([at(1.2, y), at(3.8, y)], 0.5, color)
  pen.write(words, at(4.8, y), Lettering { ..small_print(inks), size: 0.95, align: :left })
}
