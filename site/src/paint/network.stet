// Draws the stops on the colleagues' lines, and the key to those lines.
import ../rules/staff { Colleague, Landmark, colleagues }
import ./color { Color, Inks, cord_red, hex, white }
import ./pen { Lettering, Pen }
import ./stations { draw_interchange }
import ./vector { Vector, at, spot }

pub const line_colors = [hex(0xeba80e), hex(0x9b3a96), hex(0x2a5fc4), hex(0x2e9a4e), hex(0x22b3c4)]

const key_corner = at(1.0, -13.3)

pub fn draw_stops(pen: Pen, day: Int, inks: Inks) {
  for i, colleague in colleagues {
    if colleague.arrives > day { continue }
    draw_landmark(pen, colleague.errand, line_colors[i], inks)
    draw_stop(pen, spot(colleague.door.point), line_colors[i])

    // A haunt that nobody goes to any more stays on the map, as a disused station.
    is_disused = colleague.reroutes <= day
    pen.place(
      Vector {},
      opacity: if is_disused { 0.4 } else { 1.0 },
      () => draw_landmark(pen, colleague.haunt, line_colors[i], inks),
    )
  }

  draw_relay(pen, colleagues.filter(it => it.reroutes <= day), inks)
}

fn draw_stop(pen: Pen, center: Vector, color: Color) {
  pen.disc(center, 0.38, white)
  pen.stroke(0.2, color)
}

fn draw_landmark(pen: Pen, landmark: Landmark, color: Color, inks: Inks) {
  center = spot(landmark.pose.point)
  draw_stop(pen, center, color)
  pen.write(landmark.name, center + at(0.0, 1.1), Lettering { ..small_print(inks), max_width: 5.2 })
}

fn small_print(inks: Inks) -> Lettering {
  Lettering { size: 0.85, color: inks.text, weight: 400, halo: inks.paper.faded(0.8) }
}

// The two interchanges where colleagues look at the sky, and where they tell Martin about it.
fn draw_relay(pen: Pen, helpers: [Colleague], inks: Inks) {
  (some(first), some(last)) =
    (helpers.min_by(it => it.lane), helpers.max_by(it => it.lane)) else return
  draw_interchange(pen, spot(first.window_stop()), spot(last.window_stop()), scale: 0.9)
  (top, bottom) = (spot(first.desk_stop()), spot(last.desk_stop()))
  pen.dashed(0.01, 0.45, () => pen.line([bottom, bottom + at(0.0, 2.6)], 0.22, inks.text))
  draw_interchange(pen, top, bottom, scale: 0.9)
  style = Lettering { ..small_print(inks), size: 1.0, align: :right }
  pen.write("Pass It On", top.toward(bottom, 0.5) - at(1.2, 0.0), style)
}

// The key is pinned up with the third colleague, by when the view is wide enough to have room for
// it.
pub fn draw_key(pen: Pen, day: Int, inks: Inks) {
  arrived = colleagues.filter(it => it.arrives <= day)
  if arrived.size < 3 { return }
  pen.place(key_corner, () => {
    pen.box(Vector {}, at(17.0, 4.0 + 1.35 * F64(arrived.size)), inks.paper, radius: 0.3)
    title = if inks.darkness < 0.5 { "Key to lines" } else { "Night service" }
    pen.write(title, at(1.0, 1.3), Lettering { size: 1.05, color: inks.text, align: :left })
    draw_key_row(pen, 0, "Martin, on the phone", cord_red, inks)
    for i, colleague in arrived {
      note = if colleague.reroutes <= day { "via the window" } else { colleague.job[..] }
      draw_key_row(pen, i + 1, "{colleague.name}, {note}", line_colors[i], inks)
    }
  })
}

fn draw_key_row(pen: Pen, row: Int, words: Str, color: Color, inks: Inks) {
  y = 2.85 + 1.35 * F64(row)
  pen.line([at(1.2, y), at(3.8, y)], 0.5, color)
  pen.write(words, at(4.8, y), Lettering { ..small_print(inks), size: 0.95, align: :left })
}
