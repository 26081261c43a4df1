// Draws what people say, and what they're on their way to say.
import ../rules/calendar { Weather }
import ./color { Color, hex, navy, white }
import ./pen { Lettering, Pen, in_two_lines }
import ./vector { Vector, at }

const gray = hex(0x8794a8)

// A bubble is drawn in the screen's pixels, so that it can be read at any zoom.
pub fn draw_bubble(
  pen: Pen,
  words: Str,
  tip: Vector,
  is_below: Bool,
  color: Color,
  screen: Vector,
) {
  style = Lettering {
    size: if screen.x < 600.0 { 12.0 } else { 15.0 },
    color: navy,
    weight: 500,
    max_width: screen.x,
  }

  lines = in_two_lines(words, 28)
  widest = lines.map(line => pen.width_of(line, style)).max() else 0.0
  spacing = 1.25 * style.size
  size = at(widest + 22.0, F64(lines.size) * spacing + 12.0)
  edge = tip.y + (if is_below { 10.0 } else { -10.0 })
  left = max(4.0, min(tip.x - 22.0, screen.x - size.x - 4.0))
  corner = at(left, if is_below { edge } else { edge - size.y })
  pen.polygon([tip, at(tip.x - 6.0, edge), at(tip.x + 6.0, edge)], color)
  pen.box(corner, size, white, radius: 9.0)
  pen.stroke(2.0, color)
  pen.write_lines(lines, corner + size / 2.0, spacing, style)
}

// A small badge with the weather on it.
pub fn draw_forecast(pen: Pen, center: Vector, weather: Weather) {
  blue = hex(0x3f86d6)
  pen.place(center, () => {
    pen.disc(Vector {}, 1.1, white)
    pen.stroke(0.1, navy)
    match weather {
      :sun | :heat => pen.disc(Vector {}, 0.62, hex(0xf7bd2b))
      :cloud => draw_cloud(pen)
      :showers | :rain | :storm => {
        draw_cloud(pen)
        for x in [-0.35, 0.0, 0.35] { pen.line([at(x, 0.45), at(x - 0.08, 0.72)], 0.12, blue) }
      }
      :wind | :fog => for y in [-0.35, 0.0, 0.35] {
        pen.line([at(-0.6, y), at(0.6, y)], 0.14, gray)
      }
      :frost | :snow => for arm in [at(0.0, 0.7), at(0.6, 0.35), at(0.6, -0.35)] {
        pen.line([arm * -1.0, arm], 0.14, blue)
      }
    }
  })
}

fn draw_cloud(pen: Pen) {
  pen.box(at(-0.7, -0.2), at(1.4, 0.5), gray, radius: 0.25)
  pen.disc(at(-0.05, -0.2), 0.4, gray)
}
