// Draws the transit lines, and the way that they change.
import browser
import ../rules/grid { Point }
import ../rules/timetable { eased }
import ./color { Color }
import ./pen { Pen }
import ./vector { along, progress, spot }

// Each line has an `edge` of bare paper, so that it's clear which one is on top at a crossing.
pub data Stroke { width: F64, color: Color, edge: Color }

fn draw_line(pen: Pen, path: [Point], stroke: Stroke) {
  trace_line(pen, path)
  pen.stroke(stroke.width + 0.3, stroke.edge)
  pen.stroke(stroke.width, stroke.color)
}

pub fn draw_dotted(pen: Pen, path: [Point], width: F64, color: Color) {
  trace_line(pen, path)
  pen.dashed(0.01, 2.0 * width, () => pen.stroke(width, color))
}

pub fn draw_glow(pen: Pen, path: [Point], color: Color) {
  if color.opacity == 0.0 { return }
  trace_line(pen, path)
  for width in [1.7, 2.6] { pen.stroke(width, color.faded(0.14)) }
}

// The old route fades while the new one is drawn over it. Sliding from one to the other would take
// the line through angles that don't belong on the map.
pub fn draw_rerouting(pen: Pen, was: [Point], now: [Point], share: F64, stroke: Stroke) {
  if share >= 1.0 or was == now { return draw_line(pen, now, stroke) }

  start = shared_steps(was, now)
  end = max(start, now.size - shared_steps(was.reversed(), now.reversed()))
  drawn = start + (F64(end - start) * eased(share)).round().to_int_clamped()
  trace_line(pen, was)
  pen.stroke(stroke.width, stroke.color.faded(1.0 - progress(share, 0.0, 0.7)))
  for part in [now[..drawn], now[end..]] {
    trace_line(pen, part)
    pen.stroke(stroke.width, stroke.color)
  }
}

// How many points two paths have in common before they part.
fn shared_steps(a: [Point], b: [Point]) -> Int {
  var steps = 0
  while steps < min(a.size, b.size) and a[steps] == b[steps] { steps += 1 }
  steps
}

// Makes a path the pen's current one, with each of its corners rounded.
fn trace_line(pen: Pen, path: [Point]) {
  pen.context.begin_path()
  for i, point in path {
    here = spot(point)
    if i == 0 or i == path.size - 1 {
      pen.context.line_to(here.x, here.y)
    } else if here - spot(path[i - 1]) != spot(path[i + 1]) - here {
      (before, after) = (along(path, F64(i) - 0.5), along(path, F64(i) + 0.5))
      pen.context.line_to(before.x, before.y)
      pen.context.quadratic_curve_to(here.x, here.y, after.x, after.y)
    }
  }
}
