// Puts the whole picture together, from the back to the front.
import ../rules/cubicle { Cubicle }
import ../rules/office { Office }
import ./color { Inks, cord_red }
import ./furniture
import ./lines { cord_width }
import ./pen { Pen }
import ./stations
import ./vector { progress, spot }

// All that one frame is drawn from.
pub data Scene {
  office: read Office,
  before: read Office,  // The office before its latest change.
  changed_for: F64,     // The seconds since that change.
  inks: Inks,
}

pub fn Scene.draw(self, pen: Pen) {
  furniture.draw_floor(pen, @inks)
  @draw_lines(pen)
  @draw_cubicles(pen)
  @draw_stations(pen)
}

// A new cubicle lands first, and then the lines make way for it.
fn Scene.landed(self) -> F64 { progress(@changed_for, 0.0, 0.7) }
fn Scene.rerouted(self) -> F64 { progress(@changed_for, 0.5, 1.7) }

fn Scene.is_new(self, number: Int, cubicle: Cubicle) -> Bool {
  number >= @before.cubicles.size or cubicle.due > @before.day
}

fn Scene.draw_lines(self, pen: Pen) {
  lines.draw_rerouting(pen, @before.cord, @office.cord, @rerouted(), cord_width, cord_red, @inks)
}

fn Scene.draw_cubicles(self, pen: Pen) {
  for number, cubicle in @office.cubicles {
    if cubicle.due <= @office.day {
      accent = if cubicle.station is none { none } else { some(cord_red) }
      landed = if @is_new(number, cubicle) { @landed() } else { 1.0 }
      furniture.draw_cubicle(pen, cubicle, accent, landed, @inks)
    } else if cubicle.due == @office.day + 1 {
      furniture.draw_tape(pen, spot(cubicle.center), @inks.partition)
    }
  }
}

fn Scene.draw_stations(self, pen: Pen) {
  stations.draw_terminus(pen, @inks)
  for cubicle in @office.cubicles {
    if not @office.is_named(cubicle) { continue }
    stations.draw_platform(pen, cubicle, 1.0)
    stations.draw_name(pen, cubicle, false, 1.0, @inks)
  }
}
