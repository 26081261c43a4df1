// Puts the whole picture together, from the back to the front.
import extra/gestures { Placement }
import ../rules/cubicle { Cubicle, Station }
import ../rules/grid { Point }
import ../rules/memory
import ../rules/office { Office }
import ../rules/plan
import ../rules/staff { colleagues }
import ../rules/timetable { Phase }
import ./cast
import ./color { Color, Inks, cord_red }
import ./framing
import ./furniture
import ./lines { Stroke }
import ./network { line_colors }
import ./pen { Pen }
import ./sky { Sky }
import ./stations
import ./vector { Vector, at, progress, spot }
import ./wall

const change_length = 1.5

// All that one frame is drawn from.
pub data Scene {
  office: read Office,
  routes: [List<Point>?],
  before: read Office,  // The office before its latest change.
  routes_before: [List<Point>?],
  changed_for: F64,  // The seconds since that change.
  seconds: F64,      // The time of day, as the timetable has it.
  ambient_seconds: F64,
  is_at_rest: Bool,  // Whether the story is over, and its last words have had their time.
  recalled: Station?,
  awaited: Station?,  // One that's been touched before it opens, which holds the day as it is.
  hovered: Station?,
  preview: read Office?,  // The office with one more cubicle, where the mouse is.
  inks: Inks,
  placement: Placement,
  screen: Vector,
}

// The picture has three layers: the room, the map, and the people on it.
pub fn Scene.draw_room(self, pen: Pen) {
  pen.box(Vector {}, @screen + at(1.0, 1.0), @inks.wall)
  @on_floor(pen, () => {
    @draw_floor_and_wall(pen)
    if @office.is_named(@featured()) { stations.draw_ringing(pen, @featured(), @ambient_seconds) }
  })
}

pub fn Scene.draw_map(self, pen: Pen) {
  @on_floor(pen, () => {
    @draw_lines(pen)
    @draw_cubicles(pen)
    network.draw_stops(pen, @office.day, @inks)
    network.draw_key(pen, @office.day, @inks)
    @draw_stations(pen)
    @draw_preview(pen)
  })
}

pub fn Scene.draw_people(self, pen: Pen) {
  @on_floor(pen, () => cast.draw_people(pen, self))
  cast.draw_speech(pen, self)
}

fn Scene.on_floor(self, pen: Pen, draw: fn()) {
  pen.place(framing.on_canvas(@placement, Vector {}), scale: @placement.scale, draw)
}

// The map is most of a frame's work, and only has to be drawn again when one of these changes.
pub type MapStamp {
  day: Int,
  has_rung: Bool,
  cubicles: List<Cubicle>,
  changed_for: F64,
  darkness: F64,
  attendance: F64,
  recalled: Station?,
  awaited: Station?,
  hovered: Station?,
  previewed: Cubicle?,
  placement: Placement,
}

pub fn Scene.map_stamp(self) -> MapStamp {
  MapStamp {
    day: @office.day,
    has_rung: @office.has_rung,
    cubicles: @office.cubicles,
    changed_for: min(@changed_for, change_length),
    darkness: @inks.darkness,
    attendance: @attendance(),
    recalled: @recalled,
    awaited: @awaited,
    hovered: @hovered,
    previewed: @preview?.cubicles.last(),
    placement: @placement,
  }
}

// While a call is recalled, it's that day's lunchtime again.
pub fn Scene.time_shown(self) -> F64 {
  if @recalled is none { @seconds } else { Phase.talking.start }
}

// This is 1 while people are at work, and fades to 0 as they go home.
pub fn Scene.attendance(self) -> F64 { 1.0 - timetable.darkness_at(@time_shown()) }

// The cubicle whose call is being recalled, or else today's.
pub fn Scene.featured(self) -> Cubicle {
  recalled = @office.cubicles.first_where(it => it.station is not none and it.station == @recalled)
  recalled else plan.story_cubicle(@office.day)
}

fn Scene.draw_floor_and_wall(self, pen: Pen) {
  day = memory.recall(@recalled?.topic else :story(@office.day))
  sky = Sky {
    weather: day.call.weather,
    hour: timetable.hour_at(@time_shown()),
    darkness: @inks.darkness,
    seconds: @ambient_seconds,
  }

  furniture.draw_floor(pen, @inks)
  wall.draw_daylight(pen, sky)
  wall.draw_wall(pen, day.date, sky, @inks)
}

// A new cubicle lands first, and then the lines make way for it.
fn Scene.landed(self) -> F64 { progress(@changed_for, 0.0, 0.7) }
fn Scene.rerouted(self) -> F64 { progress(@changed_for, 0.5, change_length) }

fn Scene.draw_lines(self, pen: Pen) {
  for i in 0..@routes.size {
    route = @routes[i] else continue
    stroke = Stroke {
      width: 0.42,
      color: line_colors[i].blend(@inks.paper, 0.7 * @inks.darkness),
      edge: @inks.paper,
    }

    was = if i < @routes_before.size { @routes_before[i] } else { none }
    lines.draw_rerouting(pen, was else [], route, @rerouted(), stroke)
  }

  if @preview is some(preview) { lines.draw_dotted(pen, preview.cord, 0.3, cord_red) }
  lines.draw_glow(pen, @office.cord, cord_red.faded(@inks.darkness))
  cord = Stroke { width: 0.72, color: cord_red, edge: @inks.paper }
  lines.draw_rerouting(pen, @before.cord, @office.cord, @rerouted(), cord)
}

fn Scene.is_new(self, number: Int, cubicle: Cubicle) -> Bool {
  number >= @before.cubicles.size or cubicle.due > @before.day
}

fn Scene.draw_cubicles(self, pen: Pen) {
  for number, cubicle in @office.cubicles {
    if cubicle.due == @office.day + 1 {
      furniture.draw_tape(pen, spot(cubicle.center), @inks.partition)
    }

    if cubicle.due > @office.day { continue }

    // Those who have lines are out walking them.
    owner = owners_color(cubicle)
    occupied = if owner is none { @attendance() } else { 0.0 }
    landed = if @is_new(number, cubicle) { @landed() } else { 1.0 }
    furniture.draw_cubicle(pen, cubicle, @inks, walls: owner, landed: landed, occupied: occupied)
  }
}

fn owners_color(cubicle: Cubicle) -> Color? {
  if cubicle.station?.topic == :story(0) { return cord_red }
  line_colors[try colleagues.find_where(it => it.cubicle() == cubicle)]
}

fn Scene.draw_stations(self, pen: Pen) {
  stations.draw_terminus(pen, @inks)
  featured = @featured().center
  for number, cubicle in @office.cubicles {
    station = cubicle.station else continue
    if not @office.is_named(cubicle) { continue }
    is_open = @office.is_open(station)
    is_pointed_at = station == @hovered or station == @awaited
    is_lit = is_pointed_at or cubicle.center == featured
    pen.place(Vector {}, opacity: if @is_new(number, cubicle) { @rerouted() } else { 1.0 }, () => {
      stations.draw_name(pen, cubicle, @inks, is_open: is_open, is_lit: is_lit)
      stations.draw_platform(pen, cubicle, is_open: is_open, is_pointed_at: is_pointed_at)
    })
  }
}

fn Scene.draw_preview(self, pen: Pen) {
  preview = @preview else return
  cubicle = preview.cubicles.last() else return
  pen.place(Vector {}, opacity: 0.55, () => furniture.draw_cubicle(pen, cubicle, @inks))
  furniture.draw_tape(pen, spot(cubicle.center), @inks.text)
  if cubicle.station is some(station) and not @office.is_open(station) {
    stations.draw_name(pen, cubicle, @inks, is_open: false)
    stations.draw_platform(pen, cubicle, is_open: false)
  }
}
