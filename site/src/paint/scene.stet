// Puts the whole picture together, from the back to the front.
import extra/gestures { Placement }
import ../rules/calendar { last_day }
import ../rules/cubicle { Cubicle, Station, passing_distance }
import ../rules/memory { Memory }
import ../rules/office { Office }
import ../rules/plan
import ../rules/red_line
import ../rules/story
import ../rules/timetable { Phase }
import ./color { Color, Inks, cord_red }
import ./framing
import ./furniture
import ./lines { cord_width }
import ./pen { Pen }
import ./people
import ./sky { Sky }
import ./stations
import ./vector { Vector, along, at, progress, spot }
import ./wall

// All that one frame is drawn from.
pub data Scene {
  office: read Office,
  before: read Office,  // The office before its latest change.
  changed_for: F64,     // The seconds since that change.
  seconds: F64,         // The time of day, as the timetable has it.
  ambient_seconds: F64,
  recalled: Station?,
  hovered: Station?,
  preview: read Office?,  // The office with one more cubicle, where the mouse is.
  inks: Inks,
  placement: Placement,
  screen: Vector,
}

pub fn Scene.draw(self, pen: Pen) {
  pen.box(Vector {}, @screen + at(1.0, 1.0), @inks.wall)
  pen.place(@on_screen(Vector {}), scale: @placement.scale, () => {
    @draw_room(pen)
    @draw_lines(pen)
    @draw_cubicles(pen)
    @draw_stations(pen)
    @draw_preview(pen)
    @draw_people(pen)
  })

  @draw_speech(pen)
}

fn Scene.on_screen(self, place: Vector) -> Vector { framing.on_canvas(@placement, place) }

// The window goes back to the lunchtime of a call that's being recalled.
fn Scene.day_shown(self) -> Memory { memory.recall(@recalled?.topic else :story(@office.day)) }

fn Scene.draw_room(self, pen: Pen) {
  sky = Sky {
    weather: @day_shown().call.weather,
    hour: timetable.hour_at(if @recalled is none { @seconds } else { Phase.at_window.start }),
    darkness: @inks.darkness,
    seconds: @ambient_seconds,
  }

  furniture.draw_floor(pen, @inks)
  wall.draw_daylight(pen, sky)
  wall.draw_wall(pen, @day_shown().date, sky, @inks)
}

// A new cubicle lands first, and then the lines make way for it.
fn Scene.landed(self) -> F64 { progress(@changed_for, 0.0, 0.7) }
fn Scene.rerouted(self) -> F64 { progress(@changed_for, 0.5, 1.7) }

fn Scene.is_new(self, number: Int, cubicle: Cubicle) -> Bool {
  number >= @before.cubicles.size or cubicle.due > @before.day
}

fn Scene.draw_lines(self, pen: Pen) {
  if @preview is some(preview) { lines.draw_dotted(pen, preview.cord, 0.3, cord_red) }
  lines.draw_rerouting(pen, @before.cord, @office.cord, @rerouted(), cord_width, cord_red, @inks)
}

fn Scene.draw_cubicles(self, pen: Pen) {
  for number, cubicle in @office.cubicles {
    if cubicle.due <= @office.day {
      accent = if cubicle.station is none { none } else { some(cord_red) }
      landed = if @is_new(number, cubicle) { @landed() } else { 1.0 }
      furniture.draw_cubicle(pen, cubicle, accent, landed, @inks)
    } else if cubicle.due == @office.day + 1 {
      furniture.draw_tape(pen, spot(cubicle.center), @inks.partition)
    }
  }
}

fn Scene.draw_stations(self, pen: Pen) {
  stations.draw_terminus(pen, @inks)
  featured = @featured().center
  for cubicle in @office.cubicles {
    if not @office.is_named(cubicle) { continue }
    is_featured = cubicle.center == featured
    if is_featured { stations.draw_ringing(pen, cubicle, @ambient_seconds) }
    stations.draw_platform(pen, cubicle, if cubicle.station == @hovered { 1.3 } else { 1.0 })
    stations.draw_name(pen, cubicle, is_featured or cubicle.station == @hovered, @inks)
  }
}

fn Scene.draw_preview(self, pen: Pen) {
  preview = @preview else return
  cubicle = preview.cubicles.last() else return
  pen.place(Vector {}, opacity: 0.55, () => furniture.draw_cubicle(pen, cubicle, none, 1.0, @inks))
  furniture.draw_tape(pen, spot(cubicle.center), @inks.text)
}

// The cubicle whose call is being recalled, or else today's.
fn Scene.featured(self) -> Cubicle {
  recalled = @office.cubicles.first_where(it => it.station is not none and it.station == @recalled)
  recalled else plan.story_cubicle(@office.day)
}

fn Scene.martin(self) -> Vector {
  stop = F64(@talking_place(@featured()))
  if @recalled is not none { return along(@office.cord, stop) }
  along(@office.cord, timetable.steps_walked(@seconds, stop, F64(@office.cord.size - 1)))
}

// He goes a little past a station if he would otherwise stand in front of its name, or his desk.
fn Scene.talking_place(self, cubicle: Cubicle) -> Int {
  is_name_above = cubicle.platform() == cubicle.center.moved(:north, steps: passing_distance)
  steps = red_line.position(@office.cord, cubicle) + (if is_name_above { 4 } else { 0 })
  steps.clamp(3, @office.cord.size - 1)
}

fn Scene.draw_people(self, pen: Pen) {
  stride = (@ambient_seconds * 14.0).sin()
  age = F64(@office.day) / F64(last_day)
  match if @recalled is none { Phase.at(@seconds) } else { Phase.talking } {
    :morning => people.draw_martin_seated(pen, spot(plan.story_cubicle(0).center), age)
    :talking | :at_window => people.draw_martin(pen, @martin(), 0.0, age)
    :setting_off | :going_on | :going_back => people.draw_martin(pen, @martin(), stride, age)
    :night => {
      steps = F64(@office.cord.size - 1) - 24.0 * timetable.share_of_phase(@seconds)
      opacity = progress(@inks.darkness, 0.5, 1.0)
      people.draw_cleaner(pen, along(@office.cord, steps), stride, opacity)
    }
  }
}

fn Scene.draw_speech(self, pen: Pen) {
  if @recalled is not none { return }
  words = timetable.words_at(@seconds, story.calls[@office.day]) else return
  @say(pen, words, @martin(), cord_red)
}

// Near the north wall a bubble hangs below the speaker, so that it doesn't hide the sky.
fn Scene.say(self, pen: Pen, words: Str, feet: Vector, color: Color) {
  is_below = feet.y < 7.0
  tip = @on_screen(feet + at(0.0, if is_below { 1.0 } else { -people.head_height }))
  people.draw_speech(pen, words, tip, is_below, color, @screen)
}
