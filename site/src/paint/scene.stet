// Puts the whole picture together, from the back to the front.
import extra/gestures { Placement }
import ../rules/calendar { last_day }
import ../rules/cubicle { Cubicle }
import ../rules/office { Office }
import ../rules/plan
import ../rules/red_line
import ../rules/story
import ../rules/timetable { Phase }
import ./color { Inks, cord_red }
import ./furniture
import ./lines { cord_width }
import ./pen { Pen }
import ./people
import ./stations
import ./vector { Vector, along, at, progress, spot }

// All that one frame is drawn from.
pub data Scene {
  office: read Office,
  before: read Office,  // The office before its latest change.
  changed_for: F64,     // The seconds since that change.
  seconds: F64,         // The time of day, as the timetable has it.
  ambient_seconds: F64,
  inks: Inks,
  placement: Placement,
  screen: Vector,
}

pub fn Scene.draw(self, pen: Pen) {
  pen.box(Vector {}, @screen + at(1.0, 1.0), @inks.wall)
  pen.place(@on_screen(Vector {}), scale: @placement.scale, () => {
    furniture.draw_floor(pen, @inks)
    @draw_lines(pen)
    @draw_cubicles(pen)
    @draw_stations(pen)
    @draw_people(pen)
  })

  @draw_speech(pen)
}

fn Scene.on_screen(self, place: Vector) -> Vector {
  at(@placement.x, @placement.y) + place * @placement.scale
}

// A new cubicle lands first, and then the lines make way for it.
fn Scene.landed(self) -> F64 { progress(@changed_for, 0.0, 0.7) }
fn Scene.rerouted(self) -> F64 { progress(@changed_for, 0.5, 1.7) }

fn Scene.is_new(self, number: Int, cubicle: Cubicle) -> Bool {
  number >= @before.cubicles.size or cubicle.due > @before.day
}

fn Scene.draw_lines(self, pen: Pen) {
  lines.draw_rerouting(pen, @before.cord, @office.cord, @rerouted(), cord_width, cord_red, @inks)
}

fn Scene.draw_cubicles(self, pen: Pen) {
  for number, cubicle in @office.cubicles {
    if cubicle.due <= @office.day {
      accent = if cubicle.station is none { none } else { some(cord_red) }
      landed = if @is_new(number, cubicle) { @landed() } else { 1.0 }
      furniture.draw_cubicle(pen, cubicle, accent, landed, @inks)
    } else if cubicle.due == @office.day + 1 {
      furniture.draw_tape(pen, spot(cubicle.center), @inks.partition)
    }
  }
}

fn Scene.draw_stations(self, pen: Pen) {
  stations.draw_terminus(pen, @inks)
  for cubicle in @office.cubicles {
    if not @office.is_named(cubicle) { continue }
    stations.draw_platform(pen, cubicle, 1.0)
    stations.draw_name(pen, cubicle, false, 1.0, @inks)
  }
}

fn Scene.martin(self) -> Vector {
  station = red_line.position(@office.cord, plan.story_cubicle(@office.day))
  along(@office.cord, timetable.steps_walked(@seconds, F64(station), F64(@office.cord.size - 1)))
}

fn Scene.draw_people(self, pen: Pen) {
  phase = Phase.at(@seconds)
  stride = (@ambient_seconds * 14.0).sin()
  if phase == :night {
    // The cleaner does a stretch of the line each night, going back from the window.
    steps = F64(@office.cord.size - 1) - 28.0 * timetable.share_of_phase(@seconds)
    people.draw_cleaner(pen, along(@office.cord, steps), stride, progress(@inks.darkness, 0.5, 1.0))
  } else {
    is_walking = phase is :setting_off | :going_on | :going_back
    age = F64(@office.day) / F64(last_day)
    people.draw_martin(
      pen,
      @martin(),
      if is_walking { stride } else { 0.0 },
      phase != :morning,
      age,
    )
  }
}

fn Scene.draw_speech(self, pen: Pen) {
  words = timetable.words_at(@seconds, story.calls[@office.day]) else return
  mouth = @on_screen(@martin() - at(0.0, people.head_height))
  people.draw_speech(pen, words, mouth, cord_red, @screen)
}
