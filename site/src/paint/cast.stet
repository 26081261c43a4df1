// Works out where everybody is in a scene, and draws them there.
import ../rules/calendar { last_day }
import ../rules/cubicle { Cubicle, passing_distance }
import ../rules/plan
import ../rules/red_line
import ../rules/staff { colleagues }
import ../rules/story
import ../rules/timetable { Phase }
import ./color { Color, cord_red }
import ./framing
import ./network { line_colors }
import ./pen { Pen }
import ./people
import ./scene { Scene }
import ./speech
import ./vector { Vector, along, at, progress, spot }

pub fn draw_people(pen: Pen, scene: Scene) {
  if scene.recalled is none and scene.attendance() > 0.0 {
    for i in 0..scene.routes.size { draw_colleague(pen, scene, i) }
  }

  age = F64(scene.office.day) / F64(last_day)
  match Phase.at(scene.time_shown()) {
    :morning => people.draw_martin_seated(pen, spot(plan.story_cubicle(0).center), age)
    :talking | :at_window => people.draw_martin(pen, martins_place(scene), 0.0, age)
    :setting_off | :going_on | :going_back =>
      people.draw_martin(pen, martins_place(scene), stride(scene), age)
    :night => {
      cord = scene.office.cord
      feet = along(cord, F64(cord.size - 1) - 20.0 * timetable.share_of_phase(scene.seconds))
      people.draw_cleaner(pen, feet, stride(scene), progress(scene.inks.darkness, 0.5, 1.0))
    }
  }
}

// Nobody walks on the spot while the day is held.
fn stride(scene: Scene) -> F64 {
  if scene.awaited is none { (scene.ambient_seconds * 14.0).sin() } else { 0.0 }
}

fn martins_place(scene: Scene) -> Vector {
  cord = scene.office.cord
  stop = F64(talking_place(scene, scene.featured()))
  if scene.recalled is not none { return along(cord, stop) }
  along(cord, timetable.steps_walked(scene.seconds, stop, F64(cord.size - 1)))
}

// He goes a little past a station if he would otherwise stand in front of its name, or his desk.
fn talking_place(scene: Scene, cubicle: Cubicle) -> Int {
  is_name_above = cubicle.platform() == cubicle.center.moved(:north, steps: passing_distance)
  steps = red_line.position(scene.office.cord, cubicle) + (if is_name_above { 4 } else { 0 })
  steps.clamp(3, scene.office.cord.size - 1)
}

fn is_helping(scene: Scene, number: Int) -> Bool {
  colleagues[number].reroutes <= scene.office.day < last_day
}

// The seconds at which a colleague gets to the end of their line. The day's messenger is first.
fn arrival_time(scene: Scene, number: Int) -> F64 {
  if staff.messenger(scene.office.day) == number { 1.2 } else { 5.0 + 1.8 * F64(number) }
}

fn colleagues_place(scene: Scene, number: Int) -> Vector? {
  route = try scene.routes[number]
  end = F64(route.size - 1)
  if scene.office.day < last_day {
    return along(route, timetable.steps_strolled(scene.seconds, arrival_time(scene, number), end))
  }

  // On the last day they all stop at the window, side by side, to watch the snow with him.
  colleague = colleagues[number]
  window = end - F64(colleague.window_stop().steps_to(colleague.desk_stop()))
  stop = window + 1.9 * F64(colleague.lane)
  gathered = Phase.at_window.start
  along(route, timetable.steps_strolled(min(scene.seconds, gathered), gathered, stop))
}

// Between the window and Martin's desk, they carry the weather over their heads.
fn draw_colleague(pen: Pen, scene: Scene, number: Int) {
  feet = colleagues_place(scene, number) else return
  window = spot(colleagues[number].window_stop())
  has_news = is_helping(scene, number)
    and feet.y == window.y
    and feet.x <= window.x
    and scene.seconds < arrival_time(scene, number) + timetable.chat_length
  pen.place(feet, scale: 0.85, opacity: scene.attendance(), () => {
    people.draw_person(
      pen,
      people.worker(number, line_colors[number]),
      (2.0 * feet.x + 3.0 * feet.y).sin(),
    )
    if has_news {
      speech.draw_forecast(pen, at(-1.7, -3.2), story.calls[scene.office.day].weather)
    }
  })
}

pub fn draw_speech(pen: Pen, scene: Scene) {
  // A bubble that stood still might hide the station that's been touched.
  if scene.recalled is not none or scene.awaited is not none or scene.is_at_rest { return }
  call = story.calls[scene.office.day]
  if timetable.words_at(scene.seconds, call) is some(words) {
    say(pen, scene, words, martins_place(scene), cord_red)
  }

  number = staff.messenger(scene.office.day) else return
  if 0.0 <= scene.seconds - arrival_time(scene, number) < timetable.chat_length {
    words = "{colleagues[number].name}: {staff.report(scene.office.day)}"
    feet = colleagues_place(scene, number) else return
    say(pen, scene, words, feet, line_colors[number])
  }
}

// Near the north wall a bubble hangs below the speaker, so that it doesn't hide the sky.
fn say(pen: Pen, scene: Scene, words: Str, feet: Vector, color: Color) {
  is_below = feet.y < 7.0
  tip = feet + at(0.0, if is_below { 1.0 } else { -people.head_height })
  if not framing.shows(scene.placement, tip, scene.screen) { return }
  speech.draw_bubble(
    pen,
    words,
    framing.on_canvas(scene.placement, tip),
    is_below,
    color,
    scene.screen,
  )
}
