// Saves the map as a picture, with Martin at the window.
import browser
import widgets/toasts
import ./day_clock
import ./paint/color { Inks }
import ./paint/framing
import ./paint/pen { Pen }
import ./paint/scene { Scene }
import ./paint/vector { at }
import ./rules/timetable { Phase }
import ./store

const size = at(1440.0, 1095.0)

pub fn save() {
  if await draw() is some(picture) {
    Files.download(File([picture], "change-here-for-mum.png"))
  } else {
    toasts.show("This browser couldn't make the picture.", kind: :error)
  }
}

fn draw() -> Blob? {
  pen = try Pen.offscreen()
  pen.start(size, 2.0)
  draw_scene(pen)
  await pen.context.canvas.blob("image/png")
}

fn draw_scene(pen: Pen) {
  scene = Scene {
    office: store.office,
    routes: store.routes,
    before: store.office,
    routes_before: store.routes,
    changed_for: 0.0,
    seconds: Phase.going_back.start,
    ambient_seconds: 0.0,
    is_at_rest: day_clock.is_at_rest,
    recalled: none,
    awaited: none,
    hovered: none,
    preview: none,
    inks: Inks(0.0),
    placement: framing.whole_office(store.office, store.routes, size),
    screen: size,
  }

  scene.draw_room(pen)
  scene.draw_map(pen)
  scene.draw_people(pen)
}
