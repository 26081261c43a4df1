// The canvas, and the loop that paints it.
import browser
import extra/gestures
import extra/zoomable/buttons
import ./camera
import ./day_clock
import ./double_click_guard
import ./paint/color { Inks }
import ./paint/pen { Pen }
import ./paint/scene { MapStamp, Scene }
import ./paint/vector { Vector, at }
import ./pointing
import ./recollection
import ./rules/timetable
import ./store
import ./transition

// The zoom buttons send this for Show all.
const show_all_factor = 0.0

pub view Stage() {
  live cubicles = store.office.present().size.with_noun("cubicle", "cubicles")

  <div class="stage">
    <canvas
      role="img"
      aria-label="A transit map of an office with {@cubicles}. A red line runs from Martin's desk to the window."
      tabindex="0"
      class.over-station={pointing.hovered is :station(_)}
      class.over-carpet={pointing.hovered is :carpet(_) and recollection.station is none}
      on.mount={await animate(element)}
      on.pointerdown={if not double_click_guard.absorbs(event) { pointing.press(event) }}
      on.mousedown={double_click_guard.keep_focus_away(event)}
      on.pointermove={pointing.move(event)}
      on.pointerup={pointing.lift(event)}
      on.pointercancel={pointing.cancel(event)}
      on.pointerleave={pointing.mouse_left()}
      on.wheel.prevent={camera.follow(gestures.wheel(event, always_zooms: true))}
      on.blur={pointing.leave()}
      on.keydown.escape={pointing.leave()}
      on.keydown.enter={if not event.repeat { pointing.press_enter() }}
      on.keydown={
        motion = gestures.key(event, camera.size.x, camera.size.y) else return
        event.prevent_default()
        camera.follow(motion)
      }
    ></canvas>
    <buttons.Buttons
      can_zoom_in={camera.can_zoom_in}
      can_zoom_out={camera.can_zoom_out}
      on.zoom={if value == show_all_factor { camera.show_all() } else { camera.zoom(value) }}
    />
  </div>
}

fn animate(canvas: HTMLCanvasElement) {
  var painter = Painter {
    screen: Pen { context: canvas.get_context("2d", alpha: false) else return },
    map: Pen.offscreen() else return,
  }

  painter.map.context.canvas.on_contextrestored(_ => @times_wiped += 1)
  var last_frame = await Window.next_frame()
  loop {
    now = await Window.next_frame()

    // A hidden window gets no frames, and the story waits for it to come back.
    seconds = min(now - last_frame, 250.0) / 1000.0
    last_frame = now
    camera.resize(at(F64(max(canvas.client_width, 4)), F64(max(canvas.client_height, 4))))
    transition.tick(seconds * day_clock.pace.speed)
    day_clock.tick(seconds)
    camera.glide(seconds)
    paint_frame(edit painter)
  }
}

// When the browser's graphics restart, it gives each canvas back blank.
var times_wiped = 0

// The map is kept on a canvas of its own from one frame to the next, until its scene or that canvas
// changes.
type Painter { screen: Pen, map: Pen, drawn: Drawn? = none }
type Drawn { stamp: MapStamp, size: Vector, density: F64, times_wiped: Int }

fn Painter.paint(edit self, scene: Scene, times_wiped: Int) {
  density = window.device_pixel_ratio
  @screen.start(scene.screen, density)
  wanted = Drawn { stamp: scene.map_stamp(), size: scene.screen, density, times_wiped }
  if @drawn != wanted {
    @drawn = wanted
    @map.start(scene.screen, density)
    scene.draw_map(@map)
  }

  scene.draw_room(@screen)
  @screen.overlay(@map)
  scene.draw_people(@screen)
}

fn paint_frame(edit painter: Painter) {
  darkness = timetable.darkness_at(day_clock.seconds) * day_clock.pace.night_depth
  scene = Scene {
    office: store.office,
    routes: store.routes,
    before: transition.office_before,
    routes_before: transition.routes_before,
    changed_for: transition.seconds,
    seconds: day_clock.seconds,
    ambient_seconds: day_clock.ambient_seconds,
    is_at_rest: day_clock.is_at_rest,
    recalled: recollection.recalled,
    awaited: recollection.awaited,
    hovered: if pointing.hovered is :station(station) { some(station) } else { none },
    preview: pointing.preview,
    inks: Inks(if recollection.recalled is none { darkness } else { 0.0 }),
    placement: camera.placement,
    screen: camera.size,
  }

  painter.paint(scene, @times_wiped)
}
