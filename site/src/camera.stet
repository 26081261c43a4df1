// Which part of the picture is on the canvas. It follows the office until someone moves it.
import extra/gestures { Motion, Placement }
import ./paint/framing
import ./paint/vector { Vector, at, spot }
import ./recollection
import ./store

// These are in pixels to a step of the grid.
const largest_scale = 48.0
const smallest_legible_scale = 8.0

pub var size = at(1.0, 1.0)
pub var placement = Placement {}
var chosen: Placement? = none
var has_left_close_up = false

live whole_office = framing.whole_office(store.office, store.routes, @size)
live smallest_scale = min(min(framing.whole_floor(@size).scale, @whole_office.scale), largest_scale)
live target = @chosen else (@close_up else @whole_office)

// Where the names are too small to read, as on a phone, the view closes in on a recalled station.
live close_up = if recollection.station is some(station)
    and not @has_left_close_up
    and @whole_office.scale < smallest_legible_scale {
  some(framing.centered_on(spot(station.platform), 1.4 * smallest_legible_scale, @size))
} else {
  none
}

pub live can_zoom_in = @target.scale < largest_scale
pub live can_zoom_out = @chosen is not none or @target.scale > @smallest_scale

// Someone who has zoomed in is taken to the station that they recall, if it's out of sight.
task show_recalled_station {
  restart on recollection.times_opened

  @has_left_close_up = false
  (some(station), some(own)) = (recollection.station, @chosen) else return
  if not framing.shows(own, spot(station.platform), @size) {
    @chosen = framing.centered_on(spot(station.platform), own.scale, @size)
  }
}

pub fn resize(to: Vector) {
  if to == @size { return }
  @size = to
  @placement = @target
}

pub fn glide(seconds: F64) {
  @placement = framing.between(@placement, @target, 1.0 - (-4.0 * seconds).exp())
}

pub fn follow(motion: Motion) {
  @placement = moved(@placement, motion)
  @chosen = @placement
}

pub fn zoom(factor: F64) {
  @chosen = moved(@target, Motion { x: @size.x / 2.0, y: @size.y / 2.0, scale: factor })
}

// Goes back to following the office, even from a close-up.
pub fn show_all() {
  @has_left_close_up = true
  @chosen = none
}

fn moved(from: Placement, motion: Motion) -> Placement {
  var to = from
  to.follow(motion, min_scale: @smallest_scale, max_scale: largest_scale)
  framing.kept_in_sight(to, @size)
}

pub fn place_under(pixel: Vector) -> Vector {
  (x, y) = @placement.point_under(pixel.x, pixel.y)
  at(x, y)
}
