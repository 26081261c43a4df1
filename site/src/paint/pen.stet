// The few shapes that the whole picture is made of.
import browser
import math { tau }
import ./color { Color }
import ./vector { Vector, at }

const typeface = `"Johnston", "Gill Sans", "Gill Sans MT", "Helvetica Neue", Arial, sans-serif`

// Browsers set tiny type badly, so it's set at this size and then scaled.
const type_size = 32.0

pub data Pen { context: CanvasRenderingContext2D }

// A pen for a canvas that isn't on the page.
pub fn Pen.offscreen() -> Pen? {
  canvas = try document.create_element("canvas").as<HTMLCanvasElement>()
  Pen { context: try canvas.get_context("2d") }
}

fn Pen.size(self) -> Vector { at(F64(@context.canvas.width), F64(@context.canvas.height)) }

// Gives the pen a blank canvas of this size, with `density` pixels to each unit.
pub fn Pen.start(self, size: Vector, density: F64) {
  pixels = at((size.x * density).round(), (size.y * density).round())
  if pixels != @size() {
    @context.canvas.width = pixels.x
    @context.canvas.height = pixels.y
  }

  @context.reset_transform()
  @context.clear_rect(0, 0, pixels.x, pixels.y)
  @context.scale(density, density)
  @context.line_cap = :round
  @context.line_join = :round
  @context.text_baseline = :middle
}

// Lays another pen's canvas over this one, pixel for pixel.
pub fn Pen.overlay(self, layer: Pen) {
  @context.save()
  @context.reset_transform()
  @context.draw_image(layer.context.canvas, 0, 0)
  @context.restore()
}

pub fn Pen.box(self, corner: Vector, size: Vector, color: Color, radius: F64 = 0.0) {
  @context.begin_path()
  @context.round_rect(corner.x, corner.y, size.x, size.y, radius)
  @fill(color)
}

// A box that shades from one color at its top to another at its bottom.
pub fn Pen.shade(self, corner: Vector, size: Vector, top: Color, bottom: Color) {
  gradient = @context.create_linear_gradient(0, corner.y, 0, corner.y + size.y)
  gradient.add_color_stop(0, top.css())
  gradient.add_color_stop(1, bottom.css())
  @context.fill_style = gradient
  @context.fill_rect(corner.x, corner.y, size.x, size.y)
}

pub fn Pen.disc(self, center: Vector, radius: F64, color: Color) {
  @context.begin_path()
  @context.arc(center.x, center.y, radius, 0, tau)
  @fill(color)
}

pub fn Pen.ring(self, center: Vector, radius: F64, width: F64, color: Color) {
  @context.begin_path()
  @context.arc(center.x, center.y, radius, 0, tau)
  @stroke(width, color)
}

pub fn Pen.line(self, points: [Vector], width: F64, color: Color) {
  @trace(points)
  @stroke(width, color)
}

pub fn Pen.polygon(self, points: [Vector], color: Color) {
  @trace(points)
  @fill(color)
}

fn Pen.trace(self, points: [Vector]) {
  @context.begin_path()
  for point in points { @context.line_to(point.x, point.y) }
}

pub fn Pen.fill(self, color: Color) {
  @context.fill_style = color.css()
  @context.fill()
}

pub fn Pen.stroke(self, width: F64, color: Color) {
  @context.line_width = width
  @context.stroke_style = color.css()
  @context.stroke()
}

// Draws something with its origin at `origin`.
pub fn Pen.place(self, origin: Vector, scale: F64 = 1.0, opacity: F64 = 1.0, draw: fn()) {
  @context.save()
  @context.translate(origin.x, origin.y)
  @context.scale(scale, scale)
  @context.global_alpha = @context.global_alpha * opacity
  draw()
  @context.restore()
}

// Draws only inside a polygon.
pub fn Pen.clipped(self, outline: [Vector], draw: fn()) {
  @context.save()
  @trace(outline)
  @context.clip()
  draw()
  @context.restore()
}

pub fn Pen.dashed(self, dash: F64, gap: F64, draw: fn()) {
  @context.save()
  @context.set_line_dash([dash, gap])
  draw()
  @context.restore()
}

// A `halo` keeps words legible where a line runs under them.
pub data Lettering {
  size: F64,
  color: Color,
  weight: Int = 600,
  align: CanvasTextAlign = :center,
  halo: Color? = none,
  max_width: F64 = 100.0,
}

pub fn Pen.write(self, words: Str, origin: Vector, style: Lettering) {
  scale = style.size / type_size
  @context.font = font(style)
  @context.text_align = style.align
  @place(origin, scale: scale, () => {
    if style.halo is some(halo) {
      @context.line_width = type_size / 4.0
      @context.stroke_style = halo.css()
      @context.stroke_text(words, 0, 0, max_width: style.max_width / scale)
    }

    @context.fill_style = style.color.css()
    @context.fill_text(words, 0, 0, max_width: style.max_width / scale)
  })
}

// Writes lines one under another, with their middle at the height of `origin`.
pub fn Pen.write_lines(self, lines: [Text], origin: Vector, spacing: F64, style: Lettering) {
  for i, line in lines {
    drop = (F64(i) - F64(lines.size - 1) / 2.0) * spacing
    @write(line, Vector { ..origin, y: origin.y + drop }, style)
  }
}

pub fn Pen.width_of(self, words: Str, style: Lettering) -> F64 {
  @context.font = font(style)
  min(@context.measure_text(words).width * style.size / type_size, style.max_width)
}

fn font(style: Lettering) -> Text { "{style.weight} {type_size}px {typeface}" }

// Words that are longer than `limit` are broken at the space that's nearest their middle.
pub fn in_two_lines(words: Str, limit: Int) -> List<Text> {
  spaces = List.filled_by(words.size, i => i).filter(i => words[i] == ' ')
  if words.size > limit and spaces.min_by(i => (2 * i - words.size).abs()) is some(space) {
    [words[..space], words[space + 1..]]
  } else {
    [words]
  }
}

expect in_two_lines("Did You Eat", 12) == ["Did You Eat"]
expect in_two_lines("No You Hang Up", 12) == ["No You", "Hang Up"]
