// Draws what the window looks out on: the gasworks, a terrace, and the tree by the bus stop.
import ../rules/calendar { Season }
import ./color { cord_red, hex, lamplight, white }
import ./pen { Pen }
import ./sky { Sky, scatter }
import ./vector { at }

table hill_color(season: Season) -> Int {
  :spring => 0xa4c98c
  :summer => 0x8fb872
  :autumn => 0xb3ad80
  :winter => 0xb4bfc4
}

table leaf_colors(season: Season) -> List<Int> {
  :spring => [0xf7c3d4, 0xfde6ee, 0xf2a7c0, 0xa6d17c]
  :summer => [0x3f8f4a, 0x58a857, 0x2f7a43]
  :autumn => [0xe08a2e, 0xc8562b, 0xeeb43f]
  :winter => []
}

pub fn draw_town(pen: Pen, season: Season, sky: Sky) {
  if sky.weather != :fog {
    hills = sky.lit(if sky.weather == :snow { hex(0xeef0f7) } else { hex(hill_color(season)) })
    pen.disc(at(9.0, 36.6), 30.0, hills)
    pen.disc(at(27.0, 27.2), 20.0, hills)
    draw_gasworks(pen, sky)
  }

  for house in 0..9 {
    pen.place(at(3.2 * F64(house) - 0.4, 8.9), () => draw_house(pen, house, sky))
  }

  draw_tree(pen, season, sky)
  pen.line([at(7.9, 10.4), at(7.9, 8.4)], 0.12, sky.lit(hex(0x3a4058)))
  pen.disc(at(7.9, 8.1), 0.42, sky.lit(white))
  pen.stroke(0.16, sky.lit(cord_red))
}

fn draw_gasworks(pen: Pen, sky: Sky) {
  iron = sky.lit(hex(0x56637a))
  pen.box(at(20.3, 5.9), at(5.4, 4.0), sky.lit(hex(0x8b99a8)))
  for post in 0..5 {
    x = 20.0 + 1.5 * F64(post)
    pen.line([at(x, 4.2), at(x, 9.0)], 0.14, iron)
    if post < 4 {
      pen.line([at(x, 4.5), at(x + 1.5, 6.2), at(x, 6.2), at(x + 1.5, 4.5), at(x, 4.5)], 0.08, iron)
    }
  }
}

fn draw_house(pen: Pen, number: Int, sky: Sky) {
  brick = sky.lit(hex(0xa8604a).blend(hex(0xc98d66), scatter(number)))
  roof = if sky.weather is :snow | :frost { white } else { hex(0x4c546b) }
  pen.box(at(2.2, -1.4), at(0.45, 0.9), brick)
  pen.box(at(0.0, 0.0), at(3.25, 1.6), brick)
  pen.polygon([at(-0.1, 0.05), at(0.6, -0.9), at(2.6, -0.9), at(3.3, 0.05)], sky.lit(roof))
  for x in [0.6, 2.0] {
    pen.box(at(x, 0.45), at(0.6, 0.7), hex(0xe4e9ec).blend(lamplight, sky.darkness))
  }
}

fn draw_tree(pen: Pen, season: Season, sky: Sky) {
  bark = sky.lit(hex(0x54402f))
  sway =
    at((if sky.weather is :wind | :storm { 0.3 } else { 0.05 }) * (sky.seconds * 3.0).sin(), 0.0)
  pen.line([at(4.4, 10.4), at(4.4, 6.6)], 0.5, bark)
  for tip in [at(2.0, 5.2), at(3.2, 3.8), at(4.6, 3.2), at(5.9, 4.1), at(6.8, 5.5)] {
    fork = at(4.4, 7.4).toward(tip, 0.55)
    pen.line([at(4.4, 7.4), fork, tip + sway], 0.18, bark)
    pen.line([fork, fork + at(0.3, -1.2) + sway], 0.1, bark)
  }

  leaves = leaf_colors(season)
  if leaves.is_empty() { return }
  for i in 0..34 {
    (angle, reach) = (F64(i) * 2.4, (F64(i) / 34.0).sqrt())
    center = at(4.4 + 2.5 * reach * angle.cos(), 5.0 + 1.9 * reach * angle.sin()) + sway
    pen.disc(center, 0.55 + 0.3 * scatter(i), sky.lit(hex(leaves[i % leaves.size])))
  }
}
