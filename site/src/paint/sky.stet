// Draws the sky and its weather, in a picture whose top left corner is the origin.
import math { pi }
import ../rules/calendar { Weather }
import ./color { Color, hex, white }
import ./pen { Pen }
import ./vector { Vector, at, progress }

pub const view_size = at(28.0, 10.4)
pub const midnight = hex(0x101838)

pub data Sky { weather: Weather, hour: F64, darkness: F64, seconds: F64 }

type Look { top: Int, horizon: Int, cloud: Int, cloud_count: Int }

table look_of(weather: Weather) -> Look {
  :sun     => Look { top: 0x4fa3e3, horizon: 0xcdeaf7, cloud: 0xffffff, cloud_count: 0 }
  :heat    => Look { top: 0x3f9be0, horizon: 0xffeab0, cloud: 0xffffff, cloud_count: 0 }
  :cloud   => Look { top: 0xa9b5c2, horizon: 0xe6e6df, cloud: 0xdde1e6, cloud_count: 9 }
  :wind    => Look { top: 0x74b0dc, horizon: 0xe2eef2, cloud: 0xffffff, cloud_count: 4 }
  :showers => Look { top: 0x6fa5cf, horizon: 0xe9f0e4, cloud: 0xe3e8ee, cloud_count: 4 }
  :rain    => Look { top: 0x71869f, horizon: 0xc6d0d6, cloud: 0x5f738c, cloud_count: 8 }
  :storm   => Look { top: 0x30344c, horizon: 0x82808f, cloud: 0x24273b, cloud_count: 10 }
  :fog     => Look { top: 0xc3c7c9, horizon: 0xe4e4e0, cloud: 0xd9dcdc, cloud_count: 5 }
  :frost   => Look { top: 0x93bfe4, horizon: 0xfbe3d6, cloud: 0xffffff, cloud_count: 0 }
  :snow    => Look { top: 0x8c97b5, horizon: 0xd8d6e2, cloud: 0xaab2c9, cloud_count: 7 }
}

// A number from 0 to 1 that looks random, and is always the same for the same seed.
pub fn scatter(seed: Int) -> F64 {
  ((F64(seed) * 12.9898 + 1.0).sin() * 43758.5453).floor_mod(1.0)
}

// A color as it looks out of doors at this time of day.
pub fn Sky.lit(self, color: Color) -> Color { color.blend(midnight, 0.8 * @darkness) }

// Draws what's behind the town.
pub fn Sky.draw_backdrop(self, pen: Pen) {
  look = look_of(@weather)
  twilight = 4.0 * @darkness * (1.0 - @darkness)
  horizon = @lit(hex(look.horizon)).blend(hex(0xff9a5c), 0.75 * twilight)
  pen.shade(Vector {}, view_size, hex(look.top).blend(midnight, @darkness), horizon)
  if look.cloud_count < 5 { @draw_sun_and_stars(pen) }
  if @weather == :showers { @draw_rainbow(pen) }
  if @weather == :storm { @draw_lightning(pen) }
  for i in 0..look.cloud_count { @draw_cloud(pen, i, @lit(hex(look.cloud))) }
}

fn Sky.draw_sun_and_stars(self, pen: Pen) {
  share = progress(@hour, 6.5, 18.5)
  sun = at(2.0 + 20.0 * share, 10.0 - 7.4 * (share * pi).sin())
  glare = if @weather == :heat { 1.5 } else { 1.0 }
  pen.place(sun, scale: glare, opacity: if share < 1.0 { 1.0 - @darkness } else { 0.0 }, () => {
    for radius in [2.3, 1.7] { pen.disc(Vector {}, radius, hex(0xfff3b8).faded(0.3)) }
    pen.disc(Vector {}, 1.15, hex(0xffdf6b))
  })

  pen.disc(at(23.0, 2.4), 0.95, hex(0xf6f1d8).faded(@darkness))
  for i in 0..24 {
    pen.disc(@particle(i, Vector {}), 0.07, white.faded(@darkness))
  }
}

fn Sky.draw_rainbow(self, pen: Pen) {
  for i, rgb in [0xe5483f, 0xf5a623, 0xf3df4d, 0x4fb565, 0x3f86d6, 0x8a5bc0] {
    pen.ring(at(19.5, 11.5), 8.6 - 0.34 * F64(i), 0.35, hex(rgb).faded(0.55 * (1.0 - @darkness)))
  }
}

fn Sky.draw_lightning(self, pen: Pen) {
  bolt = [at(15.5, 2.0), at(14.2, 4.6), at(15.3, 4.6), at(13.6, 8.0)]
  pen.line(bolt, 0.22, hex(0xfff3b8).faded(1.0 - progress(@seconds.floor_mod(3.0), 0.3, 1.5)))
}

// The clouds always go east, toward Mum.
fn Sky.draw_cloud(self, pen: Pen, number: Int, color: Color) {
  speed = (0.25 + 0.3 * scatter(number)) * (if @weather == :wind { 7.0 } else { 1.0 })
  x = (F64(number) * 8.3 + @seconds * speed).floor_mod(view_size.x + 10.0) - 5.0
  pen.place(
    at(x, 0.8 + 2.8 * scatter(number + 20)),
    scale: 0.8 + 0.6 * scatter(number + 40),
    () => {
      pen.box(at(-2.6, -0.3), at(5.2, 1.3), color, radius: 0.65)
      pen.disc(at(-0.8, -0.3), 1.15, color)
      pen.disc(at(0.9, -0.1), 0.9, color)
    },
  )
}

// Draws what's between the town and the glass.
pub fn Sky.draw_weather(self, pen: Pen) {
  match @weather {
    :showers => @draw_rain(pen, 18)
    :rain | :storm => @draw_rain(pen, 80)
    :snow => @draw_snow(pen)
    :wind => @draw_gusts(pen)
    :fog => pen.shade(Vector {}, view_size, @lit(white).faded(0.1), @lit(hex(0xe8e9e6)).faded(0.8))
    :frost => @draw_frost(pen)
    :sun | :heat | :cloud => return
  }
}

fn Sky.draw_rain(self, pen: Pen, drops: Int) {
  for i in 0..drops {
    drop = @particle(i, at(3.0, 12.0))
    pen.line([drop, drop - at(0.2, 0.8)], 0.07, white.faded(0.6 - 0.3 * @darkness))
  }
}

fn Sky.draw_snow(self, pen: Pen) {
  for i in 0..70 {
    sway = at(0.4 * (@seconds + F64(i)).sin(), 0.0)
    pen.disc(@particle(i, at(0.3, 1.2)) + sway, 0.08 + 0.12 * scatter(i + 7), white)
  }
}

fn Sky.draw_gusts(self, pen: Pen) {
  for i in 0..9 {
    gust = @particle(i, at(17.0, 0.0))
    pen.line([gust, gust - at(2.6, 0.0)], 0.08, white.faded(0.6 - 0.4 * @darkness))
    pen.disc(@particle(i + 30, at(11.0, 1.0)), 0.16, @lit(hex(0xc9792f)))
  }
}

// Ice grows on the bottom of the glass.
fn Sky.draw_frost(self, pen: Pen) {
  for i in 0..26 {
    center = at(scatter(i) * view_size.x, view_size.y - 1.6 * scatter(i + 50))
    for arm in [at(0.0, 0.4), at(0.35, 0.2), at(0.35, -0.2)] {
      pen.line([center - arm, center + arm], 0.06, white.faded(0.85))
    }
  }
}

// Where one of many drifting specks is. One that leaves the picture comes back on the other side.
fn Sky.particle(self, number: Int, velocity: Vector) -> Vector {
  drift = velocity * (@seconds * (0.7 + 0.6 * scatter(3 * number)))
  at(
    (scatter(3 * number + 1) * view_size.x + drift.x).floor_mod(view_size.x),
    (scatter(3 * number + 2) * view_size.y + drift.y).floor_mod(view_size.y),
  )
}
