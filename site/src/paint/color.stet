pub data Color { red: F64, green: F64, blue: F64, opacity: F64 }
pub Color is vector

pub fn hex(rgb: Int) -> Color {
  Color { red: F64(rgb >> 16), green: F64((rgb >> 8) & 0xff), blue: F64(rgb & 0xff), opacity: 1.0 }
}

pub fn Color.blend(self, other: Color, share: F64) -> Color { self + (other - self) * share }
pub fn Color.faded(self, share: F64) -> Color { Color { ..self, opacity: @opacity * share } }

pub fn Color.css(self) -> Text {
  "rgb({@red.round()} {@green.round()} {@blue.round()} / {@opacity.to_fixed(2)})"
}

pub const white = hex(0xffffff)
pub const navy = hex(0x1b2550)
pub const cord_red = hex(0xdc241f)
pub const lamplight = hex(0xffd98a)

// The map's colors at one time of day.
pub data Inks {
  darkness: F64,
  paper: Color,
  carpet: Color,
  wall: Color,
  cubicle: Color,
  partition: Color,
  desk: Color,
  text: Color,
}

pub fn Inks.new(darkness: F64) -> Inks {
  Inks {
    darkness,
    paper: hex(0xfbf8f0).blend(hex(0x141a36), darkness),
    carpet: hex(0xf2eee2).blend(hex(0x182040), darkness),
    wall: hex(0xe6dfcd).blend(hex(0x0e132a), darkness),
    cubicle: hex(0xe9e7e0).blend(hex(0x202950), darkness),
    partition: hex(0xa3a9b5).blend(hex(0x46527f), darkness),
    desk: hex(0xdcc39a).blend(hex(0x39406a), darkness),
    // Text changes all at once, since halfway it would be as gray as the paper.
    text: if darkness < 0.5 { navy } else { hex(0xe4e8f8) },
  }
}
