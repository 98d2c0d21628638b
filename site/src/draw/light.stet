// The colors of each time of day.
import vectors { Vec3, vec3 }
import ../rules/note { Hour }

// Red, green and blue, each up to 255.
pub type Color = Vec3<F64>

pub fn css(color: Color, alpha: F64 = 1.0) -> Text {
  "rgb({color.x.round()} {color.y.round()} {color.z.round()} / {alpha})"
}

pub fn rgb(hex: Int) -> Color { vec3(F64(hex >> 16), F64((hex >> 8) & 255), F64(hex & 255)) }

// `daylight` tints whatever doesn't shine by itself, and `lit_share` of the windows do.
pub data Light {
  zenith: Color,
  haze: Color,
  cloud: Color,
  sun: Color,
  daylight: Color,
  lit_share: F64,
}

pub fn Light.at(hour: Hour) -> Light {
  (zenith, haze, cloud, sun, daylight, lit_share) = colors(hour)
  Light {
    zenith: rgb(zenith),
    haze: rgb(haze),
    cloud: rgb(cloud),
    sun: rgb(sun),
    daylight: rgb(daylight),
    lit_share,
  }
}

table colors(hour: Hour) -> (Int, Int, Int, Int, Int, F64) {
  :afternoon => (0x5588b8, 0xcfdfe0, 0x66788f, 0xfffbe6, 0xe6e8ea, 0.1)
  :sunset    => (0x454a86, 0xf2ac86, 0x584c78, 0xffe9b0, 0xd0a6a8, 0.45)
  :dusk      => (0x1f2756, 0x9a7cae, 0x353462, 0xffd9d0, 0x827eb0, 0.65)
  :night     => (0x090f26, 0x2e4470, 0x18213e, 0xe8f0ff, 0x47578a, 0.6)
  :dawn      => (0x5a74ae, 0xfad2bc, 0x7a7198, 0xfff4d8, 0xd8c0cc, 0.25)
}

// Rain drains the color from the sky. `gloom` runs from 0 in the dry to 1 in a downpour.
pub fn Light.dimmed(self, gloom: F64) -> Light {
  Light {
    ..self,
    zenith: @zenith.mix(@cloud * 0.7, gloom * 0.8),
    haze: @haze.mix(@cloud * 1.25, gloom * 0.7),
    daylight: @daylight.mix(@cloud * 1.3, gloom * 0.4),
  }
}

expect css(rgb(0x1080ff), alpha: 0.5) == "rgb(16 128 255 / 0.5)"
