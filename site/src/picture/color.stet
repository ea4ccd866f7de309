// The picture's colors, and its light.
import vectors { vec3 }
import ./camera { Point }

// Each part is from 0 to 255.
pub data Color { red: F64, green: F64, blue: F64 }
pub Color is vector

fn hex(code: Int) -> Color {
  Color { red: F64(code >> 16), green: F64((code >> 8) & 255), blue: F64(code & 255) }
}

pub const fog = hex(0xf5f7fa)
pub const white = hex(0xffffff)
pub const flake = hex(0xbccae0)
pub const zenith = hex(0x6f97cc)
pub const haze = hex(0xc9c3e2)
pub const horizon = hex(0xffd9b8)
pub const floor = hex(0xeef2fa)
pub const drift = hex(0xe6ecf8)
pub const sunlit_snow = hex(0xfff1e4)
pub const shaded_snow = hex(0x8ba3d6)
pub const road = hex(0xbfc9e0)
pub const needles = hex(0x284c52)
pub const plaster = hex(0xf0d9b0)
pub const stone = hex(0xb3a9a2)
pub const timber = hex(0x8a5f45)
pub const pine = hex(0xc4681a)
pub const dark_wood = hex(0x46342e)
pub const red_paint = hex(0xb8412f)
pub const blue_paint = hex(0x5f86b5)
pub const copper = hex(0x4d8f86)
pub const lamplight = hex(0xffc04d)

const to_sun: Point = vec3(-0.92, -0.2, 0.33)

pub fn Color.mix(self, other: Color, share: F64) -> Color { self + (other - self) * share }

pub fn Color.css(self, opacity: F64 = 1.0) -> Text {
  "rgba({whole(@red)},{whole(@green)},{whole(@blue)},{opacity.to_fixed(2)})"
}

fn whole(part: F64) -> Int { part.round().to_int_clamped(0, 255) }

fn sunshine(normal: Point) -> F64 { (0.3 + 1.1 * normal.dot(to_sun)).clamp(0.0, 1.0) }

// This color on a surface that faces a given way. Shade is blue, as it's lit by the sky.
pub fn Color.facing(self, normal: Point) -> Color {
  @mix(hex(0x28345c), 0.4 * (1.0 - sunshine(normal)))
}

pub fn snow_facing(normal: Point) -> Color {
  light = sunshine(normal)
  if light < 0.75 { return shaded_snow.mix(floor, light / 0.75) }
  floor.mix(sunlit_snow, (light - 0.75) / 0.25)
}

// A roof's snow is a little darker, or it would be lost against the ground.
pub fn roof_facing(normal: Point) -> Color { snow_facing(normal).mix(shaded_snow, 0.25) }

expect hex(0x102030).mix(hex(0x304050), 0.5).css(opacity: 0.5) == "rgba(32,48,64,0.50)"
