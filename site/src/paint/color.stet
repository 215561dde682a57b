// Colors, and the noise that gives them a grain.
import ../fruit/vector { Vector }

// Each channel goes from 0 to 255, and has already been multiplied by the opacity.
pub data Color { red: F64 = 0.0, green: F64 = 0.0, blue: F64 = 0.0, opacity: F64 = 0.0 }

pub const clear = Color {}

pub fn hex(code: u32) -> Color {
  Color { red: F64(code >> 16), green: F64((code >> 8) & 255), blue: F64(code & 255), opacity: 1.0 }
}

pub fn Color.mix(self, other: Color, share: F64) -> Color {
  Color {
    red: between(@red, other.red, share),
    green: between(@green, other.green, share),
    blue: between(@blue, other.blue, share),
    opacity: between(@opacity, other.opacity, share),
  }
}

pub fn Color.over(self, behind: Color) -> Color {
  rest = 1.0 - @opacity
  Color {
    red: @red + rest * behind.red,
    green: @green + rest * behind.green,
    blue: @blue + rest * behind.blue,
    opacity: @opacity + rest * behind.opacity,
  }
}

// The pixel as a canvas stores it, with red in the lowest byte.
pub fn Color.pixel(self) -> u32 {
  scale = 1.0 / max(@opacity, 0.001)
  byte(@red * scale)
    | (byte(@green * scale) << 8)
    | (byte(@blue * scale) << 16)
    | (byte(@opacity * 255.0) << 24)
}

// This leaves out the opacity.
pub fn Color.channels(self) -> (u32, u32, u32) { (byte(@red), byte(@green), byte(@blue)) }

fn byte(channel: F64) -> u32 { u32(channel.to_int_clamped(0, 255)) }

fn between(from: F64, to: F64, share: F64) -> F64 { from + (to - from) * share }

// Eases from 0 to 1 as `value` goes from `start` to `end`, either of which may be the larger.
pub fn ramp(value: F64, start: F64, end: F64) -> F64 {
  ease(((value - start) / (end - start)).clamp(0.0, 1.0))
}

fn ease(share: F64) -> F64 { share * share * (3.0 - 2.0 * share) }

// Smooth noise from 0 to 1 that fills space, with about `frequency` bumps to each unit of length.
pub fn noise(point: Vector, frequency: F64) -> F64 {
  // The lattice is set askew, so that no straight cut lines up with it.
  (x, across) = split(frequency * point.dot(Vector(0.0, 0.8, 0.6)))
  (y, up) = split(frequency * point.dot(Vector(-0.8, 0.36, -0.48)))
  (z, deep) = split(frequency * point.dot(Vector(-0.6, -0.48, 0.64)))
  corner = x +% y *% row_stride +% z *% layer_stride
  between(layer_noise(corner, across, up), layer_noise(corner +% layer_stride, across, up), deep)
}

const row_stride: u32 = 7919
const layer_stride: u32 = 15_485_863

fn split(position: F64) -> (u32, F64) {
  whole = position.floor()
  (u32.wrap(whole.to_int_clamped(-1_000_000, 1_000_000)), ease(position - whole))
}

fn layer_noise(corner: u32, across: F64, up: F64) -> F64 {
  above = corner +% row_stride
  between(
    between(hash(corner), hash(corner +% 1), across),
    between(hash(above), hash(above +% 1), across),
    up,
  )
}

fn hash(corner: u32) -> F64 {
  mixed = corner *% 0x9e3779b1
  F64(((mixed ^ (mixed >> 15)) *% 0x85ebca6b) >> 16) / 65535.0
}

expect hex(0x102030).pixel() == 0xff302010
expect clear.mix(hex(0x102030), 0.5).pixel() == 0x7f302010
expect ramp(1.0, 2.0, 0.0) == 0.5 and ramp(-1.0, 2.0, 0.0) == 1.0
