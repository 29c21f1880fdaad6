// The picture's colors. They're blended in linear light, and written as CSS.
import shading { Rgb, srgb }

pub const native: Rgb = srgb(0x6b5b45)
pub const off: Rgb = srgb(0x123f9c)

// On and off are the same year's, so the on trace is a lighter relative of the off one.
pub const on: Rgb = off.mix(srgb(0x19c2b0), 0.65)

// The line that the off trace has to reach is made from the native trace, and blends the two.
pub const criterion: Rgb = native.mix(off, 0.45).mix(shading.white, 0.12)

pub fn css(color: Rgb) -> Text {
  pixel = color.opaque().to_packed()
  "#" + [0, 8, 16].map(shift => Int((pixel >> shift) & 0xff).hex(2)).join("")
}

expect css(native) == "#6b5b45"
expect css(off) == "#123f9c"
