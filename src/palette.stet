// The picture's colors. They're blended in linear light, and written as CSS.
import shading { Rgb, Rgba, saturate, srgb }
import ./shortfall { required_shift }
import ./units { Millivolts }

pub const native: Rgb = srgb(0x6b5b45)
pub const off: Rgb = srgb(0x123f9c)

// On and off are the same year's, so the on trace is a lighter relative of the off one.
pub const on: Rgb = off.mix(srgb(0x19c2b0), 0.65)

// The line that the off trace has to reach is made from the native trace, and blends the two.
pub const criterion: Rgb = native.mix(off, 0.45)

pub const unknown: Rgb = srgb(0x6b727e)
pub const caution: Rgb = srgb(0xc01015)

const near_miss: Rgba = srgb(0xf2a900).with_alpha(0.24)
const no_shift: Rgba = srgb(0xd01c1f).with_alpha(0.4)

// Fades from a strong red, for no shift or worse, to a faint amber for one that only just misses.
pub fn shade(least_shift: Millivolts) -> Rgba {
  near_miss.mix(no_shift, saturate(F32(required_shift - least_shift) / F32(required_shift)))
}

pub fn css(color: Rgb) -> Text {
  pixel = color.opaque().to_packed()
  "#" + [0, 8, 16].map(shift => Int((pixel >> shift) & 0xff).hex(2)).join("")
}

expect css(native) == "#6b5b45"
expect css(off) == "#123f9c"
expect css(shade(0).rgb()) == "#d01c1f"
expect shade(-500) == shade(0)

test "a worse miss is shaded more strongly, and the nearest one still shows" {
  shift = each(0..99)
  expect shade(shift).a > shade(shift + 1).a >= 0.2
}
