// A picture is painted a band of rows at a time, so it never has to be in memory as a whole.

// 0xRRGGBB
pub type Color = u32

pub const black: Color = 0
pub const white: Color = 0xff_ff_ff

pub fn rgb(red: u8, green: u8, blue: u8) -> Color {
  (u32(red) << 16) | (u32(green) << 8) | u32(blue)
}

pub fn channels(color: Color) -> [u8; 3] {
  [u8.wrap(color >> 16), u8.wrap(color >> 8), u8.wrap(color)]
}

// Lays one color over another, with an opacity from 0 to 1.
pub inline fn mix(under: Color, over: Color, opacity: F32) -> Color {
  claim result <= white
  claim if opacity == 0.0 and under <= white { result == under }
  claim every at in 0..3 {
    channels(result)[at] == mixed(channels(under)[at], channels(over)[at], weight_of(opacity)) / 256
  }

  weight = weight_of(opacity)

  // Red and blue are far enough apart to share a multiplication.
  red_blue = (under & 0xff_00_ff) *% (256 - weight) +% (over & 0xff_00_ff) *% weight +% 0x80_00_80
  green = (under & 0xff_00) * (256 - weight) + (over & 0xff_00) * weight + 0x80_00
  spec (below, above) = (channels(under), channels(over))
  spec red = mixed(below[0], above[0], weight)
  spec blue = mixed(below[2], above[2], weight)
  prove (under & 0xff_00_ff) == 65536 * below[0] + below[2], (under & 0xff_00) == 256 * below[1]
  prove (over & 0xff_00_ff) == 65536 * above[0] + above[2], (over & 0xff_00) == 256 * above[1]
  prove (under & 0xff_00_ff) * (256 - weight) + (over & 0xff_00_ff) * weight + 0x80_00_80
    == 65536 * red + blue
  prove red_blue == 65536 * red + blue
  prove green == 256 * mixed(below[1], above[1], weight)
  spec out = ((red_blue >> 8) & 0xff_00_ff) | ((green >> 8) & 0xff_00)
  prove channels(out)[0] == red_blue / 16777216,
    channels(out)[2] == red_blue % 65536 / 256,
    channels(out)[1] == green / 65536 % 256
  ((red_blue >> 8) & 0xff_00_ff) | ((green >> 8) & 0xff_00)
}

// One channel of a mix, in 256ths of a level, with a half added for rounding.
spec fn mixed(under: u8, over: u8, weight: Int) -> Int {
  claim if 0 <= weight <= 256 { 0 <= result < 65536 }

  under * (256 - weight) + over * weight + 128
}

// An opacity, in 256ths.
pub inline fn weight_of(opacity: F32) -> u32 {
  claim result <= 256
  claim if 0.0 <= opacity <= 1.0 { (F64(result) - 256.0 * F64(opacity)).abs() <= 0.501 }
  claim if opacity >= 1.0 { result == 256 }

  u32((opacity * 256.0 + 0.5).to_int_clamped(0, 256))
}

expect mix(0x12_34_56, white, 0.0) == 0x12_34_56
expect mix(white, 0x12_34_56, 1.0) == 0x12_34_56
expect mix(0xff_00_10, 0xff_fe_30, 0.5) == 0xff_7f_20

// The pixels in the columns `left..right` and the rows `top..bottom`.
pub data Rect { left: Int, top: Int, right: Int, bottom: Int }

pub fn Rect.grown(self, pixels: Int) -> Rect {
  Rect {
    left: @left - pixels,
    top: @top - pixels,
    right: @right + pixels,
    bottom: @bottom + pixels,
  }
}

// The rows `top..bottom` of a picture. Its methods take the whole picture's coordinates.
pub type Band {
  pub readonly width: Size,
  pub readonly top: Size,
  pub readonly bottom: Size,
  pixels: List<Color>,
}
  claim @top <= @bottom

// A new band is black.
pub fn Band.new(width: Size, top: Size, bottom: Size) -> Band {
  require top <= bottom

  Band { width, top, bottom, pixels: List.filled(width * (bottom - top), black) }
}

pub fn Band.row(self, y: Int) -> edit [Color] {
  require @top <= y < @bottom

  start = (y - @top) * @width
  @pixels[start..start + @width]
}

pub fn Band.fill(edit self, color: Color) { @pixels.fill(color) }

// Rows outside this band are left to the bands that have them.
pub fn Band.fill_rect(edit self, rect: Rect, color: Color) {
  for y in max(rect.top, @top)..min(rect.bottom, @bottom) {
    @row(y)[rect.left..rect.right].fill(color)
  }
}

// Lays a color over a pixel. A row outside this band is left to the band that has it.
pub fn Band.blend(edit self, x: Int, y: Int, color: Color, opacity: F32) {
  if not (@top <= y < @bottom) { return }

  edit pixel = @row(y)[x]
  pixel = mix(pixel, color, opacity)
}
