// A picture is painted a band of rows at a time, so it never has to be in memory as a whole.

// 0xRRGGBB
pub type Color = u32

pub fn rgb(red: u8, green: u8, blue: u8) -> Color {
  (u32(red) << 16) | (u32(green) << 8) | u32(blue)
}

pub fn channels(color: Color) -> [u8; 3] {
  [u8.wrap(color >> 16), u8.wrap(color >> 8), u8.wrap(color)]
}

// The rows `top..bottom` of a picture. Its methods take the whole picture's coordinates.
pub type Band {
  pub readonly width: Size,
  pub readonly top: Size,
  pub readonly bottom: Size,
  pixels: List<Color>,
}

// A new band is black.
pub fn Band.new(width: Size, top: Size, bottom: Size) -> Band {
  require top <= bottom

  Band { width, top, bottom, pixels: List.filled(width * (bottom - top), u32(0)) }
}

pub fn Band.row(self, y: Int) -> edit [Color] {
  require @top <= y < @bottom

  start = (y - @top) * @width
  @pixels[start..start + @width]
}
