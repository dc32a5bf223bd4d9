// Writes 8-bit RGB pictures as PNG. Each band is painted and compressed on whichever core is free.
import crc { crc32 }
import parallel
import ./adler { Adler }
import ./band { Band, Color }
import ./deflate

// PNG's own limit on a width or a height.
pub type Dimension = Int where 1 <= it < 1 << 31

const max_band_height = 48
const band_pixels = 1 << 24  // A very wide picture gets thinner bands, to save memory.
const max_chunk_size = (1 << 31) - 1
const bytes_per_pixel = 3

const signature: [u8; 8] = [0x89, 'P', 'N', 'G', '\r', '\n', 0x1a, '\n']
const zlib_header: [u8; 2] = [0x78, 0x01]
const sub_filter: u8 = 1
const paeth_filter: u8 = 4

// A gamma of 0.5, which says that a pixel's light is the square of its value.
const gamma: u32 = 50_000

data Piece { compressed: List<u8>, checksum: Adler }

pub fn encode(width: Dimension, height: Dimension, paint: pure fn(edit Band)) -> List<u8> {
  band_height = (band_pixels / width).clamp(1, max_band_height)
  pieces = parallel.filled_by(height.ceil_div(band_height), index => {
    top = index * band_height
    var band = Band(width, top, min(top + band_height, height))
    paint(edit band)
    filtered = filter(band)
    Piece { compressed: deflate.compress_piece(filtered), checksum: Adler.of(filtered) }
  })

  var file = List<u8>(), checksum = Adler.of([])
  file.extend(signature)
  put_chunk(edit file, "IHDR", header(width, height))
  put_chunk(edit file, "gAMA", gamma.be_bytes())
  put_chunk(edit file, "IDAT", zlib_header)
  for piece in pieces {
    for data in piece.compressed.chunks(max_chunk_size) { put_chunk(edit file, "IDAT", data) }
    checksum = checksum.followed_by(piece.checksum)
  }

  put_chunk(edit file, "IDAT", concat([deflate.stream_end, checksum.value().be_bytes()]))
  put_chunk(edit file, "IEND", [])
  file
}

fn header(width: Dimension, height: Dimension) -> List<u8> {
  var fields = List<u8>()
  fields.put_be32(u32(width))
  fields.put_be32(u32(height))
  fields.extend([8, 2, 0, 0, 0])  // 8 bits, RGB, the only two methods, and no interlacing
  fields
}

fn put_chunk(edit file: List<u8>, kind: Str, data: [u8]) {
  file.put_be32(u32(data.size))
  file.extend(kind)
  file.extend(data)
  file.put_be32(crc32(crc32(0, kind), data))
}

// Replaces each byte by its difference from what its neighbors predict.
fn filter(band: Band) -> List<u8> {
  row_size = band.width * bytes_per_pixel
  var filtered = List.filled((1 + row_size) * (band.bottom - band.top), u8(0))

  // Each has a black pixel before the row, and a spare byte after it for `unpack`.
  var above = List.filled(bytes_per_pixel + row_size + 1, u8(0)), current = copy above
  for y in band.top..band.bottom {
    unpack(band.row(y), edit current[bytes_per_pixel..])
    start = (y - band.top) * (1 + row_size)

    // The row above the first is in another band. With black above it, Paeth gives what Sub does.
    filtered[start] = if y == band.top { sub_filter } else { paeth_filter }
    subtract_paeth(above, current, edit filtered[start + 1..start + 1 + row_size])
    swap(edit above, edit current)
  }

  filtered
}

fn unpack(colors: [Color], edit bytes: [u8]) {
  require bytes.size > colors.size * bytes_per_pixel

  for x, color in colors { bytes.store_be32(x * bytes_per_pixel, color <<% 8) }
}

simd fn subtract_paeth(above: [u8], current: [u8], edit out: [u8]) {
  require above.size >= out.size + bytes_per_pixel, current.size >= out.size + bytes_per_pixel

  for at in 0..out.size {
    (left, up, corner) = (current[at], above[at + bytes_per_pixel], above[at])
    across = i16(up) - i16(corner)
    down = i16(left) - i16(corner)
    (left_error, up_error, corner_error) = (across.abs(), down.abs(), (across + down).abs())
    other = if up_error <= corner_error { up } else { corner }
    predicted = if left_error <= min(up_error, corner_error) { left } else { other }
    out[at] = current[at + bytes_per_pixel] -% predicted
  }
}
