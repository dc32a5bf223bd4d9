// Slow and plain readers of what the program writes. They share no code with the writers.
import crc { crc32 }
import cursor/low_bits { Reader }

// Maps each code's length and value to its symbol.
fn code_book(lengths: [Int]) -> Map<(Int, Int), Int> {
  var book = Map<(Int, Int), Int>(), code = 0
  for length in 1..=15 {
    for symbol in 0..lengths.size {
      if lengths[symbol] != length { continue }
      book[(length, code)] = symbol
      code += 1
    }

    code *= 2
  }

  book
}

fn read_symbol(edit bits: Reader, book: Map<(Int, Int), Int>) -> Int {
  var code = 0
  for length in 1..=15 {
    code = 2 * code + bits.unsigned(1)
    if book.get((length, code)) is some(symbol) { return symbol }
  }

  panic("no code matches")
}

const length_order = [16, 17, 18, 0, 8, 7, 9, 6, 10, 5, 11, 4, 12, 3, 13, 2, 14, 1, 15]

const length_bases = [
  3, 4, 5, 6, 7, 8, 9, 10, 11, 13, 15, 17, 19, 23, 27, 31, 35, 43, 51, 59, 67, 83, 99, 115, 131,
  163, 195, 227, 258,
]

const length_extras = [
  0, 0, 0, 0, 0, 0, 0, 0, 1, 1, 1, 1, 2, 2, 2, 2, 3, 3, 3, 3, 4, 4, 4, 4, 5, 5, 5, 5, 0,
]

fn read_dynamic_block(edit bits: Reader, edit out: List<u8>) {
  literal_count = 257 + bits.unsigned(5)
  distance_count = 1 + bits.unsigned(5)
  var header = [0; 19]
  for position in 0..4 + bits.unsigned(4) { header[length_order[position]] = bits.unsigned(3) }
  lengths = code_book(header)
  literals = code_book(List.filled_by(literal_count, _ => read_symbol(edit bits, lengths)))
  distances = code_book(List.filled_by(distance_count, _ => read_symbol(edit bits, lengths)))

  loop {
    symbol = read_symbol(edit bits, literals)
    if symbol == 256 { return }
    if symbol < 256 {
      out.push(u8(symbol))
    } else {
      length = length_bases[symbol - 257] + bits.unsigned(length_extras[symbol - 257])
      expect read_symbol(edit bits, distances) == 0
      out.grow_by(length, out[out.size - 1])
    }
  }
}

// Reads as much of DEFLATE as the program uses.
pub fn inflate(stream: [u8]) -> List<u8> {
  var bits = low_bits.reader(stream), out = List<u8>(), is_last = false
  while not is_last {
    is_last = bits.unsigned(1) == 1
    kind = bits.unsigned(2)
    if kind == 2 {
      read_dynamic_block(edit bits, edit out)
    } else {
      _ = bits.align()
      expect (kind, bits.unsigned(16), bits.unsigned(16)) == (0, 0, 0xffff)
    }
  }

  expect bits.remaining() == 0
  out
}

fn unzip(stream: [u8]) -> List<u8> {
  expect stream[0] == 0x78 and stream.load_be16(0) % 31 == 0
  data = inflate(stream[2..stream.size - 4])

  var low = 1, high = 0
  for byte in data {
    low = (low + byte) % 65521
    high = (high + low) % 65521
  }

  expect Int(stream.load_be32(stream.size - 4)) == high * 65536 + low
  data
}

// Joins the data of all the chunks of one kind.
fn chunk_data(file: [u8], kind: Str) -> List<u8> {
  expect file.be64(0) == 0x8950_4e47_0d0a_1a0a
  var data = List<u8>(), at = 8
  while at < file.size {
    end = at + 8 + file.load_be32(at)
    expect file.be32(end) == crc32(0, file[at + 4..end])
    if file[at + 4..at + 8] == kind.bytes { data.extend(file[at + 8..end]) }
    at = end + 4
  }

  data
}

fn paeth(left: Int, up: Int, corner: Int) -> Int {
  estimate = left + up - corner
  var nearest = left
  if (estimate - up).abs() < (estimate - nearest).abs() { nearest = up }
  if (estimate - corner).abs() < (estimate - nearest).abs() { nearest = corner }
  nearest
}

// Returns rows of 0xRRGGBB.
pub fn decode_png(file: [u8]) -> List<List<u32>> {
  header = chunk_data(file, "IHDR")
  (width, height) = (Int(header.load_be32(0)), Int(header.load_be32(4)))
  data = unzip(chunk_data(file, "IDAT"))
  expect data.size == height * (1 + 3 * width)

  var rows = List<List<u32>>(), above = List.filled(3 + 3 * width, 0)
  for line in data.chunks(1 + 3 * width) {
    expect line[0] is 1 | 4
    var row: List<Int> = [0, 0, 0]
    for at, byte in line[1..] {
      predicted = if line[0] == 1 { row[at] } else { paeth(row[at], above[at + 3], above[at]) }
      row.push((predicted + byte) % 256)
    }

    rows.push(row[3..].chunks(3).map(rgb => u32(rgb[0] * 65536 + rgb[1] * 256 + rgb[2])))
    above = row
  }

  rows
}
