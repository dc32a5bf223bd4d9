// Slow and plain readers of what the program writes. They share no code with the writers.
import cursor/low_bits { Reader }

// Maps each code's length and value to its symbol.
fn code_book(lengths: [Int]) -> Map<(Int, Int), Int> {
  var book = Map<(Int, Int), Int>(), code = 0
  for length in 1..=15 {
    for symbol in 0..lengths.size {
      if lengths[symbol] != length { continue }
      book[(length, code)] = symbol
      code += 1
    }

    code *= 2
  }

  book
}

fn read_symbol(edit bits: Reader, book: Map<(Int, Int), Int>) -> Int {
  var code = 0
  for length in 1..=15 {
    code = 2 * code + bits.unsigned(1)
    if book.get((length, code)) is some(symbol) { return symbol }
  }

  panic("no code matches")
}

const length_order = [16, 17, 18, 0, 8, 7, 9, 6, 10, 5, 11, 4, 12, 3, 13, 2, 14, 1, 15]

const length_bases = [
  3, 4, 5, 6, 7, 8, 9, 10, 11, 13, 15, 17, 19, 23, 27, 31, 35, 43, 51, 59, 67, 83, 99, 115, 131,
  163, 195, 227, 258,
]

const length_extras = [
  0, 0, 0, 0, 0, 0, 0, 0, 1, 1, 1, 1, 2, 2, 2, 2, 3, 3, 3, 3, 4, 4, 4, 4, 5, 5, 5, 5, 0,
]

fn read_dynamic_block(edit bits: Reader, edit out: List<u8>) {
  literal_count = 257 + bits.unsigned(5)
  distance_count = 1 + bits.unsigned(5)
  var header = [0; 19]
  for position in 0..4 + bits.unsigned(4) { header[length_order[position]] = bits.unsigned(3) }
  lengths = code_book(header)
  literals = code_book(List.filled_by(literal_count, _ => read_symbol(edit bits, lengths)))
  distances = code_book(List.filled_by(distance_count, _ => read_symbol(edit bits, lengths)))

  loop {
    symbol = read_symbol(edit bits, literals)
    if symbol == 256 { return }
    if symbol < 256 {
      out.push(u8(symbol))
    } else {
      length = length_bases[symbol - 257] + bits.unsigned(length_extras[symbol - 257])
      expect read_symbol(edit bits, distances) == 0
      out.grow_by(length, out[out.size - 1])
    }
  }
}

// Reads as much of DEFLATE as the program uses.
pub fn inflate(stream: [u8]) -> List<u8> {
  var bits = low_bits.reader(stream), out = List<u8>(), is_last = false
  while not is_last {
    is_last = bits.unsigned(1) == 1
    kind = bits.unsigned(2)
    if kind == 2 {
      read_dynamic_block(edit bits, edit out)
    } else {
      _ = bits.align()
      expect (kind, bits.unsigned(16), bits.unsigned(16)) == (0, 0, 0xffff)
    }
  }

  expect bits.remaining() == 0
  out
}
