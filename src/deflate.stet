// A DEFLATE compressor (RFC 1951) for filtered pictures. Those are mostly small differences and
// long runs of zeros, so it uses Huffman codes and runs, and doesn't search for other repeats.
import cursor/low_bits { Writer }
import ./huffman { Code }

// An empty last block. A stream is any number of pieces, and then this.
pub const stream_end: [u8; 5] = [1, 0, 0, 0xff, 0xff]

const end_of_block = 256
const symbol_count = 286
const longest_run = 258

// Bytes that repeat the byte before `start`.
data Run { start: Size, length: RunLength }
type RunLength = Int where 8 <= it <= longest_run

// A piece is a whole number of bytes and refers to nothing before it, so pieces can be compressed
// on different cores and then joined.
pub fn compress_piece(data: [u8]) -> List<u8> {
  require not data.is_empty()

  runs = find_runs(data)
  codes = huffman.codes_for(count_symbols(data, runs))

  var out = Writer.new(), at = 0
  put_header(edit out, codes)
  for run in runs {
    put_literals(edit out, codes, data[at..run.start])
    put_run(edit out, codes, run.length)
    at = run.start + run.length
  }

  put_literals(edit out, codes, data[at..])
  put_code(edit out, codes[end_of_block])

  // An empty stored block brings the stream to a byte's boundary.
  out.put(0, 3)
  out.align()
  out.put(0xffff_0000, 32)
  out.finish()
}

// Looks at 8 bytes at a time. The short runs that this misses would save little.
fn find_runs(data: [u8]) -> List<Run> {
  var runs = List<Run>(), at = 1
  while at + 8 <= data.size {
    start = at
    at += 8
    if not repeats_8_times(data, start) { continue }

    limit = min(start + longest_run, data.size)
    while at + 8 <= limit and repeats_8_times(data, at) { at += 8 }
    while at < limit and data[at] == data[at - 1] { at += 1 }
    runs.push(Run { start, length: at - start })
  }

  runs
}

fn repeats_8_times(data: [u8], at: Int) -> Bool { data.load_le64(at) == data.load_le64(at - 1) }

fn count_symbols(data: [u8], runs: [Run]) -> [Int; symbol_count] {
  var counts = [0; symbol_count], tallies = [[0; 256]; 4], at = 0
  for run in runs {
    tally(data[at..run.start], edit tallies)
    counts[encode_length(run.length).symbol] += 1
    at = run.start + run.length
  }

  tally(data[at..], edit tallies)
  for byte in 0..256 { counts[byte] = tallies.sum(lane => lane[byte]) }
  counts[end_of_block] = 1
  counts
}

// Neighboring bytes are often equal. With a tally each, one count needn't wait for the last.
fn tally(bytes: [u8], edit tallies: [[Int; 256]; 4]) {
  for group in 0..bytes.size / 4 {
    for lane in 0..4 { tallies[lane][bytes[4 * group + lane]] += 1 }
  }

  for byte in bytes.last_items(bytes.size % 4) { tallies[0][byte] += 1 }
}

data EncodedLength { symbol: Int, extra: Int, extra_bits: Int }

// After the first eight symbols, each group of four has one more extra bit (section 3.2.5).
fn encode_length(length: RunLength) -> EncodedLength {
  if length == longest_run {
    return EncodedLength { symbol: 285, extra: 0, extra_bits: 0 }
  }

  offset = length - 3
  extra_bits = u8(offset).bit_width() - 3
  symbol = 257 + 4 * extra_bits + (offset >> extra_bits)
  EncodedLength { symbol, extra: offset & ((1 << extra_bits) - 1), extra_bits }
}

// Starts a block that has its own codes (section 3.2.7).
fn put_header(edit out: Writer, codes: [Code]) {
  out.put(0, 1)  // It isn't the last block.
  out.put(2, 2)  // Its codes are dynamic.
  out.put(symbol_count - 257, 5)
  out.put(0, 5)  // There's one distance code.

  // The codes' lengths are themselves coded, with 19 symbols. Leaving out the three that stand for
  // repeats, which are listed first, makes every length a plain 4-bit number, highest bit first.
  out.put(19 - 4, 4)
  for position in 0..19 {
    out.put(if position < 3 { 0 } else { 4 }, 3)
  }

  for code in codes { out.put(reversed_nibbles[code.length], 4) }
  out.put(reversed_nibbles[1], 4)  // The distance code has one bit.
}

const reversed_nibbles = [0, 8, 4, 12, 2, 10, 6, 14, 1, 9, 5, 13, 3, 11, 7, 15]

// Two codes always fit in one write.
fn put_literals(edit out: Writer, codes: [Code], bytes: [u8]) {
  require codes.size == symbol_count

  for pair in 0..bytes.size / 2 {
    first = codes[bytes[2 * pair]]
    second = codes[bytes[2 * pair + 1]]
    out.put(Int(first.bits) | (Int(second.bits) << first.length), first.length + second.length)
  }

  if bytes.size % 2 == 1 { put_code(edit out, codes[bytes[bytes.size - 1]]) }
}

fn put_run(edit out: Writer, codes: [Code], length: RunLength) {
  encoded = encode_length(length)
  put_code(edit out, codes[encoded.symbol])
  out.put(encoded.extra, encoded.extra_bits)
  out.put(0, 1)  // The distance is 1.
}

fn put_code(edit out: Writer, code: Code) { out.put(code.bits, code.length) }
