// The Adler-32 checksum that ends a zlib stream (RFC 1950).

const modulus = 65521

// A block's weighted sum is below 255 * 4096 * 4097 / 2, which fits in a u32.
const block_size = 4096

// The checksum of a piece of the data. In `weighted`, the last byte counts once, the one before it
// twice, and so on.
pub type Adler { size: Size = 0, sum: Int = 0, weighted: Int = 0 }

pub fn Adler.of(data: [u8]) -> Adler {
  var total = Adler {}
  for block in data.chunks(block_size) { total = total.followed_by(of_block(block)) }
  total
}

pub fn Adler.followed_by(self, next: Adler) -> Adler {
  Adler {
    size: @size + next.size,
    sum: (@sum + next.sum) % modulus,
    weighted: (@weighted + @sum * (next.size % modulus) + next.weighted) % modulus,
  }
}

pub fn Adler.value(self) -> u32 {
  (u32((@weighted + @size) % modulus) << 16) | u32((@sum + 1) % modulus)
}

simd fn of_block(block: [u8]) -> Adler {
  require block.size <= block_size

  var sum: u32 = 0, weighted: u32 = 0
  for at, byte in block {
    sum += byte
    weighted += u32(block.size - at) * byte
  }

  Adler { size: block.size, sum, weighted }
}

expect Adler.of("").value() == 1
expect Adler.of("Wikipedia").value() == 0x11e6_0398
expect Adler.of("Wiki").followed_by(Adler.of("pedia")).value() == 0x11e6_0398
expect Adler.of(List.filled(100_000, u8(255))).value() == 0x149a_302c
