import ./decoding { inflate }

fn round_trip(pieces: [List<u8>]) -> List<u8> {
  var stream = pieces.flat_map(piece => compress_piece(piece))
  stream.extend(stream_end)
  inflate(stream)
}

test "joined pieces read back as their data" (bytes: List<u8>, runs: List<(u8, u8)>) {
  var first: List<u8> = [7], second: List<u8> = [7]
  first.extend(bytes)
  for (byte, length) in runs { second.grow_by(length, byte) }
  expect round_trip([first, second]) == first + second
}

test "a run of any length reads back" {
  var data = List<u8>()
  for length in 1..530 { data.grow_by(length, u8(length % 2)) }
  expect round_trip([data]) == data
}

expect compress_piece(List.filled(100_000, u8(0))).size < 300
