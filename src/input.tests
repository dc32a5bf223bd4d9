fn parse(text: [u8]) -> List<Frame> {
  var parser = Parser()
  for line in text.lines() { parser.add_line(line) }
  parser.finish()
}

fn complaint(text: Str) -> Text {
  _ = parse(text) catch mistake { return mistake.message() }
  "accepted"
}

test "blank lines end a frame, and comments don't" {
  frames = parse("\n# t = 0\n 1,2\t-3,+4 \n# between rows\n5,6  007,-0\n\n \n0,0 0,0\r\n0,0 9,9")
  expect frames.map(frame => (frame.columns, frame.rows)) == [(2, 2), (2, 2)]
  expect frames[0].row(0) == [Sample { re: 1, im: 2 }, Sample { re: -3, im: 4 }]
  expect frames[0].row(1) == [Sample { re: 5, im: 6 }, Sample { re: 7, im: 0 }]
}

test "any samples read back as they were written" (first: Sample, rest: List<Sample>) {
  samples = [first] + rest
  words = samples.map(sample => "{sample.re},{sample.im}")
  expect parse(words.join(" ")) == [Frame { columns: samples.size, rows: 1, samples }]
  expect parse(words.join("\n")) == [Frame { columns: 1, rows: samples.size, samples }]
}

test "a sample is two integers with a comma between them" {
  word =
    each("1", "1,", ",1", "1, 2", "1,2,3", "1.5,2", "1,2.5", "1,2-3,4", "-,1", "--1,1", "nan,0")
  expect complaint("# note\n0,0 {word}") == "line 2: sample 2 isn't two integers, as in 12,-7"
}

test "a part has to fit in 32 bits" {
  expect complaint("-2147483648,2147483647") == "accepted"
  word = each("2147483648,0", "0,-2147483649", "99999999999999999999999,0")
  expect complaint(word) == "line 1: sample 1 has a part that won't fit in 32 bits"
}

expect complaint("0,0 0,0\n0,0") == "line 2: this row has 1 sample, but the first has 2"
expect complaint("0,0\n\n0,0 0,0") == "line 3: this row has 2 samples, but the first has 1"
expect complaint("0,0\n0,0\n\n0,0") == "line 4: this frame has 1 row, but the first has 2"
expect complaint("0,0\n\n0,0\n0,0\n\n0,0") == "line 3: this frame has 2 rows, but the first has 1"
expect complaint("") == "the input has no samples"
expect complaint("# nothing\n\n") == "the input has no samples"

test "damaged input is refused, or gives frames of one size" (position: u8, new_byte: u8?) {
  var text = copy "# a\n1,-2 30,4\n5,6 7,8\n\n1,2 3,4\n5,6 +7,8\n".bytes
  at = Int(position) % text.size
  if new_byte is some(byte) { text[at] = byte } else { text.truncate(at) }
  frames = parse(text) catch mistake {
    expect mistake.line <= text.lines().size
    return
  }

  expect frames.all(frame => (frame.columns, frame.rows) == (frames[0].columns, frames[0].rows))
}
