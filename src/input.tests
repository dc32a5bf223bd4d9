import random

fn parse(text: [u8]) -> List<Frame> {
  var parser = Parser()
  for line in text.lines() { parser.add_line(line) }
  parser.finish()
}

fn complaint(text: Str) -> Text {
  _ = parse(text) catch mistake { return mistake.message() }
  "accepted"
}

test "blank lines end a frame, and comments don't" {
  frames = parse("\n# t = 0\n 1,2\t-3,+4 \n# between rows\n5,6  007,-0\n\n \n0,0 0,0\r\n0,0 9,9")
  expect frames.map(frame => (frame.columns, frame.rows)) == [(2, 2), (2, 2)]
  expect frames[0].row(0) == [Sample { re: 1, im: 2 }, Sample { re: -3, im: 4 }]
  expect frames[0].row(1) == [Sample { re: 5, im: 6 }, Sample { re: 7, im: 0 }]
}

test "any samples read back as they were written" (first: Sample, rest: List<Sample>) {
  samples = [first] + rest
  words = samples.map(sample => "{sample.re},{sample.im}")
  expect parse(words.join(" ")) == [Frame { columns: samples.size, rows: 1, samples }]
  expect parse(words.join("\n")) == [Frame { columns: 1, rows: samples.size, samples }]
}

test "a sample is two integers with a comma between them" {
  word =
    each("1", "1,", ",1", "1, 2", "1,2,3", "1.5,2", "1,2.5", "1,2-3,4", "-,1", "--1,1", "nan,0")
  expect complaint("# note\n0,0 {word}") == "line 2: sample 2 isn't two integers, as in 12,-7"
}

test "a part has to fit in 32 bits" {
  expect complaint("-2147483648,2147483647") == "accepted"
  word = each("2147483648,0", "0,-2147483649", "99999999999999999999999,0")
  expect complaint(word) == "line 1: sample 1 has a part that won't fit in 32 bits"
}

expect complaint("0,0 0,0\n0,0") == "line 2: this row has 1 sample, but the first has 2"
expect complaint("0,0\n\n0,0 0,0") == "line 3: this row has 2 samples, but the first has 1"
expect complaint("0,0\n0,0\n\n0,0") == "line 4: this frame has 1 row, but the first has 2"
expect complaint("0,0\n\n0,0\n0,0\n\n0,0") == "line 3: this frame has 2 rows, but the first has 1"
expect complaint("") == "the input has no samples"
expect complaint("# nothing\n\n") == "the input has no samples"

test "damaged input is refused, or gives frames of one size" (position: u8, new_byte: u8?) {
  var text = copy "# a\n1,-2 30,4\n5,6 7,8\n\n1,2 3,4\n5,6 +7,8\n".bytes
  at = Int(position) % text.size
  if new_byte is some(byte) { text[at] = byte } else { text.truncate(at) }
  frames = parse(text) catch mistake {
    expect mistake.line <= text.lines().size
    return
  }

  expect frames.all(frame => (frame.columns, frame.rows) == (frames[0].columns, frames[0].rows))
}

fn plain_sample(word: Str, position: Int) -> Sample {
  (first, second) = word.cut(',')
  re = first.to_int() else fail Problem.not_a_sample(position)
  im = (second else "").to_int() else fail Problem.not_a_sample(position)
  Sample {
    re: i32.of(re) else fail Problem.out_of_range(position),
    im: i32.of(im) else fail Problem.out_of_range(position),
  }
}

// The plain version, which first cuts the whole text into blocks of numbered lines.
fn plain_parse(text: Str) -> List<Frame> {
  lines = text.lines()
  numbers =
    List.filled_by(lines.size, at => at + 1).filter(n => not lines[n - 1].trim().starts_with("#"))
  blocks = numbers.split_where(n => lines[n - 1].is_blank()).filter(block => block.size > 0)
  if blocks.is_empty() { fail Mistake { line: lines.size, problem: :no_frames } }

  (columns, rows) = (lines[blocks[0][0] - 1].words().count(), blocks[0].size)
  blocks.map(block => {
    var samples = List<Sample>()
    for line in block {
      words = lines[line - 1].words().list()
      for at, word in words {
        samples.push(plain_sample(word, at + 1) catch problem { fail Mistake { line, problem } })
      }

      if words.size != columns {
        fail Mistake { line, problem: :wrong_columns(words.size, columns) }
      }
    }

    if block.size != rows {
      fail Mistake { line: block[0], problem: :wrong_rows(block.size, rows) }
    }

    Frame { columns, rows, samples }
  })
}

const asides = ["# 1,2", " \t#", "", " \t", "7,7", "1,2 3", "0,0 0,2147483648", "1,2\t3,4 5,6"]

test "a whole input gives the plain version's frames, or its first mistake" {
  var rng = random.new(1), accepted = 0
  for _ in 0..2000 {
    (columns, rows) = (1 + rng.below(3), 1 + rng.below(3))
    var lines = List<Text>()
    for _ in 0..rng.below(4) {
      for _ in 0..rows {
        lines.push(List.filled_by(columns, _ => "{rng.below(99) - 50},{rng.below(99)}").join(" "))
      }

      lines.push("")
    }

    for _ in 0..rng.below(3) {
      lines.insert(rng.below(lines.size + 1), asides[rng.below(asides.size)])
    }

    text = lines.join("\n")
    frames = plain_parse(text) catch mistake {
      expect complaint(text) == mistake.message()
      continue
    }

    expect parse(text) == frames
    accepted += 1
  }

  expect 500 < accepted < 1500
}
