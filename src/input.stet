// Reads frames from text. Each line is a row of samples such as `12,-7`, with spaces or tabs
// between them. A blank line ends a frame, and a line that starts with # is a comment.
must only panic explicitly

part input_format

import ./wave { Frame, Sample }

pub type Problem =
  | not_a_sample(position: Int)
  | out_of_range(position: Int)
  | wrong_columns(found: Int, expected: Int)
  | wrong_rows(found: Int, expected: Int)
  | no_frames

// Lines, and the positions of samples in a line, are counted from 1.
pub data Mistake { line: Int, problem: Problem }

pub fn Mistake.message(self) -> Text {
  match @problem {
    :not_a_sample(position) => "line {@line}: sample {position} isn't two integers, as in 12,-7"
    :out_of_range(position) =>
      "line {@line}: sample {position} has a part that won't fit in 32 bits"
    :wrong_columns(found, expected) => "line {@line}: this row has {found.with_noun("sample", "samples")}, but the first has {expected}"
    :wrong_rows(found, expected) =>
      "line {@line}: this frame has {found.with_noun("row", "rows")}, but the first has {expected}"
    :no_frames => "the input has no samples"
  }
}

// Takes the input a line at a time, so that only its samples are held in memory.
pub type Parser {
  frames: List<Frame> = [],
  line: Size = 0,
  columns: Size? = none,
  // The line of the first comment that stands between two rows of one frame.
  pub readonly inner_comment: Int? = none,
  // These describe the frame that's being read.
  first_line: Int = 0,
  last_line: Size = 0,
  rows: Size = 0,
  samples: List<Sample> = [],
}
  claim every frame in @frames { @columns == frame.columns and frame.rows == @frames[0].rows }

pub fn Parser.new() -> Parser { Parser {} }

pub fn Parser.add_line(edit self, line: [u8]) {
  claim @line == old @line + 1

  // A comment changes nothing else.
  spec content = line.trim()
  claim if content.starts_with("#") {
    succeeds and identical(self, Parser { ..old self, line: @line })
  }

  // A blank line ends the frame. If that has the wrong height, its first line is blamed.
  claim if content.size == 0 {
    fails == (old self).has_wrong_rows()
      and (if succeeds { @has_ended_frame(old self) })
      and (if fails mistake { mistake.line == old @first_line })
  }

  // Any other line is accepted just if it's a row of the right width, and then it's added in full.
  claim if content.size > 0 and not content.starts_with("#") {
    row = samples_from(content, 0)
    succeeds == (row is some(found) and (old @columns is none or old @columns == found.size))
      and (if succeeds { @has_added(old self, row else []) })
      and (if fails mistake { mistake.line == @line })
  }

  @line += 1
  text = line.trim()
  if text.is_empty() { @end_frame() } else if text[0] != '#' { @add_row(text) }
}

pub fn Parser.finish(take self) -> List<Frame> {
  claim if succeeds { result.size > 0 and wave.have_one_size(result) }
  claim if succeeds { (old self).ends_with(result) }
  claim fails == ((old self).has_wrong_rows() or (old @rows == 0 and old @frames.size == 0))
  claim if fails mistake {
    mistake.problem is :no_frames or mistake.line == old @first_line
  }

  @end_frame()
  if @frames.is_empty() { fail Mistake { line: @line, problem: :no_frames } }
  take @frames
}

fn Parser.add_row(edit self, text: [u8]) {
  proved require text.size > 0, not is_blank(text[0])

  found = read_row(text, edit @samples) catch problem { fail Mistake { line: @line, problem } }
  expected = @columns else found
  if found != expected {
    fail Mistake { line: @line, problem: :wrong_columns(found, expected) }
  }

  // Only comments can stand between a frame's rows.
  if @rows > 0 and @last_line + 1 < @line and @inner_comment is none {
    @inner_comment = @last_line + 1
  }

  if @rows == 0 { @first_line = @line }
  @last_line = @line
  @columns = found
  @rows += 1
}

fn Parser.end_frame(edit self) {
  if @rows == 0 { return }
  if @frames.first() is some(first) and first.rows != @rows {
    fail Mistake { line: @first_line, problem: :wrong_rows(@rows, first.rows) }
  }

  columns = @columns else panic("the first row sets the number of columns")
  if columns == 0 or columns.checked_mul(@rows) != @samples.size {
    panic("a parser was used after a mistake")
  }

  @frames.push(Frame { columns, rows: @rows, samples: copy @samples })
  @samples.clear()
  @rows = 0
}

// Adds a line's samples to `samples`, and returns how many it had.
fn read_row(text: [u8], edit samples: List<Sample>) -> Size {
  proved require text.size > 0, not is_blank(text[0])
  claim succeeds == (samples_from(text, 0) is not none)
  claim if succeeds and samples_from(text, 0) is some(row) {
    samples == old samples + row and result == row.size
  }

  var at: Size = 0, position: Size = 0
  spec var done: [Sample] = []
  while at < text.size {
    invariant at <= text.size, at == text.size or not is_blank(text[at])
    invariant samples == old samples + done, position == done.size
    invariant (samples_from(text, 0) is none) == (samples_from(text, at) is none)
    invariant if samples_from(text, at) is some(rest) { samples_from(text, 0) == done + rest }

    position += 1
    re = read_part(text, edit at, position)
    if text.get(at) != ',' { fail Problem.not_a_sample(position) }
    at += 1
    im = read_part(text, edit at, position)
    if at < text.size and not is_gap(text[at]) { fail Problem.not_a_sample(position) }

    spec end = at
    while at < text.size and is_gap(text[at]) {
      invariant at <= text.size, samples_from(text, at) == samples_from(text, end)

      at += 1
    }

    samples.push(Sample { re, im })
    spec done += [Sample { re, im }]
  }

  position
}

fn is_gap(byte: u8) -> Bool { byte is ' ' | '\t' }

// Reads the integer that starts at `at`, and moves past it.
inline fn read_part(text: [u8], edit at: Size, position: Int) -> i32 {
  proved require at <= text.size
  claim if succeeds {
    old at < at <= text.size and part_in(text[old at..at]) == result and ends_digits(text, at)
  }

  claim if succeeds {
    every index in old at..at { text[index] != ',' and not is_blank(text[index]) }
  }

  claim every end in old at..=text.size {
    if ends_digits(text, end) and part_in(text[old at..end]) is not none { succeeds and at == end }
  }

  sign = text.get(at) else fail Problem.not_a_sample(position)
  at += Int(sign is '-' | '+')

  start = at
  var magnitude = 0
  while at < text.size and text[at].is_digit() {
    invariant start <= at <= text.size, magnitude == value_of_digits(text[start..at], 10)

    proof more_digits_are_no_less(text, start, at + 1, text.size)
    magnitude = magnitude * 10 + (text[at] - '0')
    if magnitude > 1 << 31 { fail Problem.out_of_range(position) }
    at += 1
  }

  if at == start { fail Problem.not_a_sample(position) }
  i32.of(if sign == '-' { -magnitude } else { magnitude }) else fail Problem.out_of_range(position)
}
