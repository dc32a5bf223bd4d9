// Defines the input for the claims. A row is cut into words, and each of those at its comma.
part of input

spec fn Parser.has_added(self, before: Parser, row: [Sample]) -> Bool {
  @samples == before.samples + row
    and @rows == before.rows + 1
    and @columns == row.size
    and @frames == before.frames
    and @first_line == if before.rows == 0 { @line } else { before.first_line }
}

spec fn Parser.has_ended_frame(self, before: Parser) -> Bool {
  before.ends_with(@frames)
    and @rows == 0
    and @columns == before.columns
    and @samples == if before.rows == 0 { before.samples } else { [] }
}

spec fn Parser.has_wrong_rows(self) -> Bool {
  @rows > 0 and @frames.size > 0 and @frames[0].rows != @rows
}

// Whether `frames` has the finished frames, and then the one that's being read, if it has any rows.
spec fn Parser.ends_with(self, frames: [Frame]) -> Bool {
  if @rows == 0 { return frames == @frames }

  frames.size == @frames.size + 1
    and frames[..@frames.size] == @frames
    and frames[@frames.size].samples == @samples
    and frames[@frames.size].rows == @rows
}

// The samples from `at` on, or none if any word there isn't one.
spec fn samples_from(text: [u8], at: Int) -> [Sample]? {
  require 0 <= at <= text.size
  decreases text.size - at

  if at == text.size { return [] }
  if is_blank(text[at]) { return samples_from(text, at + 1) }

  end = word_end(text, at)
  [try sample_in(text[at..end])] + try samples_from(text, end)
}

spec fn is_blank(byte: u8) -> Bool { byte == ' ' or byte == '\t' }

spec fn word_end(text: [u8], at: Int) -> Int {
  require 0 <= at <= text.size
  decreases text.size - at
  claim at <= result <= text.size, result == text.size or is_blank(text[result])
  claim every index in at..result { not is_blank(text[index]) }

  if at == text.size or is_blank(text[at]) { at } else { word_end(text, at + 1) }
}

spec fn sample_in(word: [u8]) -> Sample? {
  comma = try word.find_where(byte => byte == ',')
  Sample { re: try part_in(word[..comma]), im: try part_in(word[comma + 1..]) }
}

spec fn part_in(digits: [u8]) -> i32? {
  number = try parsed_int(digits)
  if -(1 << 31) <= number < 1 << 31 { i32(number) } else { none }
}

spec fn ends_digits(text: [u8], at: Int) -> Bool {
  not (0 <= at < text.size and text[at].is_digit())
}

// So a number can be refused as soon as its first digits are too large.
proof fn more_digits_are_no_less(text: [u8], start: Int, at: Int, limit: Int) {
  require 0 <= start <= at <= limit <= text.size
  decreases limit
  claim every end in at..=limit {
    value_of_digits(text[start..at], 10) <= value_of_digits(text[start..end], 10)
  }

  if at < limit { more_digits_are_no_less(text, start, at, limit - 1) }
}
