fn spelled(code: Code) -> Text {
  List.filled_by(code.length, bit => "{(code.bits >> bit) & 1}").join("")
}

// Decoders refuse a set of codes unless every string of bits starts with exactly one of them.
fn expect_complete(counts: [Int]) {
  codes = codes_for(counts)
  expect codes.map(code => code.length > 0) == counts.map(count => count > 0)

  words = codes.filter(code => code.length > 0).map(spelled).sorted()
  for at in 1..words.size { expect not words[at].starts_with(words[at - 1]) }
  expect words.sum(word => 1 << (15 - word.size)) == 1 << 15
}

test "the example in RFC 1951 gets its codes" {
  expect canonical_codes([3, 3, 3, 3, 3, 2, 4, 4]).map(spelled).join(" ")
    == "010 011 100 101 110 00 1110 1111"
}

expect codes_for([1, 0, 9, 1, 3]).map(spelled).join(",") == "110,,0,111,10"

test "any counts get a complete set of codes" (counts: List<u16>) {
  expect_complete(counts.map(count => Int(count)) + [1, 1])
}

test "counts that would need 40 bits get codes of at most 15" {
  expect_complete(List.filled_by(41, at => 1 << at))
}
