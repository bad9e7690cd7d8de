fn digits_in(text: Str) -> Int {
  split(text).sum(word => word.bytes.count(byte => byte.is_digit()))
}

test "only a digit puts a digit in a word" {
  // These have all of the raised, circled and squared numerals, and the fractions.
  (first, last) = each((0, 0x33ff), (0x1f100, 0x1f1ff))
  for code in first..=last {
    c = Char.of(u32(code)) else panic("these are all characters")
    if not unicode.is_digit(c) { expect digits_in("4{c}") == 1 }
  }
}
