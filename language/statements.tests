const samples = [
  "years 1850 to 1999",
  "ignore our, the",
  "season fête = May 1",
  "number a few = 2 to 5",
  "part early = 0 to 2/5",
  "period the war = 1914-18",
  `phrase (in|at) [about] {when} = {when}`,
  "landmark the bell rang = 1923",
  "Landmark the bell cracked",
  "order fire < flood",
]

pub const spaces = [" ", "\t", "\u{a0}", "  "]

test "a comment changes no statement, whatever its spacing and whatever is in it" {
  line = each(samples) + each("", " #2", "#２")
  note = each("", "{each(spaces)}{each("", "not C# or #these = 1923", "#2", "# 2")}")
  expect read("{line}{each(spaces)}#{note}") == read(line)
  expect read(line)[0].statement.text == line
}

test "a line that begins with # is a comment, whatever follows" {
  expect read("{each("", each(spaces))}#{each("", "#", "2", " 2", "landmark C# = 1923")}") == []
}

test "a # that touches anything but a following digit is a mistake, wherever it is" {
  line = each(samples)
  (mark, comment) = (each("#", " #", "# ", "##"), each("", " # note"))
  for (at, _) in unicode.char_indices(line + " ") {
    spoiled = "{line[..at]}{mark}{line[at..]}"
    is_stray = spoiled.words().any(
      word => word != "#"
        and word.cut('#').1 is some(rest)
        and not (rest.get(0) else ' ').is_digit()
    )
    if at > 0 and is_stray {
      expect read("\n{spoiled}{comment}") fails Mistake { statement: Statement { line: 2, .. }, .. }
    }
  }
}

test "any other statement's comment may begin with a digit" {
  for line in samples {
    if line != "Landmark the bell cracked" { expect read("{line} # 2 agree = 1") == read(line) }
  }
}
