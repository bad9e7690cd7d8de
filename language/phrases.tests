import ../dates/days { Days }
import ../dates/samples { between, show }

const vocabulary = `
  years 1850 to 1999
  ignore the
  season summer, summers = June 1 to August 31
  season haying = June 20 to July 10
  season haying = August 20 to August 31
  number a few = 2 to 3
  part early = 0 to 1/3
  period the war = 1914 to 1918
  period the war = 1939 to 1945
  phrase {part} [in] {when} = {when}, {part}
  phrase {season} [of] {when} = {when}, same {season}
  phrase {number} {season} before {when} = {when}, previous {number} {season}
  phrase last {season} = issue, previous 1 {season}
  phrase (in|during) {when} = {when}
  phrase {when} or so = {when}, within 1 year
  `

fn parse(phrase: Str) -> List<Parse> { Grammar(statements.read(vocabulary)).parse(phrase) }

fn dates(phrase: Str) -> List<Text> {
  parse(phrase).map(each => {
    start = match each.last.route.start {
      :fixed(period) => Days.of([period.span()])
      else => between("1964-03-01", "1964-03-01")
    }

    show(each.last.route.destinations(start))
  })
}

test "rules nest" {
  expect dates("Early in the summer of 1923") == ["1923-06-01..1923-06-30"]
  expect dates("twenty-one summers before last summer") == ["1942-06-01..1942-08-31"]
  expect dates("a few summers before 1923") == ["1920-06-01..1920-08-31 1921-06-01..1921-08-31"]
}

test "each meaning of a name gives a reading" {
  expect dates("during the war") == ["1914-01-01..1918-12-31", "1939-01-01..1945-12-31"]
  expect dates("haying 1923") == ["1923-06-20..1923-07-10", "1923-08-20..1923-08-31"]
  expect dates("one haying before the war").size == 4
}

test "each way to group the words gives a reading" {
  expect dates("summer of 1923 or so") == [
    "1922-06-01..1922-08-31 1923-06-01..1923-08-31 1924-06-01..1924-08-31",
    "1922-06-01..1924-08-31",
  ]
}

test "groupings that mean the same are one reading" {
  expect dates("in 1923 or so") == ["1922-01-01..1924-12-31"]
}

test "a parse has a stage for each rule, with the lines that it used" {
  [found] = parse("early a few summers before 1923") else panic("one reading")
  stages = found.earlier + [found.last]
  expect stages.map(stage => (stage.words, stage.source, stage.statements.map(each => each.line)))
    == [
      ("1923", :written_date, []),
      ("a few summers before 1923", :rule, [12, 6, 3]),
      ("early a few summers before 1923", :rule, [10, 7]),
    ]
}

test "every word has to be understood" {
  expect parse(each("", "the", "summer", "not in 1923", "1923 perhaps", "1923?", "early in"))
    .is_empty()
}

test "a long phrase that fails at its heart is refused quickly" {
  expect parse("in ".repeat(40) + "doubt" + " or so".repeat(40)).is_empty()
}
