import time
import ../dates/calendar { Fraction, Part, Period }
import ../dates/routes { Operation, Route }
import ../dates/samples { between, one, show, summer }
import ./words { split }

const vocabulary = `
  years 1850 to 1999
  ignore the
  season summer, summers = June 1 to August 31
  season haying = June 20 to July 10
  season haying = August 20 to August 31
  number a few = 2 to 3
  part early = 0 to 1/3
  period the war = 1914 to 1918
  period the war = 1939 to 1945
  phrase {part} [in] {when} = {when}, {part}
  phrase {season} [of] {when} = {when}, same {season}
  phrase {number} {season} before {when} = {when}, previous {number} {season}
  phrase last {season} = issue, previous 1 {season}
  phrase (in|during) {when} = {when}
  phrase {when} or so = {when}, within 1 year
  `

fn parse(phrase: Str) -> List<Parse> { Grammar(statements.read(vocabulary)).parse(phrase) }

fn Parse.route(self) -> Route {
  [route] = @last.routes else panic("these rules have one date")
  route
}

fn dates(phrase: Str) -> List<Text> {
  parse(phrase).map(each => {
    start = match each.route().start {
      :fixed(period) => period.days()
      else => between("1964-03-01", "1964-03-01")
    }

    show(each.route().destinations(start))
  })
}

test "rules nest" {
  expect dates("Early in the summer of 1923") == ["1923-06-01..1923-06-30"]
  expect dates("twenty-one summers before last summer") == ["1942-06-01..1942-08-31"]
  expect dates("a few summers before 1923") == ["1920-06-01..1920-08-31 1921-06-01..1921-08-31"]
}

test "each meaning of a name gives a reading" {
  expect dates("during the war") == ["1914-01-01..1918-12-31", "1939-01-01..1945-12-31"]
  expect dates("haying 1923") == ["1923-06-20..1923-07-10", "1923-08-20..1923-08-31"]
  expect dates("one haying before the war").size == 4
}

test "each way to group the words gives a reading" {
  expect dates("summer of 1923 or so") == [
    "1922-06-01..1922-08-31 1923-06-01..1923-08-31 1924-06-01..1924-08-31",
    "1922-06-01..1924-08-31",
  ]
}

test "groupings that mean the same are one reading" {
  expect dates("in 1923 or so") == ["1922-01-01..1924-12-31"]
}

test "a parse has a stage for each rule, with the lines that it used" {
  [found] = parse("early a few summers before 1923") else panic("one reading")
  stages = found.earlier + [found.last]
  expect stages.map(stage => (stage.words, stage.source, stage.statements.map(each => each.line)))
    == [
      ("1923", :written_date, []),
      ("a few summers before 1923", :rule, [12, 6, 3]),
      ("early a few summers before 1923", :rule, [10, 7]),
    ]
}

test "hyphens between a pattern's pieces do as well as spaces, and so do a phrase's" {
  (pieces, words) = each(
    ([`{part}`, "of", `{when}`, "ish"], "early of 1923 ish"),
    (["(quite|very)", `{part}`, `{when}`, "(ish|like)"], "very early war like"),
    (["so", "[quite-|very-]", `{part} {when}`, "(-ish|-like)"], "so very early 1923 ish"),
  )

  var pattern = Text(pieces[0])
  for piece in pieces[1..] {
    has_hyphen = pattern.ends_with("-]") or piece.starts_with("(-")
    pattern += "{if has_hyphen { "" } else { each(" ", "-") }}{piece}"
  }

  grammar = Grammar(statements.read("{vocabulary}\nphrase {pattern} = \{when}, \{part}"))
  found = grammar.parse(words.replace(" ", each(" ", "-")))
  expected = parse(if words.contains("war") { "early war" } else { "early 1923" })
  expect found.map(each => each.route()) == expected.map(each => each.route())
}

test "every word has to be understood" {
  expect parse(each("", "the", "summer", "not in 1923", "1923 perhaps", "1923?", "early in"))
    .is_empty()
}

test "a long phrase that fails at its heart is refused quickly" {
  expect parse("in ".repeat(40) + "doubt" + " or so".repeat(40)).is_empty()
}

// Every meaning of some words under a few of the rules above, found by plain recursion.
fn plain_routes(words: [Text]) -> List<Route> {
  early = Part {
    from: Fraction { numerator: 0, denominator: 1 },
    to: Fraction { numerator: 1, denominator: 3 },
  }

  var found = List<Route>()
  if words is ["war"] {
    found.push(Route { start: :fixed(Period.of_years(1914, 1918)) })
    found.push(Route { start: :fixed(Period.of_years(1939, 1945)) })
  }

  if words is ["last", "summer"] {
    found.push(Route { start: :issue }.then(:previous(one, summer)))
  }

  if words is ["in", ..] { found.append(plain_routes(words[1..])) }
  if words is ["early", ..] { found.append(then(words[1..], :part(early))) }
  if words is ["summer", ..] { found.append(then(words[1..], :same(summer))) }
  if words is ["summer", "of", ..] { found.append(then(words[2..], :same(summer))) }
  if words.last_items(2) is ["or", "so"] {
    found.append(then(words[..words.size - 2], :within(one, :year)))
  }

  found
}

fn then(words: [Text], operation: Operation) -> List<Route> {
  plain_routes(words).map(route => route.then(operation))
}

test "every reading is found, once" (before: [u8; 4], size: u8, heart: u8, after: u8) {
  prefixes = ["", "in ", "early ", "summer ", "summer of "]
  phrase = before[..size % 5].map(index => prefixes[index % 5]).join("")
    + ["war", "last summer", "of war"][heart % 3]
    + " or so".repeat(after % 3)

  found = parse(phrase).map(each => each.route())
  expected = Set.of(plain_routes(split(phrase)))
  expect Set.of(found) == expected and found.size == expected.size
}

test "a number before a month's name is a count just if it doesn't end in digits" {
  set_time_limit(120s)
  name = each(time.month_names)

  // The month fills a slot, is the pattern's own word, or lies outside the rule that counts.
  (rule, phrase) = each(
    (`phrase {number} {season} on = issue, next {number} {season}`, "NUMBER MONTH on"),
    (`phrase {number} MONTH on = issue, forward {number} days`, "NUMBER the MONTH on"),
    (`phrase plus {number} {date} = {date}, forward {number} days`, "plus NUMBER-MONTH 1923"),
    (
      "phrase plus \{number} = issue, forward \{number} days\nphrase \{when} MONTH = \{when}",
      "plus NUMBER, MONTH",
    ),
  )

  for size in 3..=name.size {
    month = name[..size]
    more = "number nearly 12 = 11\nseason {month} = May 1\n{rule.replace("MONTH", month)}"
    grammar = Grammar(statements.read("{vocabulary}\n{more}"))
    words = phrase.replace("MONTH", month)
    for number in ["1", "31", "40", "４", "4-5", "4 or 5", "four to 5", "1000-2000", "nearly 12"] {
      expect (number, grammar.parse(words.replace("NUMBER", number)).size) == (number, 0)
    }

    for number in ["eleven", "a few", "4 or five"] {
      expect (number, grammar.parse(words.replace("NUMBER", number)).size) == (number, 1)
    }
  }
}

test "digits are a count before a word that only begins like a month's name" {
  word = each("Novembers", "ma", "market", "fair")
  grammar = Grammar(statements.read("{vocabulary}\nseason {word} = May 1"))
  expect grammar.parse("11 {word} before the war").size == 2
}
