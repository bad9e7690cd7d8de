import ../dates/samples { show_span, third, winter }
import ./statements { Mistake }

pub fn lexicon_of(text: Str) -> Lexicon {
  Lexicon(statements.read("years 1850 to 1999\nignore the\n{text}"))
}

test "a season has each of its names, and may be a single day" {
  lexicon = lexicon_of("season winter, the Winters = Dec 1 to Feb 29\nseason May Day = 1 May")
  expect lexicon.seasons.named([each("winter", "winters")]).map(term => term.value) == [winter]
  expect show_span(lexicon.seasons.named(["may", "day"])[0].value.in_year(1923).span())
    == "1923-05-01..1923-05-01"
  expect lexicon.seasons.named(["may"]).is_empty()
}

test "a name that's defined twice keeps both meanings" {
  lexicon = lexicon_of("period the nineties = 1890s\nperiod the nineties = 1990 to 1999")
  expect lexicon.starts.named(["nineties"]).map(term => (term.statement.line, term.value))
    == [(3, :fixed(Period.of_years(1890, 1899))), (4, :fixed(Period.of_years(1990, 1999)))]
}

test "a period whose date has two meanings keeps both" {
  expect lexicon_of("period the drought = '76").starts.named(["drought"]).map(term => term.value)
    == [:fixed(Period.of_years(1876, 1876)), :fixed(Period.of_years(1976, 1976))]
}

test "every word on every ignore line is ignored" {
  expect lexicon_of("ignore our, old").words("the fire at our old mill") == ["fire", "at", "mill"]
}

test "numbers and parts" {
  lexicon = lexicon_of("number a few = 3 to 5\npart mid = 1/3 to 2/3")
  expect lexicon.numbers.named(["a", "few"])[0].value == Count { least: 3, most: 5 }
  expect lexicon.parts.named(["mid"])[0].value == third(1)
}

test "a definition that makes no sense is reported with its line" {
  text = each(
    "years 1900 to 1950",
    "ignore of = from",
    "number few = 2 = 3",
    "season winter",
    "season winter = December to February",
    "season odd = April 31 to May 3",
    "season leap = February 29",
    "season the = May 1",
    "season spring, = May 1",
    "number none = 0",
    "part odd = 2/3 to 1/3",
    "part odd = 0 to 4/3",
    "part odd = 0/0 to 1",
    "period war = 1918 to 1914",
  )

  expect lexicon_of(text) fails Mistake { statement: Statement { line: 3, .. }, .. }
}

test "the years have to be given" {
  expect Lexicon(statements.read("ignore the")) fails NoYears {}
  expect Lexicon(statements.read(each("years 1999 to 1850", "years 50 to 99"))) fails Mistake { .. }
}

test "a vocabulary may cover a single year" {
  expect Lexicon(statements.read("years 1923 to 1923")).years.value
    == Years { first: 1923, last: 1923 }
}
