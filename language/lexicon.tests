import unicode
import ../dates/samples { show_span, third, winter }
import ./statements { Mistake }

fn lexicon_of(text: Str) -> Lexicon {
  Lexicon(statements.read("years 1850 to 1999\nignore the\n{text}"))
}

test "a season has each of its names, and may be a single day" {
  lexicon = lexicon_of("season winter, the Winters = Dec 1 to Feb 29\nseason May Day = 1 May")
  expect lexicon.seasons.named([each("winter", "winters")]).map(term => term.value) == [winter]
  expect show_span(lexicon.seasons.named(["may", "day"])[0].value.in_year(1923).span())
    == "1923-05-01..1923-05-01"
  expect lexicon.seasons.named(["may"]).is_empty()
}

test "a name that's defined twice keeps both meanings" {
  lexicon = lexicon_of("period the nineties = 1890s\nperiod the nineties = 1990 to 1999")
  expect lexicon.starts.named(["nineties"]).map(term => (term.statement.line, term.value))
    == [(3, :fixed(Period.of_years(1890, 1899))), (4, :fixed(Period.of_years(1990, 1999)))]
}

test "a period whose date has two meanings keeps both" {
  expect lexicon_of("period the drought = '76").starts.named(["drought"]).map(term => term.value)
    == [:fixed(Period.of_years(1876, 1876)), :fixed(Period.of_years(1976, 1976))]
}

test "every word on every ignore line is ignored" {
  expect lexicon_of("ignore our, old").words("the fire at our old mill") == ["fire", "at", "mill"]
}

test "numbers and parts" {
  lexicon = lexicon_of("number a few = 3 to 5\npart mid = 1/3 to 2/3")
  expect lexicon.numbers.named(["a", "few"])[0].value == Count { least: 3, most: 5 }
  expect lexicon.parts.named(["mid"])[0].value == third(1)
}

test "a definition that makes no sense is reported with its line" {
  text = each(
    "years 1900 to 1950",
    "ignore of = from",
    "number few = 2 = 3",
    "season winter",
    "season winter = December to February",
    "season odd = April 31 to May 3",
    "season leap = February 29",
    "season the = May 1",
    "season spring, = May 1",
    "number none = 0",
    "part odd = 2/3 to 1/3",
    "part odd = 0 to 4/3",
    "part odd = 0/0 to 1",
    "period war = 1918 to 1914",
  )

  expect lexicon_of(text) fails Mistake { statement: Statement { line: 3, .. }, .. }
}

test "the years have to be given" {
  expect Lexicon(statements.read("ignore the")) fails NoYears {}
  expect Lexicon(statements.read(each("years 1999 to 1850", "years 50 to 99"))) fails Mistake { .. }
}

test "a vocabulary may cover a single year" {
  expect Lexicon(statements.read("years 1923 to 1923")).years.value
    == Years { first: 1923, last: 1923 }
}

type Name = fire | flood | fair | sale | feast

data Naming { first: Name, others: List<Name>, is_dated: Bool } where others.size <= 2

type Namings = List<Naming> where it.size <= 5

test "landmarks are accepted just if each first name means one of them" (namings: Namings) {
  lines = namings.map(naming => {
    others = naming.others.map(other => ", The {other.name.upper_ascii()}!").join("")
    "landmark {naming.first.name}{others}{if naming.is_dated { " = 1923" } else { "" }}"
  })

  // A period isn't a landmark, so it may have any name.
  lexicon = lexicon_of("{lines.join("\n")}\nperiod fire, flood = 1923") catch Mistake(mistake) {
    name = namings[mistake.statement.line - 3].first
    expect namings.any(
      owner => owner.first != name
        and owner.others.has(name)
        and mistake.reason.contains("\"{owner.first.name}\"")
    )
    return
  }

  for naming in namings {
    meanings = Set.of(lexicon.starts.named([naming.first.name]).map(term => term.value))
    expect meanings.count(start => start is :landmark(_)) == 1
  }
}

fn expect_refused(line: Str) {
  expect lexicon_of(line) fails Mistake { statement: Statement { line: 3, .. }, .. }
}

test "a landmark with a covered date is refused, whatever takes the place of its =" {
  date = each(
    "1850",
    "１９９９",
    "’23",
    "the '20s",
    "mid-1920s",
    "1800s",
    "Oct. 1923?",
    "July 4th, 1923",
    "1923-07-04",
    "1849/50",
    "1925–1923",
    "1800 to 2100",
    "between 4th of July 1800 and 4th of July 2100",
    "the winter after 1923 or so",
  )

  expect_refused("landmark fair{each(" ", ", ", ": ", " - ", " (", "\tin ", ", fête ")}{date}")
  expect lexicon_of("landmark fair {date.replace(",", "")} = 1923") succeeds
}

test "a colon is refused anywhere on a landmark's line with no =, except in its comment" {
  (subject, colon) = ("the fair, our fête", each(":", "："))
  for (at, _) in unicode.char_indices(subject + " ") {
    name = "{subject[..at]}{colon}{subject[at..]}"
    expect_refused("landmark {name}")
    expect lexicon_of("landmark {name} = 1923\nlandmark sale # {name} 1923") succeeds
  }
}

test "an undated landmark's name may have numbers that aren't covered dates" {
  name = each("1849", "2000", "1840s", "1700 to 1849", "4 July", "23", "e1923", "19230", "1923-10")
  expect lexicon_of("landmark fair {name}").landmarks.size == 1
}

test "no name after a comma is just a year, however it's written" {
  year = each("1923", "'23", " the ’05", "(1923).", "１９２３", "1066")
  names = each("fair,{year}", "fair, {year}, fête", "fair, fête on July 4, {year}")
  expect_refused("{each("landmark", "period")} {names} = 1923")
}

test "any other name may be a date, or have a year in it" {
  names = each("1923, fair", "fair, 1920s", "fair, '20s", "fair, 1923-24", "fair, fair of 1923")
  expect lexicon_of("{each("landmark", "period")} {names} = 1923") succeeds
}
