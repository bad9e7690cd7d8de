import ./lexicon { lexicon_of }
import ./statements { spaces }

test "a landmark with a numbered name keeps its date or is refused, however it's spaced" {
  after = each("", each(spaces))
  name = "School{each("", each(spaces))}#{after}{each("2", "10th", "２")}"
  line = "{each("landmark", " LANDMARK\tfire,")} {name} closed = 1923"
  if after.is_empty() {
    expect statements.read(line)[0].value == "1923"
  } else {
    expect statements.read(line) fails Mistake(mistake) and mistake.statement.text == line.trim()
  }
}

fn expect_refused(line: Str) {
  expect lexicon_of(line) fails Mistake { statement: Statement { line: 3, .. }, .. }
}

test "a landmark with a covered date is refused, whatever takes the place of its =" {
  date = each(
    "1850",
    "１９９９",
    "’23",
    "the '20s",
    "mid-1920s",
    "1800s",
    "Oct. 1923?",
    "July 4th, 1923",
    "1923-07-04",
    "1849/50",
    "1925–1923",
    "1800 to 2100",
    "between 4th of July 1800 and 4th of July 2100",
    "the winter after 1923 or so",
  )

  expect_refused("landmark fair{each(" ", ", ", ": ", " - ", " (", "\tin ", ", fête ")}{date}")
  expect lexicon_of("landmark fair {date.replace(",", "")} = 1923") succeeds
}

test "a colon is refused anywhere on a landmark's line with no =, except in its comment" {
  (subject, colon) = ("the fair, our fête", each(":", "："))
  for (at, _) in unicode.char_indices(subject + " ") {
    name = "{subject[..at]}{colon}{subject[at..]}"
    expect_refused("landmark {name}")
    expect lexicon_of("landmark {name} = 1923\nlandmark sale # {name} 1923") succeeds
  }
}

test "an undated landmark's name may have numbers that aren't covered dates" {
  name = each("1849", "2000", "1840s", "1700 to 1849", "4 July", "23", "e1923", "19230", "1923-10")
  expect lexicon_of("landmark fair {name}").landmarks.size == 1
}

test "no name after a comma is just a year, however it's written" {
  year = each("1923", "'23", " the ’05", "(1923).", "１９２３", "1066")
  names = each("fair,{year}", "fair, {year}, fête", "fair, fête on July 4, {year}")
  expect_refused("{each("landmark", "period")} {names} = 1923")
}

test "any other name may be a date, or have a year in it" {
  names = each("1923, fair", "fair, 1920s", "fair, '20s", "fair, 1923-24", "fair, fair of 1923")
  expect lexicon_of("{each("landmark", "period")} {names} = 1923") succeeds
}

type Name = fire | flood | fair | sale | feast

data Naming { first: Name, others: List<Name>, is_dated: Bool } where others.size <= 2

type Namings = List<Naming> where it.size <= 5

test "landmarks are accepted just if each first name means one of them" (namings: Namings) {
  lines = namings.map(naming => {
    others = naming.others.map(other => ", The {other.name.upper_ascii()}!").join("")
    "landmark {naming.first.name}{others}{if naming.is_dated { " = 1923" } else { "" }}"
  })

  // A period isn't a landmark, so it may have any name.
  lexicon = lexicon_of("{lines.join("\n")}\nperiod fire, flood = 1923") catch Mistake(mistake) {
    name = namings[mistake.statement.line - 3].first
    expect namings.any(
      owner => owner.first != name
        and owner.others.has(name)
        and mistake.reason.contains("\"{owner.first.name}\"")
    )
    return
  }

  for naming in namings {
    meanings = Set.of(lexicon.starts.named([naming.first.name]).map(term => term.value))
    expect meanings.count(start => start is :landmark(_)) == 1
  }
}
