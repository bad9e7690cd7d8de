// How words, numbers and punctuation are read.

import ../vague { Almanac, Problem }
import ./village { ask, expect_mistake, march_1964, readings, show, village, with_village }

// Returns the text with an unknown word put in at each place, and in place of each word.
fn with_stray_word(text: Str) -> List<Text> {
  words = text.words().map(word => Text(word))
  var found = List<Text>()
  for at in 0..=words.size {
    for end in at..=min(at + 1, words.size) {
      found.push("{words[..at].join(" ")} hardly {words[end..].join(" ")}".trim())
    }
  }

  found
}

test "no word of a phrase is passed over" {
  phrase = each(
    "between 4th of July 1921 and October 1923",
    "July 4 1921 to 1923-24",
    "twenty one or twenty two winters before mill fire",
    "a couple of weeks after early in last summer",
    "autumn that school closed",
  )

  almanac = Almanac.compile(village)
  expect almanac.date(phrase, march_1964) succeeds
  for spoiled in with_stray_word(phrase) {
    expect almanac.date(spoiled, march_1964) fails Problem.not_understood
  }
}

test "no word of a definition is passed over" {
  (head, value) = each(
    ("season thaw =", "1st of March to April 4"),
    ("number some =", "two to twenty one"),
    ("part most =", "0 to 3/4"),
    ("period boom =", "between 1921 and May 1923"),
    ("landmark fair =", "two summers after mill fire"),
    ("order", "old flood < mill fire < school closed < great flood"),
    ("phrase once =", "issue , after , before , part late , same summer , next 1 to 2 winters"),
    ("phrase once =", "issue , previous 1 winter , forward 1 day , back 1 week , within 1 year"),
    (`phrase {part} {number} {season} {when} =`, `{when} , next {number} {season} , {part}`),
  )

  expect Almanac.compile(with_village("{head} {value}")) succeeds
  for spoiled in with_stray_word(value) { expect_mistake("{head} {spoiled}") }
}

test "a fraction isn't taken for a range" {
  expect ask("1/2 year after the mill fire") fails Problem.not_understood
  expect_mistake("number half a = 1/2")
  expect readings("1923/07/04") == ["1923-07-04..1923-07-04"]
}

test "a decimal point or a footnote's mark doesn't make another number" {
  expect ask(
    each(".5 years after the mill fire", "the winter of 1923-4¹", "July 1², 1923")
  ) fails Problem.not_understood
  expect_mistake("number half a = .5")
  expect readings(each("c.1923", "c...1923", "(c).1923")) == ["1922-01-01..1924-12-31"]
  expect readings("4ᵗʰ July １９２３") == ["1923-07-04..1923-07-04"]
}

test "a day of the month isn't a count of years" {
  phrase = each(
    "the 11 November after the Great War",
    "on the 25 December before the great flood",
    "4 or 5 July after the mill fire",
  )

  expect ask(phrase) fails Problem.not_understood
}

test "a day of the month may be a season's name, and any other season may be counted in digits" {
  almanac = Almanac.compile(with_village("season 11 November = November 11 to November 11"))
  answer = almanac.date("the 11 November after the Great War", march_1964)
  expect answer.readings.map(reading => show(reading.ranges)) == ["1919-11-11..1919-11-11"]
  expect readings("2 summers after the mill fire") == ["1925-06-01..1925-08-31"]
}
