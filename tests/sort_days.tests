// The day to sort an article by.

import ../vague { Issue }
import ./village { ask, march_1964, readings, show }

// Returns the answer's day to sort by, and each reading's.
fn sort_days(phrase: Str, issue: Issue = march_1964) -> (Text, List<Text>) {
  answer = ask(phrase, issue)
  ("{answer.sort_day}", answer.readings.map(reading => "{reading.sort_day}"))
}

fn expect_sorts_by(phrase: Str, day: Text) { expect sort_days(phrase) == (day, [day]) }

test "a range sorts by the day nearest to halfway, or the earlier of two" {
  expect_sorts_by("1923", "1923-07-02")
  expect_sorts_by("1924", "1924-07-01")
  expect_sorts_by("the twenties", "1924-12-31")
  expect_sorts_by("the great flood", "1947-03-16")
  expect_sorts_by("the mill fire", "1923-12-01")
}

test "halfway counts leap days, and just the covered years" {
  expect_sorts_by("the winter after the great flood", "1948-01-15")
  expect_sorts_by("after 1990", "1995-07-02")
}

test "an answer sorts by the days of all its readings together" {
  expect sort_days("late 1923 or early 1924") == ("1923-12-31", ["1923-10-19", "1924-03-13"])
  expect sort_days("the end of the Second War") == ("1944-06-20", ["1944-06-20", "1945-09-02"])
}

test "days after the issue count toward the day to sort by only if there are no others" {
  expect_sorts_by("next summer", "1964-07-16")
  expect_sorts_by("1964", "1964-02-15")
  expect sort_days("1964 or 1965") == ("1964-02-15", ["1964-02-15", "1965-07-02"])
  expect sort_days("'70").0 == "1870-07-02"
  expect sort_days("the nineties") == ("1894-12-31", ["1894-12-31", "1994-12-31"])
}

test "the issue's own last day counts, and doesn't change a reading's ranges" {
  (issue, day, is_after_issue) = each(
    (Issue { year: 1924, month: 1, day: 15 }, "1923-12-23", false),
    (Issue { year: 1923, month: 12, day: 1 }, "1923-12-01", false),
    (Issue { year: 1923, month: 11, day: 30 }, "1924-02-29", true),
  )

  phrase = "the winter after the mill fire"
  expect sort_days(phrase, issue) == (day, [day])
  expect ask(phrase, issue).readings[0].is_after_issue == is_after_issue
  expect readings(phrase, issue) == ["1923-12-01..1924-02-29 1924-12-01..1925-02-28"]
}

test "an article doesn't sort decades after it was printed" {
  issue = Issue { year: 1930, month: 3 }
  expect readings("after the mill fire", issue) == ["1923-10-02..1999-12-31"]
  expect sort_days("after the mill fire", issue) == ("1926-12-31", ["1926-12-31"])

  expect sort_days("the war", issue) == ("1916-09-22", ["1916-09-22", "1942-09-02"])
  second = ask("the war", issue).readings[1]
  expect show(second.ranges) == "1939-09-03..1945-09-02" and second.is_after_issue
}

test "days before a gap of over 20,000 don't count toward the day to sort by" {
  expect sort_days("the summer of '45") == ("1945-07-16", ["1845-07-16", "1945-07-16"])
  expect sort_days("1850 or 1906").0 == "1906-07-02"
  expect sort_days("1850 or 1905").0 == "1850-12-31"

  // There are 20,000 days between the first two.
  expect sort_days("1 January 1850 or 6 October 1904").0 == "1850-01-01"
  expect sort_days("1 January 1850 or 7 October 1904").0 == "1904-10-07"
}

test "just the last long gap before the issue counts, and none if every day is after it" {
  phrase = "1841 or 1900 or 1960"
  expect sort_days(phrase).0 == "1960-07-01"
  expect sort_days(phrase, Issue { year: 1959 }).0 == "1900-07-02"
  expect sort_days(phrase, Issue { year: 1840 }).0 == "1900-12-31"
}

test "an open-ended short year sorts by the middle of both centuries' days" {
  expect sort_days("after '45") == ("1905-02-15", ["1905-02-15", "1955-02-15"])
}

test "nothing sorts by a day in a gap between its ranges" {
  expect_sorts_by("the winter after the mill fire", "1924-02-29")
  expect_sorts_by("the winter of 1923", "1923-12-01")
  expect sort_days("the flood") == ("1912-05-31", ["1912-04-15", "1947-03-16"])

  // The first day of 1923 is just as near.
  expect sort_days("1921 or 1923").0 == "1921-12-31"
}

test "the same days sort by the same day, however many readings have them" {
  phrase = each(
    "1923-25",
    "1925 or 1923 or 1924",
    "after 1922 but before 1926",
    "1923 to the end of 1925",
    "1923 or 1923-24 or 1923-25",
  )
  answer = ask(phrase)
  expect (show(answer.ranges), "{answer.sort_day}") == ("1923-01-01..1925-12-31", "1924-07-01")
}
