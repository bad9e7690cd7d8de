import ../dates/samples { show_span }
import ./words { split }

fn read(text: Str) -> Text {
  periods(split(text), Years { first: 1840, last: 1999 })
    .map(period => show_span(period.span()))
    .join(" or ")
}

test "counts" {
  expect count(split("3")) == Count { least: 3, most: 3 }
  expect count(split("nineteen")) == Count { least: 19, most: 19 }
  expect count(split("forty to ninety-nine")) == Count { least: 40, most: 99 }
  expect count(split(each("two or three", "2-3"))) == Count { least: 2, most: 3 }
  expect count(
    split(each("", "0", "5 to 3", "twenty ten", "to", "4000001", "99999999999999999999"))
  ) is none
}

test "days, months and years" {
  expect read(each("1923-07-04", "4 July 1923", "July 4th, 1923", "4th of Jul. 1923"))
    == "1923-07-04..1923-07-04"
  expect read("Feb 1924") == "1924-02-01..1924-02-29"
  expect read("1923") == "1923-01-01..1923-12-31"
}

test "ranges" {
  expect read(each("1921-23", "1921/3", "1921-1923", "1921 - 1923", "between 1921 and '23"))
    == "1921-01-01..1923-12-31"
  expect read("1899-00") == "1899-01-01..1900-12-31"
  expect read("October 1923 to 2 January 1924") == "1923-10-01..1924-01-02"
}

test "a short year or a round one may have two meanings" {
  expect read("1920s") == "1920-01-01..1929-12-31"
  expect read("1900s") == "1900-01-01..1909-12-31 or 1900-01-01..1999-12-31"
  expect read("1890 to 1900s") == "1890-01-01..1909-12-31 or 1890-01-01..1999-12-31"
  expect read("'47 to '49") == "1847-01-01..1849-12-31 or 1947-01-01..1949-12-31"
  expect read("'23") == "1923-01-01..1923-12-31"
  expect read("'47") == "1847-01-01..1847-12-31 or 1947-01-01..1947-12-31"
  expect read("'90s") == "1890-01-01..1899-12-31 or 1990-01-01..1999-12-31"
}

test "what isn't a date isn't read as one" {
  expect read(each("", "23", "1923s", "1923-10", "1923-", "1925 to 1923", "'2", "ju 1923")) == ""
  expect read(each("1923-02-29", "29 February 1923", "31 April 1923", "1923-é", "1923-2é")) == ""
}

test "no words cause a panic" (words: List<Text>, years: Years) {
  _ = periods(words, years)
  _ = count(words)
}
