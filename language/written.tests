import ../dates/samples { day, show_span }
import ./words { split }

const village_years = Years { first: 1840, last: 1999 }

fn read(text: Str) -> Text {
  periods(split(text), village_years).map(period => show_span(period.span())).join(" or ")
}

test "counts" {
  expect count(split("3")) == Count { least: 3, most: 3 }
  expect count(split("nineteen")) == Count { least: 19, most: 19 }
  expect count(split("forty to ninety-nine")) == Count { least: 40, most: 99 }
  expect count(split(each("two or three", "2-3"))) == Count { least: 2, most: 3 }
  expect count(
    split(each("", "0", "5 to 3", "twenty ten", "to", "4000001", "99999999999999999999"))
  ) is none
}

test "every number up to ninety-nine can be spelled out" {
  ones = "one two three four five six seven eight nine".words().list()
  teens = "ten eleven twelve thirteen fourteen fifteen sixteen seventeen eighteen nineteen"
  var spellings = ones.map(word => Text(word)) + teens.words().map(word => Text(word))
  for ten in "twenty thirty forty fifty sixty seventy eighty ninety".words() {
    spellings.push(ten)
    spellings.append(ones.map(one => "{ten}-{one}"))
  }

  expect spellings.size == 99
  for at, spelling in spellings {
    expect count(split(spelling)) == Count { least: at + 1, most: at + 1 }
  }
}

test "every day of a leap year is read in each of its forms" {
  for offset in 0..366 {
    date = time.Date.from_day_number(day("1924-01-01") + offset)
    name = time.month_names[date.month - 1]
    nth = "{date.day}" + match date.day {
      1 | 21 | 31 => "st"
      2 | 22 => "nd"
      3 | 23 => "rd"
      else => "th"
    }

    for text in [
      "{date}",
      "{date.day} {name} 1924",
      "{name} {nth}, 1924",
      "{nth} of {name[..3]} 1924",
    ] {
      expect read(text) == "{date}..{date}"
    }
  }
}

test "days, months and years" {
  expect read(each("1923-07-04", "4 July 1923", "July 4th, 1923", "4th of Jul. 1923"))
    == "1923-07-04..1923-07-04"
  expect read("Feb 1924") == "1924-02-01..1924-02-29"
  expect read("1923") == "1923-01-01..1923-12-31"
}

test "ranges" {
  expect read(each("1921-23", "1921/3", "1921-1923", "1921 - 1923", "between 1921 and '23"))
    == "1921-01-01..1923-12-31"
  expect read("1899-00") == "1899-01-01..1900-12-31"
  expect read("October 1923 to 1923") == "1923-10-01..1923-12-31"
  expect read("October 1923 to 2 January 1924") == "1923-10-01..1924-01-02"
}

test "a short year or a round one may have two meanings" {
  expect read("1920s") == "1920-01-01..1929-12-31"
  expect read("1900s") == "1900-01-01..1909-12-31 or 1900-01-01..1999-12-31"
  expect read("1890 to 1900s") == "1890-01-01..1909-12-31 or 1890-01-01..1999-12-31"
  expect read("'47 to '49") == "1847-01-01..1849-12-31 or 1947-01-01..1949-12-31"
  expect read("'23") == "1923-01-01..1923-12-31"
  expect read("'47") == "1847-01-01..1847-12-31 or 1947-01-01..1947-12-31"
  expect read("'90s") == "1890-01-01..1899-12-31 or 1990-01-01..1999-12-31"
}

test "a short year counts if it touches the covered years at all" {
  expect read("'40") == "1840-01-01..1840-12-31 or 1940-01-01..1940-12-31"
  expect read("'99") == "1899-01-01..1899-12-31 or 1999-01-01..1999-12-31"
  expect periods(split("'40s"), Years { first: 1849, last: 1940 })
    == [Period.of_years(1840, 1849), Period.of_years(1940, 1949)]
}

test "shortening a range's years never loses what it meant" {
  years = each(village_years, Years { first: 1923, last: 1925 })
  length = each(0, 1, 9, 49)
  for first in years.first - length..=years.last {
    last = first + length
    meant = Period.of_years(first, last)
    (from, to) = ("'{(first % 100).zero_pad(2)}", "'{(last % 100).zero_pad(2)}")
    expect periods(split("{first} to {to}"), years) == [meant]
    expect periods(split("{from} to {last}"), years).has(meant)
    expect periods(split("{from} to {to}"), years).has(meant)
  }
}

test "a short year ends a range within a century of its start, or not at all" {
  for first in 1800..2010 by 7 {
    for ending in 0..100 by 3 {
      for period in periods(split("{first} to '{ending.zero_pad(2)}"), village_years) {
        expect period.last < Period.of_years(first + 100, first + 100).first
      }
    }
  }
}

test "a backward range isn't stretched into a century that isn't covered" {
  expect read(each("1925 to '23", "'25 to 1923", "'25 to '23")) == ""
}

test "what isn't a date isn't read as one" {
  expect read(each("", "23", "1923s", "1923-10", "1923-", "1925 to 1923", "'2", "ju 1923")) == ""
  expect read(each("1923-02-29", "29 February 1923", "31 April 1923", "1923-é", "1923-2é")) == ""
  expect read("'2x") == ""
}

test "no words cause a panic" (words: List<Text>, years: Years) {
  _ = periods(words, years)
  _ = count(words)
}
