// The days that landmarks could be on, their names, and the statements that they cite.

import ../vague { Almanac, Issue }
import ./village {
  ask, conflict, dates, evidence, march_1964, readings, refusal_of, show, with_village,
}

test "doubt carries through a landmark that's dated from another" {
  expect readings("the Christmas after the mill reopened") == ["1925-12-24..1925-12-26"]
  expect readings("the chapel bell cracked") == ["1925-06-02..1931-08-30"]

  // There were two floods, and "a year after" is either about twelve months or the next year.
  expect readings("the new bridge") == ["1912-09-01..1913-12-31 1947-09-16..1948-12-31"]
}

test "a landmark keeps each reading of its date, whatever they start from" {
  expect show(dates("landmark fair = during the war", "the fair"))
    == "1914-08-04..1918-11-11 1939-09-03..1945-09-02"
  expect show(dates("period the flood = 1953\nlandmark fair = during the flood", "the fair"))
    == "1912-03-01..1912-05-31 1947-03-16..1947-03-16 1953-01-01..1953-12-31"
}

test "a landmark that's named after its date isn't dated from itself" {
  almanac = Almanac.compile(with_village("landmark wet harvest, harvest 1921 = harvest 1921"))
  expect show(almanac.date("the wet harvest", march_1964).ranges) == "1921-08-15..1921-10-10"
}

test "a landmark may lie inside the part that it came before" {
  extra = "landmark the hall opened = before the end of the Great War\nlandmark the hall opened = "
  almanac = Almanac.compile(with_village(extra + "1918"))
  expect show(almanac.date("the hall opened", march_1964).ranges) == "1918-01-01..1918-11-10"
  expect conflict(extra + "1919") == [
    "landmark the hall opened = before the end of the Great War",
    "landmark the hall opened = 1919",
  ]
}

test "a landmark two years after 1923 may be in March 1925" {
  both = "landmark the hall opened = two years after 1923\nlandmark the hall opened = March 1925"
  expect show(dates(both, "the hall opened")) == "1925-03-01..1925-03-31"
}

test "a name that two landmarks share gives a reading for each" {
  answer = ask("the summer after the flood", Issue { year: 1930 })
  expect answer.readings.map(reading => (show(reading.ranges), reading.is_after_issue))
    == [("1912-06-01..1912-08-31", false), ("1947-06-01..1947-08-31", true)]
}

test "another landmark may share a second name" {
  almanac = Almanac.compile(with_village("landmark the third flood, the flood = 1927"))
  expect almanac.date("the flood", march_1964).readings.size == 3
}

test "a name in an order is the landmark's whose first name it is, or else the only one's" {
  vocabulary = """
    landmark sale, market = 1900
    landmark fair, market = 1910
    landmark feast, supper
    landmark feast, supper = before 1912
    order fair < supper
    """

  expect show(dates(vocabulary, "the feast")) == "1910-01-02..1911-12-31"
  expect refusal_of(with_village(vocabulary + "\nlandmark sale, fair")).statements
      .map(each => each.text)
    == ["landmark fair, market = 1910"]
}

test "a landmark's step cites the statements that its days rest on" {
  almanac = Almanac.compile(with_village("landmark fair = before 1900\nlandmark sale = after 1900"))
  expect evidence(almanac, "the mill reopened") == [
    "landmark the mill reopened = two summers after the mill fire",
    "landmark the mill fire, the mill burned = October 1923 to January 1924",
  ]

  expect evidence(almanac, "the school closed") == [
    "landmark the school closed = 1930 to 1932",
    "landmark the bus came = the autumn after the school closed",
    "landmark the bus came = before 1932",
  ]

  expect evidence(almanac, "the fair") == ["landmark fair = before 1900", "years 1840 to 1999"]
  expect evidence(almanac, "the sale") == ["landmark sale = after 1900", "years 1840 to 1999"]
}

test "a landmark cites the covered years if they limit it, even away from their edges" {
  vocabulary = each(
    "landmark fair = a few summers after 1996",
    "landmark sale\nlandmark fair\nlandmark feast\norder sale < fair < feast",
  )

  expect evidence(Almanac.compile(with_village(vocabulary)), "the fair").has("years 1840 to 1999")
}

test "a landmark in a loop is narrowed by it, and cites just its lines" {
  stated: List<Text> = [
    "landmark the fair",
    "landmark the sale = between the fair and the winter after the fair",
    "landmark the sale = 1925",
  ]

  expect show(dates(stated.join("\n"), "the fair")) == "1923-12-01..1925-12-31"
  expect evidence(Almanac.compile(with_village(stated.join("\n"))), "the fair") == stated
}
