import ./tests/village {
  ask, conflict, dates, evidence, expect_mistake, lines, march_1964, readings, refusal_of, show,
  village, with_village,
}

test "a vocabulary that can't be read is refused" {
  expect refusal_of("").kind == :no_years
  expect refusal_of("years 1850 to 1999\nnumber many").message
    == "expected = and then its meaning\n  line 2: number many"

  latin_1 = refusal_of(concat(["years 1850 to 1999\nseason f", [0xea], "te = May 1"]))
  expect latin_1.kind == :not_text and lines(latin_1.statements) == [2]
}

test "doubt carries through a landmark that's dated from another" {
  expect readings("the Christmas after the mill reopened") == ["1925-12-24..1925-12-26"]
  expect readings("the chapel bell cracked") == ["1925-06-02..1931-08-30"]

  // There were two floods, and "a year after" is either about twelve months or the next year.
  expect readings("the new bridge") == ["1912-09-01..1913-12-31 1947-09-16..1948-12-31"]
}

test "a name that two landmarks share gives a reading for each" {
  answer = ask("the summer after the flood", Issue { year: 1930 })
  expect answer.readings.map(reading => (show(reading.ranges), reading.is_after_issue))
    == [("1912-06-01..1912-08-31", false), ("1947-06-01..1947-08-31", true)]
}

test "a landmark's step cites the statements that its days rest on" {
  almanac = Almanac.compile(with_village("landmark fair = before 1900\nlandmark sale = after 1900"))
  expect evidence(almanac, "the mill reopened") == [
    "landmark the mill reopened = two summers after the mill fire",
    "landmark the mill fire, the mill burned = October 1923 to January 1924",
  ]

  expect evidence(almanac, "the school closed") == [
    "landmark the school closed = 1930 to 1932",
    "landmark the bus came = the autumn after the school closed",
    "landmark the bus came = before 1932",
  ]

  expect evidence(almanac, "the fair") == ["landmark fair = before 1900", "years 1840 to 1999"]
  expect evidence(almanac, "the sale") == ["landmark sale = after 1900", "years 1840 to 1999"]
}

test "a landmark cites the covered years if they limit it, even away from their edges" {
  vocabulary = each(
    "landmark fair = a few summers after 1996",
    "landmark sale\nlandmark fair\nlandmark feast\norder sale < fair < feast",
  )

  expect evidence(Almanac.compile(with_village(vocabulary)), "the fair").has("years 1840 to 1999")
}

test "an impossible order is refused, with just the statements that conflict" {
  expect conflict("order the great flood < the old flood") == [
    "landmark the old flood, the flood = the spring of 1912",
    "landmark the great flood, the flood = 16 March 1947",
    "order the great flood < the old flood",
  ]

  // This also conflicts with the two landmarks' dates, but a refusal names one conflict.
  expect conflict("order the school closed < the mill burned") == [
    "landmark the mill reopened = two summers after the mill fire",
    "order the mill reopened < the chapel bell cracked < the school closed",
    "order the school closed < the mill burned",
  ]

  expect conflict("landmark fair\nlandmark sale = soon after the fair\norder sale < fair")
    == ["landmark sale = soon after the fair", "order sale < fair"]
  expect conflict("landmark a = 4 May 1920\nlandmark b = 4 May 1920\norder a < b").size == 3
}

test "two datings that disagree are refused quickly, however much is dated from them" {
  set_time_limit(120s)
  steps = ["the winter after", "two summers before", "shortly after", "a year after"]
  others = List.filled_by(200, at => "landmark e{at} = {steps[at % 4]} the fair\n").join("")
  both: List<Text> = [
    "landmark sale = ten days after the fair",
    "landmark sale = eleven days after the fair",
  ]
  expect conflict("landmark fair\n{others}{both.join("\n")}") == both
}

test "every pair in a long order has to hold" {
  late = each(0..7)
  dated =
    List.filled_by(8, at => "landmark e{at} = {1900 + 2 * at + if at == late { 3 } else { 0 }}")
  order = "order e0 < e1 < e2 < e3 < e4 < e5 < e6 < e7"
  expect conflict("{dated.join("\n")}\n{order}") == [dated[late], dated[late + 1], order]
}

test "a name in an order is the landmark's whose first name it is, or else the only one's" {
  vocabulary = """
    landmark sale, market = 1900
    landmark fair, market = 1910
    landmark feast, supper
    landmark feast, supper = before 1912
    order fair < supper
    """

  expect show(dates(vocabulary, "the feast")) == "1910-01-02..1911-12-31"
  expect refusal_of(with_village(vocabulary + "\nlandmark sale, fair")).statements
      .map(each => each.text)
    == ["landmark fair, market = 1910"]
}

test "a landmark can't be dated by its second name" {
  line = "landmark the mill burned = 1950"
  expect_mistake(line)
  expect refusal_of(with_village(line)).message.contains("mill fire")

  if_first = refusal_of(concat([line, "\n", village]))
  expect if_first.kind == :mistake and lines(if_first.statements) == [1]
  expect if_first.message.contains("mill fire")

  expect_mistake("landmark the flood = 1927")
}

test "another landmark may share a second name" {
  almanac = Almanac.compile(with_village("landmark the third flood, the flood = 1927"))
  expect almanac.date("the flood", march_1964).readings.size == 3
}

test "a statement may be impossible by itself" {
  text = each(
    "order the old flood < the old flood",
    "landmark fair = a week after the fair",
    "landmark fair = 1066",
    "landmark fair = the summer of March 1923",
  )

  expect refusal_of(with_village(text)).message
    .starts_with("this statement can't be true in the years 1840 to 1999\n")
  expect conflict(text) == [text]
}

test "a statement with two readings is only refused if both are impossible" {
  extra = "landmark fair = before the flood\nlandmark fair = "
  expect show(Almanac.compile(with_village(extra + "1930")).date("the fair", march_1964).ranges)
    == "1930-01-01..1930-12-31"
  expect conflict(extra + "1950").size == 4
}

test "a landmark keeps each reading of its date, whatever they start from" {
  expect show(dates("landmark fair = during the war", "the fair"))
    == "1914-08-04..1918-11-11 1939-09-03..1945-09-02"
  expect show(dates("period the flood = 1953\nlandmark fair = during the flood", "the fair"))
    == "1912-03-01..1912-05-31 1947-03-16..1947-03-16 1953-01-01..1953-12-31"
}

test "a landmark that's named after its date isn't dated from itself" {
  almanac = Almanac.compile(with_village("landmark wet harvest, harvest 1921 = harvest 1921"))
  expect show(almanac.date("the wet harvest", march_1964).ranges) == "1921-08-15..1921-10-10"
}

test "a landmark or an order that can't be read is refused" {
  text = each(
    "landmark fair =",
    "landmark fair = after the mill fyre",
    "landmark fair = last summer",
    "order the mill fire",
    "order the mill fire <= the school closed",
    "order the mill fire < the school closed = 1931",
    "order the mill fire < the fair",
    "order the mill fire < the flood",
    "order the mill fire < the twenties",
  )

  expect_mistake(text)
}

test "a comment ends with its line, whatever ends that" {
  end = each("\n", "\r\n", "\r")
  text = "years 1850 to 1999{end}# Ours{end}{end}landmark fire{end}order fire < fire{end}"
  expect lines(refusal_of(text).statements) == [5]
  expect lines(refusal_of(concat([text, [0xea]])).statements) == [6]
}

test "a # can't swallow a date, or turn a comment into words" {
  line = each(
    "landmark School # 2 closed = 1923",
    "landmark the C# bell rang = 1923",
    "ignore our #not these",
  )

  expect_mistake(line)
  message = refusal_of(with_village(line)).message
  expect message.contains("a space on each side") and message.contains("School #2")
}

test "a line may have both a numbered name and a comment that begins with a digit" {
  line = "landmark School #2 closed = 1923 # 2 sources agree"
  expect show(dates(line, "School #2 closed")) == "1923-01-01..1923-12-31"
}

test "a landmark's line that lacks the = before its date is refused, with how to mend it" {
  line = each(
    "landmark the bus came: 1950",
    "landmark the bus came: after the great flood",
    "landmark the fair 1923",
    "landmark the fair, 1923",
  )

  expect_mistake(line)
  expect refusal_of(with_village(line)).message.starts_with("put = before")
}

test "a year after a comma isn't taken as a name, and the refusal says how to mend it" {
  line = each(
    "landmark the storm of July 4, 1923 = 4 July 1923",
    "period the siege of May 4, 1923 = May 1923",
  )

  expect_mistake(line)
  expect refusal_of(with_village(line)).message.contains("leave out the comma")
}

test "a name may have a number, a dated name a year, and a comment anything" {
  line = each("landmark School #2 closed", "landmark the fair # to check: 1923?")
  expect Almanac.compile(with_village(line)) succeeds

  almanac = Almanac.compile(with_village("landmark the storm of July 4 1923 = 4 July 1923"))
  expect show(almanac.date("the storm of July 4, 1923", march_1964).ranges)
    == "1923-07-04..1923-07-04"
  expect almanac.date("1923", march_1964).readings.size == 1
}

test "a scrap of a statement isn't skipped" {
  expect_mistake(each("?", "x", "=", "= 1923", "order", "landmark"))
  expect_mistake(`phrase {number} days off = issue, back {number} to 9 days`)
  expect refusal_of("years 1850 to 1999 = 150").kind == :mistake
}

test "a landmark may lie inside the part that it came before" {
  extra = "landmark the hall opened = before the end of the Great War\nlandmark the hall opened = "
  almanac = Almanac.compile(with_village(extra + "1918"))
  expect show(almanac.date("the hall opened", march_1964).ranges) == "1918-01-01..1918-11-10"
  expect conflict(extra + "1919") == [
    "landmark the hall opened = before the end of the Great War",
    "landmark the hall opened = 1919",
  ]
}

test "a landmark two years after 1923 may be in March 1925" {
  both = "landmark the hall opened = two years after 1923\nlandmark the hall opened = March 1925"
  expect show(dates(both, "the hall opened")) == "1925-03-01..1925-03-31"
}

test "an order that contradicts a between is refused quickly, though its other end has a season" {
  set_time_limit(30s)
  (others, date, later) = each(
    ("", "between the mill fire and the summer before the school closed", "the mill fire"),
    ("landmark the fair\n", "between the fair and the winter after the fair", "the fair"),
  )

  slip: List<Text> = ["landmark the sale = {date}", "order the sale < {later}"]
  expect conflict(others + slip.join("\n")) == slip
}

test "a rule that misuses its second date is refused" {
  expect_mistake(
    each(
      `phrase {when} versus {other} = {when}`,
      `phrase near {other} = {other}`,
      `phrase {other} versus {when} = {when} or {other}`,
      `phrase {when} [versus] {other} = {when} and {other}`,
    )
  )
}

test "a damaged vocabulary is compiled or refused" (at: u16, size: u8, inserted: Text) {
  set_time_limit(120s)
  start = at % village.size
  end = min(start + size % 8, village.size)
  almanac = Almanac.compile(concat([village[..start], inserted, village[end..]])) catch refusal {
    expect refusal.statements.is_empty() == (refusal.kind is :no_years)
    return
  }

  _ = almanac.date("late in the winter after the mill fire {inserted}", march_1964) catch _ {}
}
