import random
import ./tests/drawing { pick }
import ./tests/village {
  ask, conflict, dates, evidence, expect_mistake, lines, march_1964, one_date_village, readings,
  refusal_of, show, sorted_readings, village, with_village,
}

test "a vocabulary that can't be read is refused" {
  expect refusal_of("").kind == :no_years
  expect refusal_of("years 1850 to 1999\nnumber many").message
    == "expected = and then its meaning\n  line 2: number many"

  latin_1 = refusal_of(concat(["years 1850 to 1999\nseason f", [0xea], "te = May 1"]))
  expect latin_1.kind == :not_text and lines(latin_1.statements) == [2]
}

test "doubt carries through a landmark that's dated from another" {
  expect readings("the Christmas after the mill reopened") == ["1925-12-24..1925-12-26"]
  expect readings("the chapel bell cracked") == ["1925-06-02..1931-08-30"]

  // There were two floods, and "a year after" is either about twelve months or the next year.
  expect readings("the new bridge") == ["1912-09-01..1913-12-31 1947-09-16..1948-12-31"]
}

test "a name that two landmarks share gives a reading for each" {
  answer = ask("the summer after the flood", Issue { year: 1930 })
  expect answer.readings.map(reading => (show(reading.ranges), reading.is_after_issue))
    == [("1912-06-01..1912-08-31", false), ("1947-06-01..1947-08-31", true)]
}

test "a landmark's step cites the statements that its days rest on" {
  almanac = Almanac.compile(with_village("landmark fair = before 1900\nlandmark sale = after 1900"))
  expect evidence(almanac, "the mill reopened") == [
    "landmark the mill reopened = two summers after the mill fire",
    "landmark the mill fire, the mill burned = October 1923 to January 1924",
  ]

  expect evidence(almanac, "the school closed") == [
    "landmark the school closed = 1930 to 1932",
    "landmark the bus came = the autumn after the school closed",
    "landmark the bus came = before 1932",
  ]

  expect evidence(almanac, "the fair") == ["landmark fair = before 1900", "years 1840 to 1999"]
  expect evidence(almanac, "the sale") == ["landmark sale = after 1900", "years 1840 to 1999"]
}

test "a landmark cites the covered years if they limit it, even away from their edges" {
  vocabulary = each(
    "landmark fair = a few summers after 1996",
    "landmark sale\nlandmark fair\nlandmark feast\norder sale < fair < feast",
  )

  expect evidence(Almanac.compile(with_village(vocabulary)), "the fair").has("years 1840 to 1999")
}

test "an impossible order is refused, with just the statements that conflict" {
  expect conflict("order the great flood < the old flood") == [
    "landmark the old flood, the flood = the spring of 1912",
    "landmark the great flood, the flood = 16 March 1947",
    "order the great flood < the old flood",
  ]

  // This also conflicts with the two landmarks' dates, but a refusal names one conflict.
  expect conflict("order the school closed < the mill burned") == [
    "landmark the mill reopened = two summers after the mill fire",
    "order the mill reopened < the chapel bell cracked < the school closed",
    "order the school closed < the mill burned",
  ]

  expect conflict("landmark fair\nlandmark sale = soon after the fair\norder sale < fair")
    == ["landmark sale = soon after the fair", "order sale < fair"]
  expect conflict("landmark a = 4 May 1920\nlandmark b = 4 May 1920\norder a < b").size == 3
}

test "two datings that disagree are refused quickly, however much is dated from them" {
  set_time_limit(120s)
  steps = ["the winter after", "two summers before", "shortly after", "a year after"]
  others = List.filled_by(200, at => "landmark e{at} = {steps[at % 4]} the fair\n").join("")
  both: List<Text> = [
    "landmark sale = ten days after the fair",
    "landmark sale = eleven days after the fair",
  ]
  expect conflict("landmark fair\n{others}{both.join("\n")}") == both
}

test "every pair in a long order has to hold" {
  late = each(0..7)
  dated =
    List.filled_by(8, at => "landmark e{at} = {1900 + 2 * at + if at == late { 3 } else { 0 }}")
  order = "order e0 < e1 < e2 < e3 < e4 < e5 < e6 < e7"
  expect conflict("{dated.join("\n")}\n{order}") == [dated[late], dated[late + 1], order]
}

test "a name in an order is the landmark's whose first name it is, or else the only one's" {
  vocabulary = """
    landmark sale, market = 1900
    landmark fair, market = 1910
    landmark feast, supper
    landmark feast, supper = before 1912
    order fair < supper
    """

  expect show(dates(vocabulary, "the feast")) == "1910-01-02..1911-12-31"
  expect refusal_of(with_village(vocabulary + "\nlandmark sale, fair")).statements
      .map(each => each.text)
    == ["landmark fair, market = 1910"]
}

test "a landmark can't be dated by its second name" {
  line = "landmark the mill burned = 1950"
  expect_mistake(line)
  expect refusal_of(with_village(line)).message.contains("mill fire")

  if_first = refusal_of(concat([line, "\n", village]))
  expect if_first.kind == :mistake and lines(if_first.statements) == [1]
  expect if_first.message.contains("mill fire")

  expect_mistake("landmark the flood = 1927")
}

test "another landmark may share a second name" {
  almanac = Almanac.compile(with_village("landmark the third flood, the flood = 1927"))
  expect almanac.date("the flood", march_1964).readings.size == 3
}

test "a statement may be impossible by itself" {
  text = each(
    "order the old flood < the old flood",
    "landmark fair = a week after the fair",
    "landmark fair = 1066",
    "landmark fair = the summer of March 1923",
  )

  expect refusal_of(with_village(text)).message
    .starts_with("this statement can't be true in the years 1840 to 1999\n")
  expect conflict(text) == [text]
}

test "a statement with two readings is only refused if both are impossible" {
  extra = "landmark fair = before the flood\nlandmark fair = "
  expect show(Almanac.compile(with_village(extra + "1930")).date("the fair", march_1964).ranges)
    == "1930-01-01..1930-12-31"
  expect conflict(extra + "1950").size == 4
}

test "a landmark keeps each reading of its date, whatever they start from" {
  expect show(dates("landmark fair = during the war", "the fair"))
    == "1914-08-04..1918-11-11 1939-09-03..1945-09-02"
  expect show(dates("period the flood = 1953\nlandmark fair = during the flood", "the fair"))
    == "1912-03-01..1912-05-31 1947-03-16..1947-03-16 1953-01-01..1953-12-31"
}

test "a landmark that's named after its date isn't dated from itself" {
  almanac = Almanac.compile(with_village("landmark wet harvest, harvest 1921 = harvest 1921"))
  expect show(almanac.date("the wet harvest", march_1964).ranges) == "1921-08-15..1921-10-10"
}

test "a landmark or an order that can't be read is refused" {
  text = each(
    "landmark fair =",
    "landmark fair = after the mill fyre",
    "landmark fair = last summer",
    "order the mill fire",
    "order the mill fire <= the school closed",
    "order the mill fire < the school closed = 1931",
    "order the mill fire < the fair",
    "order the mill fire < the flood",
    "order the mill fire < the twenties",
  )

  expect_mistake(text)
}

test "a comment ends with its line, whatever ends that" {
  end = each("\n", "\r\n", "\r")
  text = "years 1850 to 1999{end}# Ours{end}{end}landmark fire{end}order fire < fire{end}"
  expect lines(refusal_of(text).statements) == [5]
  expect lines(refusal_of(concat([text, [0xea]])).statements) == [6]
}

test "a # can't swallow a date, or turn a comment into words" {
  line = each(
    "landmark School # 2 closed = 1923",
    "landmark the C# bell rang = 1923",
    "ignore our #not these",
  )

  expect_mistake(line)
  message = refusal_of(with_village(line)).message
  expect message.contains("a space on each side") and message.contains("School #2")
}

test "a line may have both a numbered name and a comment that begins with a digit" {
  line = "landmark School #2 closed = 1923 # 2 sources agree"
  expect show(dates(line, "School #2 closed")) == "1923-01-01..1923-12-31"
}

test "a landmark's line that lacks the = before its date is refused, with how to mend it" {
  line = each(
    "landmark the bus came: 1950",
    "landmark the bus came: after the great flood",
    "landmark the fair 1923",
    "landmark the fair, 1923",
  )

  expect_mistake(line)
  expect refusal_of(with_village(line)).message.starts_with("put = before")
}

test "a year after a comma isn't taken as a name, and the refusal says how to mend it" {
  line = each(
    "landmark the storm of July 4, 1923 = 4 July 1923",
    "period the siege of May 4, 1923 = May 1923",
  )

  expect_mistake(line)
  expect refusal_of(with_village(line)).message.contains("leave out the comma")
}

test "a name may have a number, a dated name a year, and a comment anything" {
  line = each("landmark School #2 closed", "landmark the fair # to check: 1923?")
  expect Almanac.compile(with_village(line)) succeeds

  almanac = Almanac.compile(with_village("landmark the storm of July 4 1923 = 4 July 1923"))
  expect show(almanac.date("the storm of July 4, 1923", march_1964).ranges)
    == "1923-07-04..1923-07-04"
  expect almanac.date("1923", march_1964).readings.size == 1
}

test "a scrap of a statement isn't skipped" {
  expect_mistake(each("?", "x", "=", "= 1923", "order", "landmark"))
  expect_mistake(`phrase {number} days off = issue, back {number} to 9 days`)
  expect refusal_of("years 1850 to 1999 = 150").kind == :mistake
}

test "a landmark may lie inside the part that it came before" {
  extra = "landmark the hall opened = before the end of the Great War\nlandmark the hall opened = "
  almanac = Almanac.compile(with_village(extra + "1918"))
  expect show(almanac.date("the hall opened", march_1964).ranges) == "1918-01-01..1918-11-10"
  expect conflict(extra + "1919") == [
    "landmark the hall opened = before the end of the Great War",
    "landmark the hall opened = 1919",
  ]
}

test "a landmark two years after 1923 may be in March 1925" {
  both = "landmark the hall opened = two years after 1923\nlandmark the hall opened = March 1925"
  expect show(dates(both, "the hall opened")) == "1925-03-01..1925-03-31"
}

test "each reading of either half of an or is a reading of the whole" {
  expect readings("1923 or 1924") == ["1923-01-01..1923-12-31", "1924-01-01..1924-12-31"]
  expect sorted_readings("the summer of 1923 or 1924")
    == ["1923-06-01..1923-08-31", "1924-01-01..1924-12-31", "1924-06-01..1924-08-31"]
  expect readings("the flood or the war").size == 4
  expect readings(each("1923 or 2050", "1923 or 1923")) == ["1923-01-01..1923-12-31"]
  expect ask(each("1923 or the picnic", "the picnic or 1923")) fails Problem.not_understood
  expect ask("1066 or 2050") fails Problem.outside_years
}

test "a rule counts from an or just as from that half" {
  half = each("the twenties", "the end of the Great War", "the mill fire", "late 1923 to 1925")
  rule = each("shortly after", "two years before", "early in", "the winter of")

  // These rules enclose the half, so that the words can't be grouped in any other way.
  vocabulary = """
    phrase either \{when} else \{other} then = \{when} or \{other}
    phrase only \{when} then = \{when}
    """

  expect dates(vocabulary, "{rule} either 1066 else {half} then")
    == dates(vocabulary, "{rule} only {half} then")
}

test "an or isn't a plain date" {
  expect sorted_readings("summer 1923 or 1924")
    == ["1923-06-01..1923-08-31", "1924-01-01..1924-12-31"]
}

test "an or lists the steps of its own half, and then the rule's" {
  rule = `phrase either {when} else {other} = {when} or {other}, forward 1 day`
  answer = Almanac.compile(with_village(rule)).date("either in 1923 else the Great War", march_1964)
  whole = "either in 1923 else great war"
  expect answer.readings.map(each => each.steps.map(step => (step.words, show(step.ranges)))) == [
    [
      ("1923", "1923-01-01..1923-12-31"),
      ("in 1923", "1923-01-01..1923-12-31"),
      (whole, "1923-01-01..1923-12-31"),
    ],
    [("great war", "1914-08-04..1918-11-11"), (whole, "1918-11-12..1918-11-12")],
  ]

  expect answer.readings[1].steps[1].statements.map(statement => statement.text) == [rule]
}

test "twenty years joined by or are twenty readings" {
  set_time_limit(5s)
  years = List.filled_by(20, at => "{1901 + at}")
  expect sorted_readings(years.join(" or ")) == years.map(year => "{year}-01-01..{year}-12-31")
}

test "twenty years joined by or are read quickly with words before them too" {
  set_time_limit(30s)
  years = List.filled_by(20, at => "{1901 + at}")
  expect sorted_readings("late {years.join(" or late ")}")
    == years.map(year => "{year}-08-07..{year}-12-31")
  expect readings("shortly after the summer of {years.join(" or ")}").size == 1 + 19 * 3
}

test "a landmark may be dated by an or" {
  both = "landmark the fair = 1923 or 1925\norder the mill reopened < the fair"
  expect show(dates(both, "the fair")) == "1925-06-02..1925-12-31"
  expect_mistake("landmark the fair = 1923 or last summer")
}

test "the first half's words aren't put on top of the second half's" {
  expect sorted_readings("before the Great War or after the Second War")
    == ["1840-01-01..1914-08-03", "1945-09-03..1999-12-31"]
  expect sorted_readings("two years after the mill fire or three years after the mill fire")
    == ["1925-04-01..1926-07-31", "1926-04-01..1927-07-31"]
  expect sorted_readings("about 1923 or about 1930")
    == ["1922-01-01..1924-12-31", "1929-01-01..1931-12-31"]
  expect sorted_readings(each("late 1923 or early 1924", "late in 1923 or early in 1924"))
    == ["1923-08-07..1923-12-31", "1924-01-01..1924-05-25"]
}

test "each of several rules that lead into an or is held to that" {
  expect sorted_readings("shortly before the end of the Great War or shortly after the mill fire")
    == ["1916-08-31..1918-11-10", "1918-05-15..1918-11-10", "1923-10-02..1924-07-29"]
}

test "the same words lead into an or that's the first half of another" {
  late = each("late", "late in", "late sometime in")
  expect sorted_readings("{late} 1901 or {late} 1902 or {late} 1903")
    == ["1901-08-07..1901-12-31", "1902-08-07..1902-12-31", "1903-08-07..1903-12-31"]
  expect sorted_readings("before 1910 or after 1930 or 1935") == [
    "1840-01-01..1909-12-31",
    "1931-01-01..1999-12-31",
    "1935-01-01..1935-12-31",
    "1936-01-01..1999-12-31",
  ]
}

test "a landmark that's dated by an or has no day that neither half means" {
  line = "landmark the fair = before the Great War or after the Second War"
  expect show(dates(line, "the fair")) == "1840-01-01..1914-08-03 1945-09-03..1999-12-31"
  expect conflict("{line}\nlandmark the fair = 1925") == [line, "landmark the fair = 1925"]
}

test "leading words apply to a whole or unless just its second half has their kind of step" {
  expect sorted_readings("shortly after the mill fire or the summer of 1925")
    == ["1923-10-02..1924-07-29", "1925-06-01..1925-08-31", "1925-09-01..1926-02-27"]
  expect sorted_readings("late in the summer of 1923 or the spring of 1924")
    == ["1923-07-25..1923-08-31", "1924-03-01..1924-05-31", "1924-04-25..1924-05-31"]
}

test "a half has the steps of an and, and of a grouping that repeats another's reading" {
  expect sorted_readings("late 1923 or October 1924")
    == ["1923-08-07..1923-12-31", "1924-10-01..1924-10-31"]

  // No step can count from the only reading of the second half that has a step.
  name = "period between the Great War and the Second War = 1919 to 1938"
  expect show(dates(name, "after 1950 or between the Great War and the Second War"))
    == "1914-08-04..1945-09-02 1951-01-01..1999-12-31"
}

test "steps from the issue, and those at a range's ends, aren't a half's" {
  found = readings("shortly before the great flood or last Christmas")
  expect found.size == 5 and found.count(each => each == "1963-06-27..1963-12-23") == 2
  expect readings("shortly before the great flood or just after last Christmas").size == 3
  expect sorted_readings("a day after 1950 or between late 1923 and early 1925")
    == ["1923-08-07..1925-05-25", "1925-05-26..1925-05-26", "1951-01-01..1951-01-01"]
}

test "only a one-date rule that ends with its date leads into an or" {
  expect sorted_readings("from 1950 or the summer after the great flood on")
    == ["1947-06-01..1999-12-31", "1950-01-01..1999-12-31"]

  found = readings("between the mill fire and 1930 or the summer after the great flood")
  expect found.size == 5 and found.has("1923-10-02..1947-05-31")
}

test "no words lead into an or that has a word of its own first" {
  almanac = Almanac.compile(with_village(`phrase either {when} or {other} = {when} or {other}`))
  phrase = "shortly after either the mill fire or the summer after the great flood"
  expect almanac.date(phrase, march_1964).readings.map(reading => show(reading.ranges))
    == ["1923-10-02..1924-07-29", "1947-09-01..1948-02-27"]
}

test "an and has the days that both halves have" {
  expect readings("after the mill fire {each("but", "and")} before the school closed")
    == ["1923-10-02..1931-08-30"]
  expect readings("shortly after the mill fire but before 1924") == ["1923-10-02..1923-12-31"]
  expect readings("one winter between the mill fire and the mill reopened")
    == ["1923-12-01..1924-02-29 1924-12-01..1925-02-28"]
  expect readings("from 1923 to 1925") == ["1923-01-01..1925-12-31"]
  expect readings("from 1960 until this summer") == ["1960-01-01..1964-08-31"]
  expect ask("after the school closed but before the mill fire") fails Problem.no_such_date
  expect ask("after 2000 but before 2050") fails Problem.outside_years
  expect ask("after 1923 but before the picnic") fails Problem.not_understood
}

test "each half of a phrase is dated by itself" {
  expect readings("after the mill fire but before the mill fire") == ["1923-10-02..1924-01-30"]
  expect readings("from '95 to '05") == ["1895-01-01..1905-12-31"]
}

test "an and lists the steps of both halves, and then the rule's" {
  steps = ask("after the mill fire but before the school closed").readings[0].steps
  expect steps.map(step => (step.kind, step.words, show(step.ranges))) == [
    (:landmark, "mill fire", "1923-10-01..1924-01-31"),
    (:rule, "after mill fire", "1923-10-02..9999-12-31"),
    (:landmark, "school closed", "1930-01-01..1931-08-31"),
    (:rule, "before school closed", "0000-01-01..1931-08-30"),
    (:rule, "after mill fire but before school closed", "1923-10-02..1931-08-30"),
  ]

  expect steps[4].statements.map(statement => statement.text)
    == [`phrase {when} but {other} = {when} and {other}`]
  expect ask("from 1990 to 2005").readings[0].steps[2..].map(step => (step.kind, show(step.ranges)))
    == [(:rule, "1990-01-01..2005-12-31"), (:covered_years, "1990-01-01..1999-12-31")]
}

test "each pairing of the halves' readings is a reading, if it has a day" {
  expect readings("between the Great War and the Second War")
    == ["1918-11-12..1939-09-02", "1914-08-04..1945-09-02"]
  expect readings("{each("", "sometime in")} between the mill fire and the flood")
    == ["1923-10-02..1947-03-15", "1923-10-01..1947-03-16"]
  expect readings("1910 to the end of the Great War")
    == ["1910-01-01..1918-11-11", "1910-01-01..1918-11-11"]
  expect readings("1923 to the end of 1925 but after 1923")
    == ["1924-01-01..1925-12-31", "1924-01-01..1925-12-31"]
}

test "the same pieces are one reading, however they're grouped or ordered" {
  expect readings("in the twenties but after the mill fire but before the mill reopened")
    == ["1923-10-02..1925-08-30"]
  expect sorted_readings("the nineties but the nineties")
    == ["1890-01-01..1899-12-31", "1990-01-01..1999-12-31"]

  // The century with the decade is the same as the decade with the century.
  expect sorted_readings("the 1900s but the 1900s")
    == ["1900-01-01..1909-12-31", "1900-01-01..1909-12-31", "1900-01-01..1999-12-31"]
  expect readings(List.filled_by(20, at => "after {1901 + at}").join(" but "))
    == ["1921-01-01..1999-12-31"]
}

test "no step counts from an and" {
  rule = each("shortly after", "early in", "the summer", "by", "1900 until", "about sometime in")
  expect ask("{rule} between the mill fire and the flood") fails Problem.not_understood
}

test "an or needs a reading from each half" {
  rule = `phrase either {when} else {other} then = {when} or {other}, after`
  expect show(dates(rule, "either 1923 but 1923 else 1990 then"))
    == "1923-01-01..1923-12-31 1991-01-01..1999-12-31"
  expect dates(rule, "either 1990 else 1923 but 1923 then") fails Problem.not_understood
}

test "a step doesn't count from one half of an or and drop the other" {
  expect sorted_readings("after 1920 but before 1923 or 1924") == [
    "1921-01-01..1922-12-31",
    "1921-01-01..1923-12-31",
    "1924-01-01..1924-12-31",
    "1924-01-01..1924-12-31",
  ]

  expect ask(
    "shortly after between the mill fire and the flood or 1950"
  ) fails Problem.not_understood
}

test "nor does the step of any other rule, however deep the or lies" {
  rules = `
    phrase {when} roughly = {when}, within 1 year
    phrase only {when} then = {when}
    `

  pair = "only between the mill fire and the flood or 1950 then"
  inner = each(pair, "only 1960 or sometime in {pair} then")
  expect dates(rules, inner) succeeds
  expect dates(
    rules,
    each("{inner} roughly", "from {inner} on", "between 1900 and {inner}"),
  ) fails Problem.not_understood
}

test "a part isn't taken of an or if one half is a range with a rule at an end" {
  halves = "between late 1923 and early 1925 or 1950"
  expect ask("{each("late in", "the summer of")} {halves}") fails Problem.not_understood
  expect sorted_readings("a day after {halves}")
    == ["1925-05-26..1925-05-26", "1950-01-01..1950-12-31", "1951-01-01..1951-01-01"]
}

test "no step drops a half of a landmark's date" {
  expect show(dates("landmark the fair = after 1920 but before 1923 or 1924", "the fair"))
    == "1921-01-01..1924-12-31"
  expect_mistake("landmark the fair = shortly after between the mill fire and the flood or 1950")
}

test "no two-date rule is tried on a written range" {
  expect readings("between 1923 and 1925") == ["1923-01-01..1925-12-31"]
  expect ask(
    each(
      "1925 to 1923",
      "between late 1925 and early 1925",
      "1920 to the summer of March 1923",
      "late 1925 to early '23",
      "winter 1924 to Christmas 1923",
    )
  ) fails Problem.not_understood

  dash = Almanac.compile(with_village(`phrase {when} - {other} = {when} or {other}`))
  expect dash.date("spring 1923 - early 1925", march_1964).readings.size == 1
  expect dash.date("1923 - the Great War", march_1964).readings.size == 2
}

test "a landmark that's dated by an and narrows those that it names, and is cited there" {
  line = "landmark the fair = after the mill fire but before 15 November 1923"
  expect show(dates(line, "the fair")) == "1923-10-02..1923-11-14"
  expect show(dates(line, "the mill fire")) == "1923-10-01..1923-11-13"
  expect show(dates(line, "the winter after the mill fire")) == "1923-12-01..1924-02-29"

  almanac = Almanac.compile(with_village(line))
  expect evidence(almanac, "the mill fire").has(line)
  expect not evidence(almanac, "the school closed").has(line)
}

test "both halves of a landmark's date have to hold together" {
  line = "landmark the fair = between the great flood and the old flood"
  expect conflict(line) == [
    "landmark the old flood, the flood = the spring of 1912",
    "landmark the great flood, the flood = 16 March 1947",
    line,
  ]

  alone = "landmark the fair = after the mill fire but before the mill fire"
  expect conflict(alone) == [alone]
}

test "an order that contradicts a between is refused quickly, though its other end has a season" {
  set_time_limit(30s)
  (others, date, later) = each(
    ("", "between the mill fire and the summer before the school closed", "the mill fire"),
    ("landmark the fair\n", "between the fair and the winter after the fair", "the fair"),
  )

  slip: List<Text> = ["landmark the sale = {date}", "order the sale < {later}"]
  expect conflict(others + slip.join("\n")) == slip
}

test "a reading with a half from the landmark itself is set aside if another has none" {
  expect show(dates("landmark the fair = 1930 but the fair or 1923", "the fair"))
    == "1923-01-01..1923-12-31"
  expect show(dates("landmark the fair = 1930 but the fair", "the fair"))
    == "1930-01-01..1930-12-31"

  alone = "landmark the fair = 1930 but after the fair"
  expect conflict(alone) == [alone]
}

test "a half that counts from the issue is a mistake, even in a reading that's set aside" {
  expect_mistake("landmark the fair = between the mill fire and last summer")

  line = "landmark the fair = either 1923 else the fair but last summer then"
  rule = `phrase either {when} else {other} then = {when} or {other}`
  expect refusal_of(with_village("{rule}\n{line}")).statements.map(each => each.text) == [line]
}

test "a rule that misuses its second date is refused" {
  expect_mistake(
    each(
      `phrase {when} versus {other} = {when}`,
      `phrase near {other} = {other}`,
      `phrase {other} versus {when} = {when} or {other}`,
      `phrase {when} [versus] {other} = {when} and {other}`,
    )
  )
}

test "the sample's two-date rules take no reading from a phrase" (seed: u64) {
  set_time_limit(120s)
  var rng = random.new(seed)
  (without, with_them) = (one_date_village(), Almanac.compile(village))
  rules = ["", "", "in", "late", "the end of", "winter", "about", "after", "one or two years after"]
  starts = ["1923", "March 1924", "'25", "the war", "the flood"]
  for _ in 0..20 {
    sides =
      List.filled_by(2, _ => "{rules[rng.below(rules.size)]} {starts[rng.below(starts.size)]}")
    forms = [sides[0], "{sides[0]} to {sides[1]}", "between {sides[0]} and {sides[1]}"]
    phrase = "{rules[rng.below(rules.size)]} {forms[rng.below(forms.size)]}"
    before = without.date(phrase, march_1964) catch _ { continue }
    after = with_them.date(phrase, march_1964)
    for reading in before.readings { expect after.readings.has(reading) }
  }
}

// Returns the days of each reading. It's empty if no covered day fits the phrase.
fn days_by_reading(almanac: Almanac, phrase: Str) -> Set<Text> {
  answer = almanac.date(phrase, march_1964) catch Problem(:no_such_date | :outside_years) {
    return Set()
  }

  Set.of(answer.readings.map(reading => show(reading.ranges)))
}

test "halves that are worded alike give just the readings that each has by itself" (seed: u64) {
  set_time_limit(120s)
  var rng = random.new(seed)
  almanac = Almanac.compile(village)
  (has_move, has_part) = (rng.chance(0.6), rng.chance(0.6))
  halves = List.filled_by(rng.between(2, 4), _ => {
    move = pick(edit rng, ["before", "about", "shortly after", "two years after", "by"])
    part = pick(edit rng, ["late", "early in", "the end of", "the winter of", "summer"])
    start = pick(edit rng, ["1923", "'25", "the war", "the flood", "the mill fire"])
    "{if has_move { move } else { "" }} {if has_part { part } else { "in" }} {start}"
  })

  var expected = Set<Text>()
  for half in halves { expected.add_all(days_by_reading(almanac, half)) }

  Log.line("dating {halves.join(" or ")}")
  expect days_by_reading(almanac, halves.join(" or ")) == expected
}

test "an or has every reading that either half has by itself" (seed: u64) {
  set_time_limit(120s)
  var rng = random.new(seed)
  almanac = Almanac.compile(village)
  rules = ["", "", "", "in", "late", "the summer of", "before", "one or two years after"]
  starts = ["1923", "March 1924", "1925", "the Great War", "the mill fire", "next summer"]
  for _ in 0..5 {
    halves = List.filled_by(2, _ => {
      sides = List.filled_by(2, _ => "{pick(edit rng, rules)} {pick(edit rng, starts)}")
      joined = sides.join(pick(edit rng, [" or ", " to ", " but "]))
      form = pick(edit rng, [sides[0], joined, joined, "between {sides.join(" and ")}"])
      "{pick(edit rng, rules)} {form}"
    })

    alone = halves.map(half => days_by_reading(almanac, half)) catch :not_understood { continue }
    Log.line("dating {halves.join(" or ")}")
    together = days_by_reading(almanac, halves.join(" or "))
    expect alone.all(half => together.has_all(half))
  }
}

test "a damaged vocabulary is compiled or refused" (at: u16, size: u8, inserted: Text) {
  set_time_limit(120s)
  start = at % village.size
  end = min(start + size % 8, village.size)
  almanac = Almanac.compile(concat([village[..start], inserted, village[end..]])) catch refusal {
    expect refusal.statements.is_empty() == (refusal.kind is :no_years)
    return
  }

  _ = almanac.date("late in the winter after the mill fire {inserted}", march_1964) catch _ {}
}
