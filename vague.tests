import random
import ./tests/drawing { pick }
import ./tests/village {
  ask, conflict, dates, evidence, expect_mistake, lines, march_1964, one_date_village, readings,
  refusal_of, show, sorted_readings, village, with_village,
}

test "a vocabulary that can't be read is refused" {
  expect refusal_of("").kind == :no_years
  expect refusal_of("years 1850 to 1999\nnumber many").message
    == "expected = and then its meaning\n  line 2: number many"

  latin_1 = refusal_of(concat(["years 1850 to 1999\nseason f", [0xea], "te = May 1"]))
  expect latin_1.kind == :not_text and lines(latin_1.statements) == [2]
}

test "doubt carries through a landmark that's dated from another" {
  expect readings("the Christmas after the mill reopened") == ["1925-12-24..1925-12-26"]
  expect readings("the chapel bell cracked") == ["1925-06-02..1931-08-30"]

  // There were two floods, and "a year after" is either about twelve months or the next year.
  expect readings("the new bridge") == ["1912-09-01..1913-12-31 1947-09-16..1948-12-31"]
}

test "a name that two landmarks share gives a reading for each" {
  answer = ask("the summer after the flood", Issue { year: 1930 })
  expect answer.readings.map(reading => (show(reading.ranges), reading.is_after_issue))
    == [("1912-06-01..1912-08-31", false), ("1947-06-01..1947-08-31", true)]
}

test "a landmark's step cites the statements that its days rest on" {
  almanac = Almanac.compile(with_village("landmark fair = before 1900\nlandmark sale = after 1900"))
  expect evidence(almanac, "the mill reopened") == [
    "landmark the mill reopened = two summers after the mill fire",
    "landmark the mill fire, the mill burned = October 1923 to January 1924",
  ]

  expect evidence(almanac, "the school closed") == [
    "landmark the school closed = 1930 to 1932",
    "landmark the bus came = the autumn after the school closed",
    "landmark the bus came = before 1932",
  ]

  expect evidence(almanac, "the fair") == ["landmark fair = before 1900", "years 1840 to 1999"]
  expect evidence(almanac, "the sale") == ["landmark sale = after 1900", "years 1840 to 1999"]
}

test "a landmark cites the covered years if they limit it, even away from their edges" {
  vocabulary = each(
    "landmark fair = a few summers after 1996",
    "landmark sale\nlandmark fair\nlandmark feast\norder sale < fair < feast",
  )

  expect evidence(Almanac.compile(with_village(vocabulary)), "the fair").has("years 1840 to 1999")
}

test "an impossible order is refused, with just the statements that conflict" {
  expect conflict("order the great flood < the old flood") == [
    "landmark the old flood, the flood = the spring of 1912",
    "landmark the great flood, the flood = 16 March 1947",
    "order the great flood < the old flood",
  ]

  // This also conflicts with the two landmarks' dates, but a refusal names one conflict.
  expect conflict("order the school closed < the mill burned") == [
    "landmark the mill reopened = two summers after the mill fire",
    "order the mill reopened < the chapel bell cracked < the school closed",
    "order the school closed < the mill burned",
  ]

  expect conflict("landmark fair\nlandmark sale = soon after the fair\norder sale < fair")
    == ["landmark sale = soon after the fair", "order sale < fair"]
  expect conflict("landmark a = 4 May 1920\nlandmark b = 4 May 1920\norder a < b").size == 3
}

test "two datings that disagree are refused quickly, however much is dated from them" {
  set_time_limit(120s)
  steps = ["the winter after", "two summers before", "shortly after", "a year after"]
  others = List.filled_by(200, at => "landmark e{at} = {steps[at % 4]} the fair\n").join("")
  both: List<Text> = [
    "landmark sale = ten days after the fair",
    "landmark sale = eleven days after the fair",
  ]
  expect conflict("landmark fair\n{others}{both.join("\n")}") == both
}

test "every pair in a long order has to hold" {
  late = each(0..7)
  dated =
    List.filled_by(8, at => "landmark e{at} = {1900 + 2 * at + if at == late { 3 } else { 0 }}")
  order = "order e0 < e1 < e2 < e3 < e4 < e5 < e6 < e7"
  expect conflict("{dated.join("\n")}\n{order}") == [dated[late], dated[late + 1], order]
}

test "a name in an order is the landmark's whose first name it is, or else the only one's" {
  vocabulary = """
    landmark sale, market = 1900
    landmark fair, market = 1910
    landmark feast, supper
    landmark feast, supper = before 1912
    order fair < supper
    """

  expect show(dates(vocabulary, "the feast")) == "1910-01-02..1911-12-31"
  expect refusal_of(with_village(vocabulary + "\nlandmark sale, fair")).statements
      .map(each => each.text)
    == ["landmark fair, market = 1910"]
}

test "a landmark can't be dated by its second name" {
  line = "landmark the mill burned = 1950"
  expect_mistake(line)
  expect refusal_of(with_village(line)).message.contains("mill fire")

  if_first = refusal_of(concat([line, "\n", village]))
  expect if_first.kind == :mistake and lines(if_first.statements) == [1]
  expect if_first.message.contains("mill fire")

  expect_mistake("landmark the flood = 1927")
}

test "another landmark may share a second name" {
  almanac = Almanac.compile(with_village("landmark the third flood, the flood = 1927"))
  expect almanac.date("the flood", march_1964).readings.size == 3
}

test "a statement may be impossible by itself" {
  text = each(
    "order the old flood < the old flood",
    "landmark fair = a week after the fair",
    "landmark fair = 1066",
    "landmark fair = the summer of March 1923",
  )

  expect refusal_of(with_village(text)).message
    .starts_with("this statement can't be true in the years 1840 to 1999\n")
  expect conflict(text) == [text]
}

test "a statement with two readings is only refused if both are impossible" {
  extra = "landmark fair = before the flood\nlandmark fair = "
  expect show(Almanac.compile(with_village(extra + "1930")).date("the fair", march_1964).ranges)
    == "1930-01-01..1930-12-31"
  expect conflict(extra + "1950").size == 4
}

test "a landmark keeps each reading of its date, whatever they start from" {
  expect show(dates("landmark fair = during the war", "the fair"))
    == "1914-08-04..1918-11-11 1939-09-03..1945-09-02"
  expect show(dates("period the flood = 1953\nlandmark fair = during the flood", "the fair"))
    == "1912-03-01..1912-05-31 1947-03-16..1947-03-16 1953-01-01..1953-12-31"
}

test "a landmark that's named after its date isn't dated from itself" {
  almanac = Almanac.compile(with_village("landmark wet harvest, harvest 1921 = harvest 1921"))
  expect show(almanac.date("the wet harvest", march_1964).ranges) == "1921-08-15..1921-10-10"
}

test "a landmark or an order that can't be read is refused" {
  text = each(
    "landmark fair =",
    "landmark fair = after the mill fyre",
    "landmark fair = last summer",
    "order the mill fire",
    "order the mill fire <= the school closed",
    "order the mill fire < the school closed = 1931",
    "order the mill fire < the fair",
    "order the mill fire < the flood",
    "order the mill fire < the twenties",
  )

  expect_mistake(text)
}

// Returns the text with an unknown word put in at each place, and in place of each word.
fn with_stray_word(text: Str) -> List<Text> {
  words = text.words().map(word => Text(word))
  var found = List<Text>()
  for at in 0..=words.size {
    for end in at..=min(at + 1, words.size) {
      found.push("{words[..at].join(" ")} hardly {words[end..].join(" ")}".trim())
    }
  }

  found
}

test "no word of a phrase is passed over" {
  phrase = each(
    "between 4th of July 1921 and October 1923",
    "July 4 1921 to 1923-24",
    "twenty one or twenty two winters before mill fire",
    "a couple of weeks after early in last summer",
    "autumn that school closed",
  )

  almanac = Almanac.compile(village)
  expect almanac.date(phrase, march_1964) succeeds
  for spoiled in with_stray_word(phrase) {
    expect almanac.date(spoiled, march_1964) fails Problem.not_understood
  }
}

test "no word of a definition is passed over" {
  (head, value) = each(
    ("season thaw =", "1st of March to April 4"),
    ("number some =", "two to twenty one"),
    ("part most =", "0 to 3/4"),
    ("period boom =", "between 1921 and May 1923"),
    ("landmark fair =", "two summers after mill fire"),
    ("order", "old flood < mill fire < school closed < great flood"),
    ("phrase once =", "issue , after , before , part late , same summer , next 1 to 2 winters"),
    ("phrase once =", "issue , previous 1 winter , forward 1 day , back 1 week , within 1 year"),
    (`phrase {part} {number} {season} {when} =`, `{when} , next {number} {season} , {part}`),
  )

  expect Almanac.compile(with_village("{head} {value}")) succeeds
  for spoiled in with_stray_word(value) { expect_mistake("{head} {spoiled}") }
}

test "a fraction isn't taken for a range" {
  expect ask("1/2 year after the mill fire") fails Problem.not_understood
  expect_mistake("number half a = 1/2")
  expect readings("1923/07/04") == ["1923-07-04..1923-07-04"]
}

test "a decimal point or a footnote's mark doesn't make another number" {
  expect ask(
    each(".5 years after the mill fire", "the winter of 1923-4¹", "July 1², 1923")
  ) fails Problem.not_understood
  expect_mistake("number half a = .5")
  expect readings(each("c.1923", "c...1923", "(c).1923")) == ["1922-01-01..1924-12-31"]
  expect readings("4ᵗʰ July １９２３") == ["1923-07-04..1923-07-04"]
}

test "a day of the month isn't a count of years" {
  phrase = each(
    "the 11 November after the Great War",
    "on the 25 December before the great flood",
    "4 or 5 July after the mill fire",
  )

  expect ask(phrase) fails Problem.not_understood
}

test "a day of the month may be a season's name, and any other season may be counted in digits" {
  almanac = Almanac.compile(with_village("season 11 November = November 11 to November 11"))
  answer = almanac.date("the 11 November after the Great War", march_1964)
  expect answer.readings.map(reading => show(reading.ranges)) == ["1919-11-11..1919-11-11"]
  expect readings("2 summers after the mill fire") == ["1925-06-01..1925-08-31"]
}

test "a range with a short year may run past the covered years" {
  expect show(dates("period the panic = 1837 to '39", "the summer after the panic"))
    == "1840-06-01..1840-08-31"
  expect readings("'95 to '05") == ["1895-01-01..1905-12-31", "1995-01-01..1999-12-31"]
  expect readings("between '38 and '42") == ["1840-01-01..1842-12-31", "1938-01-01..1942-12-31"]
}

test "a pattern may have a hyphen beside a slot" {
  expect show(dates(`phrase ante-{when} = {when}, before`, "ante-1923")) == "1840-01-01..1922-12-31"
  expect show(dates(`phrase {when}-ish = {when}, within 1 year`, "1923-ish"))
    == "1922-01-01..1924-12-31"
}

test "a dash that joins nothing is a word of its pattern" {
  rules = "phrase \{when}- = \{when}, after\nphrase -\{when} = \{when}, before"
  expect show(dates(rules, "1923-")) == "1924-01-01..1999-12-31"
  expect show(dates(rules, "-1923")) == "1840-01-01..1922-12-31"
  expect show(dates(rules, "1923")) == "1923-01-01..1923-12-31"
  expect dates(`phrase {when}- or so = {when}, after`, "1923 or so") fails Problem.not_understood
  expect show(dates(`phrase {when}-[present] = {when}, after`, each("1923-", "1923 - present")))
    == "1924-01-01..1999-12-31"
}

test "a comment ends with its line, whatever ends that" {
  end = each("\n", "\r\n", "\r")
  text = "years 1850 to 1999{end}# Ours{end}{end}landmark fire{end}order fire < fire{end}"
  expect lines(refusal_of(text).statements) == [5]
  expect lines(refusal_of(concat([text, [0xea]])).statements) == [6]
}

test "a # can't swallow a date, or turn a comment into words" {
  line = each(
    "landmark School # 2 closed = 1923",
    "landmark the C# bell rang = 1923",
    "ignore our #not these",
  )

  expect_mistake(line)
  message = refusal_of(with_village(line)).message
  expect message.contains("a space on each side") and message.contains("School #2")
}

test "a line may have both a numbered name and a comment that begins with a digit" {
  line = "landmark School #2 closed = 1923 # 2 sources agree"
  expect show(dates(line, "School #2 closed")) == "1923-01-01..1923-12-31"
}

test "a landmark's line that lacks the = before its date is refused, with how to mend it" {
  line = each(
    "landmark the bus came: 1950",
    "landmark the bus came: after the great flood",
    "landmark the fair 1923",
    "landmark the fair, 1923",
  )

  expect_mistake(line)
  expect refusal_of(with_village(line)).message.starts_with("put = before")
}

test "a year after a comma isn't taken as a name, and the refusal says how to mend it" {
  line = each(
    "landmark the storm of July 4, 1923 = 4 July 1923",
    "period the siege of May 4, 1923 = May 1923",
  )

  expect_mistake(line)
  expect refusal_of(with_village(line)).message.contains("leave out the comma")
}

test "a name may have a number, a dated name a year, and a comment anything" {
  line = each("landmark School #2 closed", "landmark the fair # to check: 1923?")
  expect Almanac.compile(with_village(line)) succeeds

  almanac = Almanac.compile(with_village("landmark the storm of July 4 1923 = 4 July 1923"))
  expect show(almanac.date("the storm of July 4, 1923", march_1964).ranges)
    == "1923-07-04..1923-07-04"
  expect almanac.date("1923", march_1964).readings.size == 1
}

test "a scrap of a statement isn't skipped" {
  expect_mistake(each("?", "x", "=", "= 1923", "order", "landmark"))
  expect_mistake(`phrase {number} days off = issue, back {number} to 9 days`)
  expect refusal_of("years 1850 to 1999 = 150").kind == :mistake
}

test "a landmark may lie inside the part that it came before" {
  extra = "landmark the hall opened = before the end of the Great War\nlandmark the hall opened = "
  almanac = Almanac.compile(with_village(extra + "1918"))
  expect show(almanac.date("the hall opened", march_1964).ranges) == "1918-01-01..1918-11-10"
  expect conflict(extra + "1919") == [
    "landmark the hall opened = before the end of the Great War",
    "landmark the hall opened = 1919",
  ]
}

test "a landmark two years after 1923 may be in March 1925" {
  both = "landmark the hall opened = two years after 1923\nlandmark the hall opened = March 1925"
  expect show(dates(both, "the hall opened")) == "1925-03-01..1925-03-31"
}

test "a range may begin with a part or a season, and keeps its other readings" {
  expect sorted_readings(each("late 1923 to 1925", "late 1923 – 1925", "late '23 to '25"))
    == ["1923-08-07..1925-12-31", "1924-10-19..1925-12-31"]
  expect sorted_readings("Christmas 1923 to March 1924")
    == ["1923-12-24..1923-12-26", "1923-12-24..1924-03-31"]
}

test "a range runs from the first day that it could begin on to the last that it could end on" {
  expect readings("late 1923 to early 1925") == ["1923-08-07..1925-05-25"]
  expect readings("between spring 1923 and autumn 1925") == ["1923-03-01..1925-11-30"]
  expect readings("winter 1923 to spring 1925") == ["1922-12-01..1925-05-31"]
  expect ask("late 1925 to early 1925") fails Problem.not_understood

  // With a two-date rule for "to", this may also run from the summer after late 1923.
  phrase = "the summer after late 1923 to early 1925"
  expect one_date_village().date(phrase, march_1964).readings.map(each => show(each.ranges))
    == ["1925-06-01..1925-08-31"]
  expect readings(phrase) == ["1924-06-01..1925-05-25", "1925-06-01..1925-08-31"]
}

test "1923-25 is one date, and the winter of 1923 to 1924 one winter" {
  expect readings("late 1923-25") == ["1924-10-19..1925-12-31"]
  expect readings(each("the winter of 1923 to 1924", "winter '23 - '24"))
    == ["1923-12-01..1924-02-29"]
  expect readings("late in the winter of 1923 to 1924") == ["1924-01-25..1924-02-29"]
}

test "a range cites the statements that were used at both ends" {
  [step] = ask("late 1923 to early 1925").readings[0].steps else panic("one step")
  expect step.kind == :written_date and step.words == "late 1923 to early 1925"
  expect step.statements.map(statement => statement.text) == [
    `phrase {part} [in|of] {when} = {when}, {part}`,
    "part late, end = 3/5 to 1",
    "part early, beginning, start = 0 to 2/5",
  ]
}

test "each meaning of a range's end gives a reading" {
  expect sorted_readings("the end of 1923 to early 1925")
    == ["1923-08-07..1925-05-25", "1923-12-31..1925-05-25"]
  expect ask("1923 to the end of 1925").readings.map(each => lines(each.steps[0].statements))
    == [[50, 36], [50, 40]]
  expect sorted_readings("late '95 to early '05")
    == ["1895-08-07..1905-05-25", "1995-08-07..1999-12-31"]
}

test "a range that needs no rule at its ends is one reading, and may have a part taken of it" {
  [plain] = ask("1923 to March 1924").readings else panic("one reading")
  expect plain.steps.map(step => step.statements.size) == [0]
  expect readings("1923 to 9999-00") == ["1923-01-01..1999-12-31"]
  expect readings("in 1923 to 1925") == ["1923-01-01..1925-12-31"]
  expect readings("the summer of sometime in 1923 to March 1924").has("1923-06-01..1923-08-31")
}

test "a name with the same days doesn't hide a range's end" {
  expect show(dates("period spring 1923 = March 1923 to May 1923", "spring 1923 to early 1925"))
    == "1923-03-01..1925-05-25"
}

test "an end's own rule may have the words that join a range" {
  rule = `phrase (close to|now and then in) {part} {when} = {when}, {part}`
  phrase = each(
    "close to late 1923 to close to early 1925",
    "between now and then in late 1923 and now and then in early 1925",
  )

  expect show(dates(rule, phrase)) == "1923-08-07..1925-05-25"
}

test "a range's end is a part or a season of one written date, and has a day" {
  phrase = each(
    "1923 to about 1925",
    "1910 to the end of the Great War",
    "1910 to the winter that the mill burned",
    "1960 to last summer",
    "1920 to the summer of March 1923",
    "1920 to summer late 1923",
    "1920 to early 1923 to 1925",
    "late 1925 to early '23",
    "winter 1924 to Christmas 1923",
  )

  expect one_date_village().date(phrase, march_1964) fails Problem.not_understood
  expect_mistake("period the boom = late 1923 to 1925")
}

test "a long phrase with many ways to cut it into a range is read quickly" {
  expect ask("late 1923 to ".repeat(200) + "1925") fails Problem.not_understood
  expect ask("the end of ".repeat(40) + "1923 to 1925") succeeds
}

test "a landmark of late 1923 to 1925 may be in late 1923" {
  both = "landmark the hall opened = late 1923 to 1925\nlandmark the hall opened = 1923"
  expect show(dates(both, "the hall opened")) == "1923-08-07..1923-12-31"
}

test "a landmark that's named after its own range is dated by that range" {
  line = "landmark the drought, late 1923 to early 1925 = late 1923 to early 1925"
  expect show(dates(line, "the drought")) == "1923-08-07..1925-05-25"
}

test "a dash between two parts or two months doesn't take one of the other" {
  phrase = each(
    "the mid-late twenties",
    "early–mid 1920s",
    "October-November 1923 or March 1924",
    "June–July 1923 to March 1925",
  )

  expect ask(phrase) fails Problem.not_understood
}

test "a landmark's date with a dash between two months is a mistake, and not a conflict" {
  expect_mistake("landmark the fair = March–April 1923")
}

test "a name may have a dash between two parts" {
  almanac = Almanac.compile(with_village("part early-mid = 0 to 7/10"))
  expect almanac.date("the early-mid twenties", march_1964).readings.map(each => show(each.ranges))
    == ["1920-01-01..1926-12-31"]
}

test "a dash between two whole years makes a range, with or without spaces" {
  expect sorted_readings("late 1923–1925") == ["1923-08-07..1925-12-31", "1924-10-19..1925-12-31"]
  expect readings("the winter of 1923–1924") == ["1923-12-01..1924-02-29"]
}

test "any other dash without spaces only joins its words" {
  expect readings("mid-October 1923") == ["1923-10-10..1923-10-22"]
  expect readings("late-summer 1923") == ["1923-07-25..1923-08-31"]
  expect readings(each("late 1923-25", "late 1923/1925")) == ["1924-10-19..1925-12-31"]
  expect readings("1000-2000 days after 1923") == ["1926-09-26..1929-06-22"]
}

test "each reading of either half of an or is a reading of the whole" {
  expect readings("1923 or 1924") == ["1923-01-01..1923-12-31", "1924-01-01..1924-12-31"]
  expect sorted_readings("the summer of 1923 or 1924")
    == ["1923-06-01..1923-08-31", "1924-01-01..1924-12-31", "1924-06-01..1924-08-31"]
  expect readings("the flood or the war").size == 4
  expect readings(each("1923 or 2050", "1923 or 1923")) == ["1923-01-01..1923-12-31"]
  expect ask(each("1923 or the picnic", "the picnic or 1923")) fails Problem.not_understood
  expect ask("1066 or 2050") fails Problem.outside_years
}

test "a rule counts from an or just as from that half" {
  half = each("the twenties", "the end of the Great War", "the mill fire", "late 1923 to 1925")
  rule = each("shortly after", "two years before", "early in", "the winter of")

  // These rules enclose the half, so that the words can't be grouped in any other way.
  vocabulary = """
    phrase either \{when} else \{other} then = \{when} or \{other}
    phrase only \{when} then = \{when}
    """

  expect dates(vocabulary, "{rule} either 1066 else {half} then")
    == dates(vocabulary, "{rule} only {half} then")
}

test "an or isn't a plain date" {
  expect sorted_readings("summer 1923 or 1924")
    == ["1923-06-01..1923-08-31", "1924-01-01..1924-12-31"]
}

test "an or lists the steps of its own half, and then the rule's" {
  rule = `phrase either {when} else {other} = {when} or {other}, forward 1 day`
  answer = Almanac.compile(with_village(rule)).date("either in 1923 else the Great War", march_1964)
  whole = "either in 1923 else great war"
  expect answer.readings.map(each => each.steps.map(step => (step.words, show(step.ranges)))) == [
    [
      ("1923", "1923-01-01..1923-12-31"),
      ("in 1923", "1923-01-01..1923-12-31"),
      (whole, "1923-01-01..1923-12-31"),
    ],
    [("great war", "1914-08-04..1918-11-11"), (whole, "1918-11-12..1918-11-12")],
  ]

  expect answer.readings[1].steps[1].statements.map(statement => statement.text) == [rule]
}

test "twenty years joined by or are twenty readings" {
  set_time_limit(5s)
  years = List.filled_by(20, at => "{1901 + at}")
  expect sorted_readings(years.join(" or ")) == years.map(year => "{year}-01-01..{year}-12-31")
}

test "twenty years joined by or are read quickly with words before them too" {
  set_time_limit(30s)
  years = List.filled_by(20, at => "{1901 + at}")
  expect sorted_readings("late {years.join(" or late ")}")
    == years.map(year => "{year}-08-07..{year}-12-31")
  expect readings("shortly after the summer of {years.join(" or ")}").size == 1 + 19 * 3
}

test "a landmark may be dated by an or" {
  both = "landmark the fair = 1923 or 1925\norder the mill reopened < the fair"
  expect show(dates(both, "the fair")) == "1925-06-02..1925-12-31"
  expect_mistake("landmark the fair = 1923 or last summer")
}

test "the first half's words aren't put on top of the second half's" {
  expect sorted_readings("before the Great War or after the Second War")
    == ["1840-01-01..1914-08-03", "1945-09-03..1999-12-31"]
  expect sorted_readings("two years after the mill fire or three years after the mill fire")
    == ["1925-04-01..1926-07-31", "1926-04-01..1927-07-31"]
  expect sorted_readings("about 1923 or about 1930")
    == ["1922-01-01..1924-12-31", "1929-01-01..1931-12-31"]
  expect sorted_readings(each("late 1923 or early 1924", "late in 1923 or early in 1924"))
    == ["1923-08-07..1923-12-31", "1924-01-01..1924-05-25"]
}

test "each of several rules that lead into an or is held to that" {
  expect sorted_readings("shortly before the end of the Great War or shortly after the mill fire")
    == ["1916-08-31..1918-11-10", "1918-05-15..1918-11-10", "1923-10-02..1924-07-29"]
}

test "the same words lead into an or that's the first half of another" {
  late = each("late", "late in", "late sometime in")
  expect sorted_readings("{late} 1901 or {late} 1902 or {late} 1903")
    == ["1901-08-07..1901-12-31", "1902-08-07..1902-12-31", "1903-08-07..1903-12-31"]
  expect sorted_readings("before 1910 or after 1930 or 1935") == [
    "1840-01-01..1909-12-31",
    "1931-01-01..1999-12-31",
    "1935-01-01..1935-12-31",
    "1936-01-01..1999-12-31",
  ]
}

test "a landmark that's dated by an or has no day that neither half means" {
  line = "landmark the fair = before the Great War or after the Second War"
  expect show(dates(line, "the fair")) == "1840-01-01..1914-08-03 1945-09-03..1999-12-31"
  expect conflict("{line}\nlandmark the fair = 1925") == [line, "landmark the fair = 1925"]
}

test "leading words apply to a whole or unless just its second half has their kind of step" {
  expect sorted_readings("shortly after the mill fire or the summer of 1925")
    == ["1923-10-02..1924-07-29", "1925-06-01..1925-08-31", "1925-09-01..1926-02-27"]
  expect sorted_readings("late in the summer of 1923 or the spring of 1924")
    == ["1923-07-25..1923-08-31", "1924-03-01..1924-05-31", "1924-04-25..1924-05-31"]
}

test "a half has the steps of an and, and of a grouping that repeats another's reading" {
  expect sorted_readings("late 1923 or October 1924")
    == ["1923-08-07..1923-12-31", "1924-10-01..1924-10-31"]

  // No step can count from the only reading of the second half that has a step.
  name = "period between the Great War and the Second War = 1919 to 1938"
  expect show(dates(name, "after 1950 or between the Great War and the Second War"))
    == "1914-08-04..1945-09-02 1951-01-01..1999-12-31"
}

test "steps from the issue, and those at a range's ends, aren't a half's" {
  found = readings("shortly before the great flood or last Christmas")
  expect found.size == 5 and found.count(each => each == "1963-06-27..1963-12-23") == 2
  expect readings("shortly before the great flood or just after last Christmas").size == 3
  expect sorted_readings("a day after 1950 or between late 1923 and early 1925")
    == ["1923-08-07..1925-05-25", "1925-05-26..1925-05-26", "1951-01-01..1951-01-01"]
}

test "only a one-date rule that ends with its date leads into an or" {
  expect sorted_readings("from 1950 or the summer after the great flood on")
    == ["1947-06-01..1999-12-31", "1950-01-01..1999-12-31"]

  found = readings("between the mill fire and 1930 or the summer after the great flood")
  expect found.size == 5 and found.has("1923-10-02..1947-05-31")
}

test "no words lead into an or that has a word of its own first" {
  almanac = Almanac.compile(with_village(`phrase either {when} or {other} = {when} or {other}`))
  phrase = "shortly after either the mill fire or the summer after the great flood"
  expect almanac.date(phrase, march_1964).readings.map(reading => show(reading.ranges))
    == ["1923-10-02..1924-07-29", "1947-09-01..1948-02-27"]
}

test "an and has the days that both halves have" {
  expect readings("after the mill fire {each("but", "and")} before the school closed")
    == ["1923-10-02..1931-08-30"]
  expect readings("shortly after the mill fire but before 1924") == ["1923-10-02..1923-12-31"]
  expect readings("one winter between the mill fire and the mill reopened")
    == ["1923-12-01..1924-02-29 1924-12-01..1925-02-28"]
  expect readings("from 1923 to 1925") == ["1923-01-01..1925-12-31"]
  expect readings("from 1960 until this summer") == ["1960-01-01..1964-08-31"]
  expect ask("after the school closed but before the mill fire") fails Problem.no_such_date
  expect ask("after 2000 but before 2050") fails Problem.outside_years
  expect ask("after 1923 but before the picnic") fails Problem.not_understood
}

test "each half of a phrase is dated by itself" {
  expect readings("after the mill fire but before the mill fire") == ["1923-10-02..1924-01-30"]
  expect readings("from '95 to '05") == ["1895-01-01..1905-12-31"]
}

test "an and lists the steps of both halves, and then the rule's" {
  steps = ask("after the mill fire but before the school closed").readings[0].steps
  expect steps.map(step => (step.kind, step.words, show(step.ranges))) == [
    (:landmark, "mill fire", "1923-10-01..1924-01-31"),
    (:rule, "after mill fire", "1923-10-02..9999-12-31"),
    (:landmark, "school closed", "1930-01-01..1931-08-31"),
    (:rule, "before school closed", "0000-01-01..1931-08-30"),
    (:rule, "after mill fire but before school closed", "1923-10-02..1931-08-30"),
  ]

  expect steps[4].statements.map(statement => statement.text)
    == [`phrase {when} but {other} = {when} and {other}`]
  expect ask("from 1990 to 2005").readings[0].steps[2..].map(step => (step.kind, show(step.ranges)))
    == [(:rule, "1990-01-01..2005-12-31"), (:covered_years, "1990-01-01..1999-12-31")]
}

test "each pairing of the halves' readings is a reading, if it has a day" {
  expect readings("between the Great War and the Second War")
    == ["1918-11-12..1939-09-02", "1914-08-04..1945-09-02"]
  expect readings("{each("", "sometime in")} between the mill fire and the flood")
    == ["1923-10-02..1947-03-15", "1923-10-01..1947-03-16"]
  expect readings("1910 to the end of the Great War")
    == ["1910-01-01..1918-11-11", "1910-01-01..1918-11-11"]
  expect readings("1923 to the end of 1925 but after 1923")
    == ["1924-01-01..1925-12-31", "1924-01-01..1925-12-31"]
}

test "the same pieces are one reading, however they're grouped or ordered" {
  expect readings("in the twenties but after the mill fire but before the mill reopened")
    == ["1923-10-02..1925-08-30"]
  expect sorted_readings("the nineties but the nineties")
    == ["1890-01-01..1899-12-31", "1990-01-01..1999-12-31"]

  // The century with the decade is the same as the decade with the century.
  expect sorted_readings("the 1900s but the 1900s")
    == ["1900-01-01..1909-12-31", "1900-01-01..1909-12-31", "1900-01-01..1999-12-31"]
  expect readings(List.filled_by(20, at => "after {1901 + at}").join(" but "))
    == ["1921-01-01..1999-12-31"]
}

test "no step counts from an and" {
  rule = each("shortly after", "early in", "the summer", "by", "1900 until", "about sometime in")
  expect ask("{rule} between the mill fire and the flood") fails Problem.not_understood
}

test "an or needs a reading from each half" {
  rule = `phrase either {when} else {other} then = {when} or {other}, after`
  expect show(dates(rule, "either 1923 but 1923 else 1990 then"))
    == "1923-01-01..1923-12-31 1991-01-01..1999-12-31"
  expect dates(rule, "either 1990 else 1923 but 1923 then") fails Problem.not_understood
}

test "a step doesn't count from one half of an or and drop the other" {
  expect sorted_readings("after 1920 but before 1923 or 1924") == [
    "1921-01-01..1922-12-31",
    "1921-01-01..1923-12-31",
    "1924-01-01..1924-12-31",
    "1924-01-01..1924-12-31",
  ]

  expect ask(
    "shortly after between the mill fire and the flood or 1950"
  ) fails Problem.not_understood
}

test "nor does the step of any other rule, however deep the or lies" {
  rules = `
    phrase {when} roughly = {when}, within 1 year
    phrase only {when} then = {when}
    `

  pair = "only between the mill fire and the flood or 1950 then"
  inner = each(pair, "only 1960 or sometime in {pair} then")
  expect dates(rules, inner) succeeds
  expect dates(
    rules,
    each("{inner} roughly", "from {inner} on", "between 1900 and {inner}"),
  ) fails Problem.not_understood
}

test "a part isn't taken of an or if one half is a range with a rule at an end" {
  halves = "between late 1923 and early 1925 or 1950"
  expect ask("{each("late in", "the summer of")} {halves}") fails Problem.not_understood
  expect sorted_readings("a day after {halves}")
    == ["1925-05-26..1925-05-26", "1950-01-01..1950-12-31", "1951-01-01..1951-01-01"]
}

test "no step drops a half of a landmark's date" {
  expect show(dates("landmark the fair = after 1920 but before 1923 or 1924", "the fair"))
    == "1921-01-01..1924-12-31"
  expect_mistake("landmark the fair = shortly after between the mill fire and the flood or 1950")
}

test "no two-date rule is tried on a written range" {
  expect readings("between 1923 and 1925") == ["1923-01-01..1925-12-31"]
  expect ask(
    each(
      "1925 to 1923",
      "between late 1925 and early 1925",
      "1920 to the summer of March 1923",
      "late 1925 to early '23",
      "winter 1924 to Christmas 1923",
    )
  ) fails Problem.not_understood

  dash = Almanac.compile(with_village(`phrase {when} - {other} = {when} or {other}`))
  expect dash.date("spring 1923 - early 1925", march_1964).readings.size == 1
  expect dash.date("1923 - the Great War", march_1964).readings.size == 2
}

test "a landmark that's dated by an and narrows those that it names, and is cited there" {
  line = "landmark the fair = after the mill fire but before 15 November 1923"
  expect show(dates(line, "the fair")) == "1923-10-02..1923-11-14"
  expect show(dates(line, "the mill fire")) == "1923-10-01..1923-11-13"
  expect show(dates(line, "the winter after the mill fire")) == "1923-12-01..1924-02-29"

  almanac = Almanac.compile(with_village(line))
  expect evidence(almanac, "the mill fire").has(line)
  expect not evidence(almanac, "the school closed").has(line)
}

test "both halves of a landmark's date have to hold together" {
  line = "landmark the fair = between the great flood and the old flood"
  expect conflict(line) == [
    "landmark the old flood, the flood = the spring of 1912",
    "landmark the great flood, the flood = 16 March 1947",
    line,
  ]

  alone = "landmark the fair = after the mill fire but before the mill fire"
  expect conflict(alone) == [alone]
}

test "an order that contradicts a between is refused quickly, though its other end has a season" {
  set_time_limit(30s)
  (others, date, later) = each(
    ("", "between the mill fire and the summer before the school closed", "the mill fire"),
    ("landmark the fair\n", "between the fair and the winter after the fair", "the fair"),
  )

  slip: List<Text> = ["landmark the sale = {date}", "order the sale < {later}"]
  expect conflict(others + slip.join("\n")) == slip
}

test "a reading with a half from the landmark itself is set aside if another has none" {
  expect show(dates("landmark the fair = 1930 but the fair or 1923", "the fair"))
    == "1923-01-01..1923-12-31"
  expect show(dates("landmark the fair = 1930 but the fair", "the fair"))
    == "1930-01-01..1930-12-31"

  alone = "landmark the fair = 1930 but after the fair"
  expect conflict(alone) == [alone]
}

test "a half that counts from the issue is a mistake, even in a reading that's set aside" {
  expect_mistake("landmark the fair = between the mill fire and last summer")

  line = "landmark the fair = either 1923 else the fair but last summer then"
  rule = `phrase either {when} else {other} then = {when} or {other}`
  expect refusal_of(with_village("{rule}\n{line}")).statements.map(each => each.text) == [line]
}

test "a rule that misuses its second date is refused" {
  expect_mistake(
    each(
      `phrase {when} versus {other} = {when}`,
      `phrase near {other} = {other}`,
      `phrase {other} versus {when} = {when} or {other}`,
      `phrase {when} [versus] {other} = {when} and {other}`,
    )
  )
}

test "the sample's two-date rules take no reading from a phrase" (seed: u64) {
  set_time_limit(120s)
  var rng = random.new(seed)
  (without, with_them) = (one_date_village(), Almanac.compile(village))
  rules = ["", "", "in", "late", "the end of", "winter", "about", "after", "one or two years after"]
  starts = ["1923", "March 1924", "'25", "the war", "the flood"]
  for _ in 0..20 {
    sides =
      List.filled_by(2, _ => "{rules[rng.below(rules.size)]} {starts[rng.below(starts.size)]}")
    forms = [sides[0], "{sides[0]} to {sides[1]}", "between {sides[0]} and {sides[1]}"]
    phrase = "{rules[rng.below(rules.size)]} {forms[rng.below(forms.size)]}"
    before = without.date(phrase, march_1964) catch _ { continue }
    after = with_them.date(phrase, march_1964)
    for reading in before.readings { expect after.readings.has(reading) }
  }
}

// Returns the days of each reading. It's empty if no covered day fits the phrase.
fn days_by_reading(almanac: Almanac, phrase: Str) -> Set<Text> {
  answer = almanac.date(phrase, march_1964) catch Problem(:no_such_date | :outside_years) {
    return Set()
  }

  Set.of(answer.readings.map(reading => show(reading.ranges)))
}

test "halves that are worded alike give just the readings that each has by itself" (seed: u64) {
  set_time_limit(120s)
  var rng = random.new(seed)
  almanac = Almanac.compile(village)
  (has_move, has_part) = (rng.chance(0.6), rng.chance(0.6))
  halves = List.filled_by(rng.between(2, 4), _ => {
    move = pick(edit rng, ["before", "about", "shortly after", "two years after", "by"])
    part = pick(edit rng, ["late", "early in", "the end of", "the winter of", "summer"])
    start = pick(edit rng, ["1923", "'25", "the war", "the flood", "the mill fire"])
    "{if has_move { move } else { "" }} {if has_part { part } else { "in" }} {start}"
  })

  var expected = Set<Text>()
  for half in halves { expected.add_all(days_by_reading(almanac, half)) }

  Log.line("dating {halves.join(" or ")}")
  expect days_by_reading(almanac, halves.join(" or ")) == expected
}

test "an or has every reading that either half has by itself" (seed: u64) {
  set_time_limit(120s)
  var rng = random.new(seed)
  almanac = Almanac.compile(village)
  rules = ["", "", "", "in", "late", "the summer of", "before", "one or two years after"]
  starts = ["1923", "March 1924", "1925", "the Great War", "the mill fire", "next summer"]
  for _ in 0..5 {
    halves = List.filled_by(2, _ => {
      sides = List.filled_by(2, _ => "{pick(edit rng, rules)} {pick(edit rng, starts)}")
      joined = sides.join(pick(edit rng, [" or ", " to ", " but "]))
      form = pick(edit rng, [sides[0], joined, joined, "between {sides.join(" and ")}"])
      "{pick(edit rng, rules)} {form}"
    })

    alone = halves.map(half => days_by_reading(almanac, half)) catch :not_understood { continue }
    Log.line("dating {halves.join(" or ")}")
    together = days_by_reading(almanac, halves.join(" or "))
    expect alone.all(half => together.has_all(half))
  }
}

test "a damaged vocabulary is compiled or refused" (at: u16, size: u8, inserted: Text) {
  set_time_limit(120s)
  start = at % village.size
  end = min(start + size % 8, village.size)
  almanac = Almanac.compile(concat([village[..start], inserted, village[end..]])) catch refusal {
    expect refusal.statements.is_empty() == (refusal.kind is :no_years)
    return
  }

  _ = almanac.date("late in the winter after the mill fire {inserted}", march_1964) catch _ {}
}
