// Statements that can't all be true, and which of them a refusal names.

import ../vague { Almanac }
import ./village { conflict, march_1964, refusal_of, show, with_village }

test "an impossible order is refused, with just the statements that conflict" {
  expect conflict("order the great flood < the old flood") == [
    "landmark the old flood, the flood = the spring of 1912",
    "landmark the great flood, the flood = 16 March 1947",
    "order the great flood < the old flood",
  ]

  // This also conflicts with the two landmarks' dates, but a refusal names one conflict.
  expect conflict("order the school closed < the mill burned") == [
    "landmark the mill reopened = two summers after the mill fire",
    "order the mill reopened < the chapel bell cracked < the school closed",
    "order the school closed < the mill burned",
  ]

  expect conflict("landmark fair\nlandmark sale = soon after the fair\norder sale < fair")
    == ["landmark sale = soon after the fair", "order sale < fair"]
  expect conflict("landmark a = 4 May 1920\nlandmark b = 4 May 1920\norder a < b").size == 3
}

test "every pair in a long order has to hold" {
  late = each(0..7)
  dated =
    List.filled_by(8, at => "landmark e{at} = {1900 + 2 * at + if at == late { 3 } else { 0 }}")
  order = "order e0 < e1 < e2 < e3 < e4 < e5 < e6 < e7"
  expect conflict("{dated.join("\n")}\n{order}") == [dated[late], dated[late + 1], order]
}

test "a statement may be impossible by itself" {
  text = each(
    "order the old flood < the old flood",
    "landmark fair = a week after the fair",
    "landmark fair = 1066",
    "landmark fair = the summer of March 1923",
  )

  expect refusal_of(with_village(text)).message
    .starts_with("this statement can't be true in the years 1840 to 1999\n")
  expect conflict(text) == [text]
}

test "a statement with two readings is only refused if both are impossible" {
  extra = "landmark fair = before the flood\nlandmark fair = "
  expect show(Almanac.compile(with_village(extra + "1930")).date("the fair", march_1964).ranges)
    == "1930-01-01..1930-12-31"
  expect conflict(extra + "1950").size == 4
}

test "two datings that disagree are refused quickly, however much is dated from them" {
  set_time_limit(120s)
  steps = ["the winter after", "two summers before", "shortly after", "a year after"]
  others = List.filled_by(200, at => "landmark e{at} = {steps[at % 4]} the fair\n").join("")
  both: List<Text> = [
    "landmark sale = ten days after the fair",
    "landmark sale = eleven days after the fair",
  ]
  expect conflict("landmark fair\n{others}{both.join("\n")}") == both
}

test "an order that contradicts a between is refused quickly, though its other end has a season" {
  set_time_limit(30s)
  (others, date, later) = each(
    ("", "between the mill fire and the summer before the school closed", "the mill fire"),
    ("landmark the fair\n", "between the fair and the winter after the fair", "the fair"),
  )

  slip: List<Text> = ["landmark the sale = {date}", "order the sale < {later}"]
  expect conflict(others + slip.join("\n")) == slip
}
