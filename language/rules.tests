import ../dates/samples { one, summer, third, winter }
import ./statements { Mistake }

const definitions = """
  years 1850 to 1999
  ignore the
  season high summer = June 1 to August 31
  season term = January 8 to March 20
  season term = April 8 to July 20
  part early = 0/3 to 1/3
  """

fn rule_of(text: Str) -> Rule {
  entries = statements.read("{definitions}\nphrase {text}")
  Rule(entries[entries.size - 1], Lexicon(entries))
}

const few = Count { least: 3, most: 5 }

test "a rule's slots are filled from the phrase" {
  rule =
    rule_of(`{part} {number} {season} before {when} = {when}, previous {number} {season}, {part}`)
  expect rule.operations(Filling { number: few, season: winter, part: third(2) })
    == [:previous(few, winter), :part(third(2))]
}

test "a meaning may name its own arguments, and cites their definitions" {
  rule = rule_of(
    "soon = issue, next 1 high summer, part early, same high summer, forward 3 to 5 weeks, "
      + "back 1 day, within 1 year, before, after"
  )

  expect rule.operations(Filling {}) == [
    :next(one, summer),
    :part(third(0)),
    :same(summer),
    :forward(few, :week),
    :back(one, :day),
    :within(one, :year),
    :before,
    :after,
  ]

  expect rule.statements.map(statement => statement.line) == [7, 3, 6]
}

test "a meaning with two dates has steps for each, and either may use a slot" {
  rule =
    rule_of(`{season} {when} or {other} = {when}, same {season} or {other}, next 1 {season}, until`)
  expect rule.joint == :either
  expect rule.operations(Filling { season: winter }) == [:same(winter)]
  expect rule.other_operations(Filling { season: winter }) == [:next(one, winter), :until]
}

test "a season's name may have the word that joins two halves" {
  entries = statements.read(
    definitions
      + "\nseason hay and corn = June 1 to August 31\n"
      + `phrase {when} but {other} = {when}, same hay and corn and {other}, same hay and corn`
  )
  rule = Rule(entries[entries.size - 1], Lexicon(entries))
  expect rule.joint == :both
  expect rule.operations(Filling {}) + rule.other_operations(Filling {})
    == [:same(summer), :same(summer)]
}

test "any other use of a second date is reported with its line" {
  text = each(
    `{when} versus {other} = {when}`,
    `near {other} = {other}`,
    `near {other} = issue or {other}`,
    `near {when} = {when} or {other}`,
    `{other} versus {when} = {when} or {other}`,
    `{when} versus {other} = {other} or {when}`,
    `{when} versus {other} = issue or {other}`,
    `{date} versus {other} = {date} or {other}`,
    `{when} [versus] {other} = {when} or {other}`,
    `{when} [versus] {other} = {when} and {other}`,
    `{when} versus {other} = {when} and or {other}`,
    `{when} the {other} = {when} or {other}`,
    `{when}-{other} = {when} or {other}`,
    `{when} versus {other} or {other} = {when} or {other}`,
    `{when} versus {other} = {when} or {other} or {other}`,
    `{when} versus {other} = {when} or {other}, after or {other}`,
    `{when} versus {other} = {when} {other}`,
    `{when} versus {other} = {when}, {other}`,
    `{when} versus {other} = {when} nor {other}`,
    `{when} versus {other} = {when}, or {other}`,
    `{when} versus {other} = {when} or {other} after`,
    `{when} versus {other} = {when} or {other},`,
    `{when} versus {other} = {when} or {other}, same {season}`,
  )

  expect rule_of(text) fails Mistake { statement: Statement { line: 7, .. }, .. }
}

test "a pattern has choices and optional words" {
  pattern = rule_of(`[in the|Part of] (about|circa) {when} = {when}`).pattern
  expect pattern.filter(piece => piece != :words([[]]))
    == [:words([["in"], ["part", "of"], []]), :words([["about"], ["circa"]]), :slot(:when)]
}

test "a rule that makes no sense is reported with its line" {
  text = each(
    `lately`,
    `lately = `,
    `lately = back 1 year`,
    `lately = issue,`,
    `lately = issue, back 0 years`,
    `lately = issue, back 1 to`,
    `lately = issue, back 1 moon`,
    `lately = issue, previous 1 monsoon`,
    `lately = issue, previous 1 term`,
    `lately = issue, back {number} years`,
    `lately = {when}`,
    `{number} years ago = issue, back 1 year`,
    `{when} and {when} = {when}`,
    `{when} or {date} = {when}`,
    `{when} = {when}, within 1 day`,
    `{date} = {date}, within 1 day`,
    `[in] (the|at) {when} = {when}`,
    `{day} last = issue`,
    `in|at {when} = {when}`,
    `(in|at {when} = {when}`,
    `[{part}] of {when} = {when}, {part}`,
  )

  expect rule_of(text) fails Mistake { statement: Statement { line: 7, .. }, .. }
}
