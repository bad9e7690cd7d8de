// What a dash in a phrase means, with the sample vocabulary and some more names and rules.

import random
import ../dates/routes { Route }
import ../tests/drawing { pick }
import ../tests/village { village }
import ./phrases { Grammar }
import ./statements
import ./words { split }

const more_names = """
  part first half = 0 to 1/2
  season hay time = June 15 to July 20
  """

const dashes = ["-", "‐", "‑", "–", "—"]
const parts = ["early", "Mid", "late", "the end", "first half"]
const seasons = ["spring", "the winter", "Christmas", "hay time", "June", "October", "Sept", "dec"]
const years = ["1914", "1923", "1924", "1925", "2005"]

fn village_with(lines: Str) -> Grammar {
  Grammar(statements.read("{village.utf8_lossy()}{more_names}\n{lines}"))
}

fn meanings(grammar: Grammar, phrase: Str) -> List<List<Route>> {
  grammar.parse(phrase).map(parse => parse.last.routes)
}

test "spaces make no difference to a dash between two parts, seasons or years" (seed: u64) {
  set_time_limit(120s)
  var rng = random.new(seed)
  grammar = village_with(pick(edit rng, [
    "",
    `phrase {when} - {other} = {when} or {other}`,
    `phrase {season} - {when} = {when}, previous 1 {season}, onward`,
    `phrase early - (mid|late) {when} = {when}`,
    "period 1914 - 1923, June - Sept 1923 = 1950",
  ]))

  for _ in 0..20 {
    (kind, endings) = match rng.below(3) {
      0 => (parts[..], ["1923", "of the twenties", "summer 1923", "1923 to 1925"])
      1 => (seasons[..], ["1923", "of 1923", "after the mill fire", "1923 to March 1925"])
      else => (years[..], ["", "/26", "to early 1930", "or 1930"])
    }

    before = pick(edit rng, ["", "", "late", "the winter of", "last", "after", "1900 or", "4 July"])
    from = "{before} {pick(edit rng, kind)}"
    to = "{pick(edit rng, kind)} {pick(edit rng, endings)}".replace(" /", "/")
    dash = pick(edit rng, dashes)
    phrase = "{from}{dash}{to}"
    Log.line("reading {phrase}")
    expect meanings(grammar, phrase) == meanings(grammar, "{from} {dash} {to}")
  }
}

test "no rule takes a part of a part, or a season of a season, across a dash" {
  set_time_limit(120s)
  grammar = village_with(
    each(
      "",
      "ignore -",
      `phrase {part}-{when} = {when}, {part}`,
      `phrase {season} - {when} = {when}, same {season}`,
      `phrase early-{when} = {when}, part early`,
      `phrase spring {when} = {when}, same spring`,
      `phrase {when}-{part} = {when}, {part}`,
      `phrase {when}-{season} = {when}, same {season}`,
    )
  )

  kind = each(parts[..], seasons[..])
  dash = each("-", "–", " - ")
  for from in kind {
    for to in kind {
      for phrase in ["{from}{dash}{to} 1923", "{from}{dash}{to} of 1923", "1923 {from}{dash}{to}"] {
        expect (phrase, meanings(grammar, phrase)) == (phrase, [])
      }
    }
  }
}

test "a dash between a part and a season, or either and a date, is as good as a space" {
  grammar = village_with(each("", `phrase {part}-{when} = {when}, {part}, onward`))
  for part in parts {
    for season in ["spring", "hay time", "October"] {
      expected = meanings(grammar, "{part} {season} 1923")
      expect not expected.is_empty() and meanings(grammar, "{part}-{season}-1923") == expected
    }
  }
}

test "a name or a pattern that spells out the words on both sides of a dash matches them" {
  (from, to) = each(("early", "mid"), ("hay time", "the harvest"), ("Oct", "Nov"), ("1914", "1918"))
  dashed = "{from}{each("-", "–")}{to}"
  spelled = if from == "1914" { each(dashed, "1914/1918") } else { each(dashed, "{from} {to}") }
  (line, phrase) = each(
    ("period NAME fair = 1950", "after the NAME fair"),
    ("landmark fair of NAME = 1950", "fair of NAME"),
    ("part all NAME = 0 to 1/7", "all NAME 1950"),
    ("season NAME fair = May 1", "NAME fair 1950"),
    ("number NAME dozen = 7", "NAME dozen days after 1950"),
    (`phrase (or|NAME) so {when} = {when}`, "NAME so 1950"),
    (`phrase {when} so NAME = {when}`, "1950 so NAME"),
  )

  found = meanings(village_with(line.replace("NAME", spelled)), phrase.replace("NAME", dashed))
  expected = meanings(village_with(line.replace("NAME", "x")), phrase.replace("NAME", "x"))
  expect found.size == 1 and found == expected
}

test "a pattern may spell out those words in separate pieces" {
  pattern = each("(early|mid) (mid|late)", "(early|mid)-(mid|late)", "mid [to] late", "mid [late]")
  grammar = village_with("phrase {pattern} \{when} = \{when}, within 2 days")
  expect meanings(grammar, "mid-late 1923").size == 1
}

expect date_words("1922/1923–1925-07-04") == ["1922-1923", "-", "1925-07-04"]

expect date_words("mid-1923-25 11923-1925 1920-1930's")
  == split("mid 1923-25 11923-1925 1920-1930s")
