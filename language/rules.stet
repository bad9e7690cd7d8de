// Compiles phrase rules, such as:
//
//     phrase {number} {season} before {when} = {when}, previous {number} {season}
//     phrase between {when} and {other} = {when}, after and {other}, before

import ../dates/calendar { Part, Season }
import ../dates/routes { Count, Operation, Unit }
import ./lexicon { Lexicon, Term, Terms }
import ./statements { Entry, Statement }
import ./words { unjoined }
import ./written

// {when} and {other} take any phrase, and {date} only a written date or a name. With
// "{season} {when}" as a rule, "the summer after the fire" could be any summer after it.
pub type Slot = when | other | date | number | season | part

// A piece of a pattern: a slot, or one of some runs of words. An optional piece has an empty run.
pub type Piece = slot(Slot) | words(List<List<Text>>)

fn Piece.is_optional(self) -> Bool { self is :words(runs) and runs.has([]) }

// An operation whose arguments are none where they come from a slot.
type Template =
  | next(Count?, Season?)
  | previous(Count?, Season?)
  | same(Season?)
  | forward(Count?, Unit)
  | back(Count?, Unit)
  | within(Count?, Unit)
  | after
  | before
  | onward
  | until
  | part(Part?)

// What stands between the halves of a rule with two dates.
pub table Joint | word: Str {
  either        | "or"
  both          | "and"
}

// A rule starts from its {when} or {date}, or from the issue date if it has neither.
pub type Rule {
  pub readonly pattern: List<Piece>,
  templates: List<Template>,
  // A rule with an {other} has a joint, and then that half's steps.
  pub readonly joint: Joint?,
  other_templates: List<Template>,
  // The rule itself, and the definitions that its meaning names.
  pub readonly statements: List<Statement>,
}

// What a phrase put in a rule's slots, apart from its dates.
pub data Filling { number: Count? = none, season: Season? = none, part: Part? = none }

// Whether its words lead into whatever phrase comes after them.
pub fn Rule.is_leading(self) -> Bool { @pattern is [.., :slot(:when)] }

// Whether it's an `or` with nothing of its own to say where its first half begins.
pub fn Rule.is_open_or(self) -> Bool { @joint == :either and @pattern is [:slot(:when), ..] }

pub fn Rule.operations(self, filling: Filling) -> List<Operation> { fill(@templates, filling) }

pub fn Rule.other_operations(self, filling: Filling) -> List<Operation> {
  fill(@other_templates, filling)
}

fn fill(templates: [Template], filling: Filling) -> List<Operation> {
  templates.map(template => match template {
    :next(count, season) => :next(filled(count, filling.number), filled(season, filling.season))
    :previous(count, season) =>
      :previous(filled(count, filling.number), filled(season, filling.season))
    :same(season) => :same(filled(season, filling.season))
    :forward(count, unit) => :forward(filled(count, filling.number), unit)
    :back(count, unit) => :back(filled(count, filling.number), unit)
    :within(count, unit) => :within(filled(count, filling.number), unit)
    :after => Operation.after
    :before => Operation.before
    :onward => Operation.onward
    :until => Operation.until
    :part(part) => :part(filled(part, filling.part))
  })
}

fn filled<T: Plain>(given: T?, from_slot: T?) -> T {
  given else from_slot else panic("a rule's pattern has every slot that its meaning uses")
}

pub fn Rule.new(entry: Entry, lexicon: Lexicon) -> Rule {
  // Matching an empty piece would only cost time.
  pattern = read_pattern(entry, lexicon).filter(piece => piece != :words([[]]))
  value = entry.required_value()
  (first, joint, second) = cut_halves(value) else fail entry.mistake(
    `a meaning with two dates is {when} with its steps, "and" or "or", and {other} with its steps`
  )

  if first.cut(',').0.trim() is not ("\{when}" | "\{date}" | "issue") {
    fail entry.mistake("a meaning begins with \{when}, \{date} or issue")
  }

  var reader = MeaningReader { entry, lexicon, statements: [entry.statement] }
  templates = reader.steps(first)
  other_templates = reader.steps(second)

  // A slot that the meaning left out would be silently dropped from every phrase.
  for slot in Slot.all {
    mark = "\{{slot.name}}"
    uses = pattern.count(piece => piece == :slot(slot))
    if uses > 1 { fail entry.mistake("a pattern can have only one {mark}") }
    if (uses == 1) != value.contains(mark) {
      fail entry.mistake("{mark} has to be on both sides of the =, or on neither")
    }
  }

  if pattern.find(:slot(:other)) is some(at) and not pattern[..at].has(:slot(:when)) {
    fail entry.mistake("a pattern can have \{other} only after a \{when}")
  }

  // Otherwise the rule would apply to its own result, without end, or to any two dates in a row.
  if pattern.all(piece => piece is :slot(:when | :other | :date) or piece.is_optional()) {
    fail entry.mistake("a pattern has to add something to its date that can't be left out")
  }

  Rule { pattern, templates, joint, other_templates, statements: reader.statements }
}

// Returns a meaning's first half, its joint, and the steps after its {other}, if it has one. The
// joint is the word just before that, since a season's name may have such a word too.
fn cut_halves(meaning: Str) -> (Str, Joint?, Str)? {
  (before, after) = meaning.cut_text(`{other}`)
  second = after else return (meaning, none, "")
  word = try before.words().last()
  joint = try Joint.all.first_where(each => each.word == word)
  if not second.cut(',').0.is_blank() { return none }
  (before.trim().trim_suffix(word), joint, second)
}

const pattern_marks = ascii_set("\{}[]()|")

fn read_pattern(entry: Entry, lexicon: Lexicon) -> List<Piece> {
  var pattern = List<Piece>(), rest = entry.subject[..]
  loop {
    at = rest.find_in(pattern_marks) else rest.size
    has_neighbors =
      pattern.last() is some(last) and not last.is_optional() and rest.get(at) is some('{' | '(')
    pattern.push(:words(spellings(rest[..at], has_neighbors, lexicon)))
    opening = rest.get(at) else return pattern
    closing: u8 = match opening {
      '{' => '}'
      '[' => ']'
      '(' => ')'
      else => fail entry.mistake("{Char(opening)} is out of place; write choices as (a|b) or [a|b]")
    }

    (inside, after) = rest[at + 1..].cut(closing)
    rest = after else fail entry.mistake("{Char(opening)} isn't closed")
    if opening == '{' {
      slot = Slot.from_name(inside) else fail entry.mistake(
        `the slots are {when}, {other}, {date}, {number}, {season} and {part}`
      )
      pattern.push(:slot(slot))
    } else {
      if inside.split('|').any(choice => choice.find_in(pattern_marks) is not none) {
        fail entry.mistake("a choice can hold only words")
      }

      var runs = inside.split('|').list().flat_map(choice => spellings(choice, false, lexicon))
      if opening == '[' { runs.push([]) }
      pattern.push(:words(runs))
    }
  }
}

// The hyphen of "pre-{when}" is a word in "pre - 1923", but not in "pre-1923", so it may be absent.
fn spellings(text: Str, has_neighbors: Bool, lexicon: Lexicon) -> List<List<Text>> {
  var runs: List<List<Text>> = [lexicon.words(text)]
  runs.push_unique(lexicon.words(unjoined(text, has_neighbors)))
  runs
}

type MeaningReader { entry: read Entry, lexicon: read Lexicon, statements: List<Statement> }

// Reads the steps that follow the first comma.
fn MeaningReader.steps(edit self, half: Str) -> List<Template> {
  var templates = List<Template>()
  for step in half.split(',').list()[1..] { templates.push(@step(step.words().list())) }

  templates
}

fn MeaningReader.step(edit self, words: [Str]) -> Template {
  // A count is one word, or three if it's a range.
  count_end = min(if words.get(2) == "to" { 4 } else { 2 }, words.size)
  match words {
    ["after"] => :after
    ["before"] => :before
    ["onward"] => :onward
    ["until"] => :until
    ["\{part}"] => :part(none)
    ["part", _, ..] => :part(@named(@lexicon.parts, words[1..], :part))
    ["same", _, ..] => :same(@season(words[1..]))
    ["next", _, _, ..] => :next(@count(words[1..count_end]), @season(words[count_end..]))
    ["previous", _, _, ..] => :previous(@count(words[1..count_end]), @season(words[count_end..]))
    ["forward", _, _, ..] => :forward(@count(words[1..count_end]), @unit(words[count_end..]))
    ["back", _, _, ..] => :back(@count(words[1..count_end]), @unit(words[count_end..]))
    ["within", _, _, ..] => :within(@count(words[1..count_end]), @unit(words[count_end..]))
    else => fail @entry.mistake(
      "\"{words.join(" ")}\" isn't one of: next N SEASON, previous N SEASON, same SEASON, "
        + "forward N UNITS, back N UNITS, within N UNITS, before, after, onward, until, "
        + "part NAME, \{part}"
    )
  }
}

fn MeaningReader.count(self, words: [Str]) -> Count? {
  if words is ["\{number}"] { return none }
  count = written.count(words.map(word => Text(word)))
    else fail @entry.mistake("expected \{number}, a number from 1 or a range such as 1 to 3")
  count
}

fn MeaningReader.unit(self, words: [Str]) -> Unit {
  Unit.from_name(words.join(" ").trim_suffix("s"))
    else fail @entry.mistake("the units are days, weeks, months and years")
}

fn MeaningReader.season(edit self, words: [Str]) -> Season? {
  if words is ["\{season}"] { none } else { @named(@lexicon.seasons, words, :season) }
}

fn MeaningReader.named<T: Plain + Owned>(
  edit self,
  terms: Terms<T>,
  words: [Str],
  kind: Slot,
) -> T {
  name = words.join(" ")
  [term] = terms.named(@lexicon.words(name))
    else fail @entry.mistake("exactly one {kind.name} has to be named \"{name}\"")
  @statements.push_unique(term.statement)
  term.value
}
