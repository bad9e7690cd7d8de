// Draws phrases whose words can be grouped in many ways, such as "late 1923 or early 1924 or so".
// It lists every grouping, and judges each by itself.

import random { Rng }
import ../tests/drawing { pick }
import ./drawn_phrases { Meaning, Phrase, Start, Vocabulary, draw_step, draw_written, step_text }
import ./drawn_ranges { draw_range }
import ./steps { Part, Step }

data Half { word: Text, is_and: Bool, steps: List<Step> }

// A rule's pattern is its opening word, a {when}, a second half and a closing word, in that order.
pub data Rule {
  opening: Text? = none,
  steps: List<Step> = [],
  second: Half? = none,
  closing: Text? = none,
}

fn draw_rule_steps(edit rng: Rng, chance: F64) -> List<Step> {
  if not rng.chance(chance) { return [] }
  List.filled_by(if rng.chance(0.8) { 1 } else { 2 }, _ => {
    if rng.chance(0.3) { Step.part(pick(edit rng, Part.all)) } else { draw_step(edit rng) }
  })
}

fn steps_text(taken: [Step]) -> Text { taken.map(step => ", {step_text(step)}").join("") }

fn Rule.text(self) -> Text {
  var pattern = Text(`{when}`), meaning = "\{when}{steps_text(@steps)}"
  if @second is some(half) {
    pattern += " {half.word} \{other}"
    meaning += " {if half.is_and { "and" } else { "or" }} \{other}{steps_text(half.steps)}"
  }

  "phrase {@opening else ""} {pattern} {@closing else ""} = {meaning}"
}

// Adds the rules' lines to the vocabulary. A word that's listed twice has two meanings.
pub fn draw_rules(edit rng: Rng, edit vocabulary: Vocabulary) -> List<Rule> {
  var rules: List<Rule> = [Rule { opening: "in" }]
  for opening in ["by", "near", "past", "past"] {
    rules.push(Rule { opening, steps: draw_rule_steps(edit rng, 1.0) })
  }

  rules.push(Rule { steps: draw_rule_steps(edit rng, 0.7), closing: "ish" })
  rules.push(Rule { opening: "since", steps: draw_rule_steps(edit rng, 0.7), closing: "on" })
  for word in ["or", "else", "otherwise", "but"] {
    chance = if word == "or" { 0.0 } else { 0.3 }
    rules.push(Rule {
      opening: if word == "otherwise" { "either" } else { none },
      steps: draw_rule_steps(edit rng, chance),
      second: Half { word, is_and: word == "but", steps: draw_rule_steps(edit rng, chance) },
    })
  }

  vocabulary.lines.extend(rules.map(rule => rule.text()))
  vocabulary.lines.push(`phrase just {when} then = {when}`)
  vocabulary.lines.push("phrase lately = issue{steps_text(lately)}")
  rules
}

const lately: List<Step> = [:same(:twelvemonth), :until]

// A range is enclosed, so that no rule beside it can be about one of its ends.
fn draw_date(edit rng: Rng, vocabulary: Vocabulary) -> Phrase {
  if rng.chance(0.1) {
    return Phrase { text: "lately", meanings: [Meaning { start: :issue, steps: lately }] }
  }

  is_range = rng.chance(0.2)
  loop {
    date = if is_range { draw_range(edit rng, vocabulary) } else { draw_written(edit rng) }
    if date.meanings.size != 1 or date.ends is not none { continue }
    return if is_range { Phrase { ..date, text: "just {date.text} then" } } else { date }
  }
}

// Returns the words of a phrase that has these dates. Each date counts as one word.
fn draw_words(edit rng: Rng, rules: [Rule], dates: [Phrase]) -> List<Text> {
  is_wrapped = rng.chance(0.4)
  if dates is [date] and not is_wrapped { return [date.text] }

  rule = pick(edit rng, rules.filter(each => (each.second is none) == is_wrapped))
  cut = if is_wrapped { dates.size } else { rng.between(1, dates.size - 1) }
  var words = draw_words(edit rng, rules, dates[..cut])
  if rule.opening is some(word) { words.insert(0, word) }
  if rule.second is some(half) {
    words.push(half.word)
    words.append(draw_words(edit rng, rules, dates[cut..]))
  }

  if rule.closing is some(word) { words.push(word) }
  words
}

// One way to group some words, with one meaning for each of them. A reading is a list of its
// pieces.
data Grouping {
  readings: List<List<Meaning>>,
  // The steps that a second half has and its first half has nothing like, in each `or` that words
  // before this grouping would lead into.
  unmatched: List<Step> = [],
}

fn has_kind_of(taken: [Step], step: Step) -> Bool {
  taken.any(other => (other is :part(_) | :same(_)) == (step is :part(_) | :same(_)))
}

// Returns the steps of every reading, apart from those of the rule that starts from the issue.
fn steps_in(groupings: [Grouping]) -> List<Step> {
  groupings
    .flat_map(grouping => grouping.readings.join([]))
    .flat_map(each => copy each.steps[if each.start is :issue { lately.size } else { 0 }..])
}

// Returns none unless the steps can count from every reading, so that no half is dropped.
fn Grouping.then(self, taken: [Step]) -> Grouping? {
  var grouping = copy self
  for edit reading in grouping.readings {
    if reading.size > 1 and not taken.is_empty() { return none }
    reading[0] = try reading[0].then(taken)
  }

  grouping
}

data Language { rules: [Rule], dates: [Phrase] }

fn Language.groupings(self, words: [Text]) -> List<Grouping> {
  if words is [word] and @dates.first_where(date => date.text == word) is some(date) {
    return [Grouping { readings: date.readings() }]
  }

  var found = List<Grouping>()
  for rule in @rules {
    inside = rule.inside(words) else continue
    if rule.second is some(half) {
      for at, word in inside {
        if word == half.word {
          found.append(@pairs(inside[..at], rule, half, inside[at + 1..]))
        }
      }
    } else {
      found.append(@groupings(inside).filter_map(inner => rule.around(inner)))
    }
  }

  found
}

fn Rule.inside(self, words: [Text]) -> [Text]? {
  if @opening is some(word) and words.first() != word { return none }
  rest = words[if @opening is none { 0 } else { 1 }..]
  if @closing is some(word) and rest.last() != word { return none }
  rest[..rest.size - if @closing is none { 0 } else { 1 }]
}

fn Rule.around(self, inner: Grouping) -> Grouping? {
  if @closing is not none { return Grouping { readings: inner.readings }.then(@steps) }
  if @steps.any(step => has_kind_of(inner.unmatched, step)) { none } else { inner.then(@steps) }
}

fn Language.pairs(self, a: [Text], rule: Rule, half: Half, b: [Text]) -> List<Grouping> {
  (firsts, seconds) = (@groupings(a), @groupings(b))
  first_steps = steps_in(firsts)
  unmatched = Set.of(steps_in(seconds)).keys().filter(step => not has_kind_of(first_steps, step))
  is_led_into = not half.is_and and rule.opening is none

  var found = List<Grouping>()
  for first in firsts.filter_map(each => each.then(rule.steps)) {
    for second in seconds.filter_map(each => each.then(half.steps)) {
      readings = if half.is_and {
        first.readings.flat_map(pieces => second.readings.map(more => pieces + more))
      } else {
        first.readings + second.readings
      }

      found.push(Grouping {
        readings,
        unmatched: if is_led_into { first.unmatched + unmatched } else { [] },
      })
    }
  }

  found
}

// The phrase may have no readings.
pub fn draw_grouped(edit rng: Rng, vocabulary: Vocabulary, rules: [Rule]) -> Phrase {
  var dates = List.filled_by(rng.between(2, 4), _ => draw_date(edit rng, vocabulary))

  // The model can't tell apart two ranges that only happen to have the same days.
  var ranges = Set<Start>()
  dates.retain(date => not date.meanings[0].is_joined or ranges.add(date.meanings[0].start))

  // The groupings multiply with each word.
  var words = draw_words(edit rng, rules, dates)
  while words.size > 14 { words = draw_words(edit rng, rules, dates) }

  var phrase = Phrase { text: words.join(" "), meanings: [] }
  for grouping in (Language { rules, dates }).groupings(words) {
    for reading in grouping.readings {
      if reading is [only] {
        phrase.meanings.push_unique(only)
      } else {
        phrase.pairings.push_unique(reading)
      }
    }
  }

  phrase
}
