// Draws rules with two dates, and phrases that use them. Each rule has a word at both of its ends,
// so there's just one way to group a phrase. drawn_groupings.tests tries the other ways.

import random { Rng }
import ../tests/drawing { pick }
import ./drawn_phrases { Meaning, Phrase, Vocabulary, draw_step, step_text }
import ./steps { Step }

data Halves { first: List<Step>, is_and: Bool, second: List<Step> }

// The word that opens a two-date rule, and the rule's meanings.
pub data Joiner { word: Text, meanings: List<Halves> }

fn draw_half_steps(edit rng: Rng) -> List<Step> {
  match rng.below(4) {
    0 | 1 => []
    2 => [pick(edit rng, [Step.after, :before, :onward, :until])]
    else => List.filled_by(rng.between(1, 2), _ => draw_step(edit rng))
  }
}

fn Halves.text(self) -> Text {
  first = @first.map(step => ", {step_text(step)}").join("")
  second = @second.map(step => ", {step_text(step)}").join("")
  "\{when}{first} {if @is_and { "and" } else { "or" }} \{other}{second}"
}

// Adds the rules' lines to the vocabulary.
pub fn draw_joiners(edit rng: Rng, edit vocabulary: Vocabulary) -> List<Joiner> {
  var joiners = List<Joiner>()
  for word in ["both", "betwixt", "amid", "either"] {
    meanings = List.filled_by(rng.between(1, 2), _ => Halves {
      first: draw_half_steps(edit rng),
      is_and: rng.chance(0.7),
      second: draw_half_steps(edit rng),
    })

    for halves in meanings {
      vocabulary.lines.push("phrase {word} \{when} with \{other} done = {halves.text()}")
    }

    joiners.push(Joiner { word, meanings })
  }

  joiners
}

// Returns the meanings that an `or` has from one of its halves.
fn beside(half: Phrase, other: Phrase) -> List<Meaning> {
  half.meanings.map(each => Meaning { ..each, other_halves: each.other_halves + [other.meanings] })
}

// The phrase may have no readings.
pub fn Joiner.join(self, when: Phrase, other: Phrase) -> Phrase {
  var phrase = Phrase { text: "{@word} {when.text} with {other.text} done", meanings: [] }
  for halves in @meanings {
    (first, second) = (when.then([halves.first]), other.then([halves.second]))
    if first.readings().is_empty() or second.readings().is_empty() { continue }

    if halves.is_and {
      for pieces in first.readings() {
        phrase.pairings.extend(second.readings().map(more => pieces + more))
      }
    } else {
      phrase.meanings.extend(beside(first, second) + beside(second, first))
      phrase.pairings.extend(first.pairings + second.pairings)
    }
  }

  phrase
}

// Draws a two-date phrase, whose halves may be such phrases too if `depth` is more than 1.
pub fn draw_pair(
  edit rng: Rng,
  vocabulary: Vocabulary,
  joiners: [Joiner],
  starts: [Phrase],
  depth: Int,
) -> Phrase {
  halves = List.filled_by(2, _ => if depth > 1 and rng.chance(0.3) {
    draw_pair(edit rng, vocabulary, joiners, starts, depth - 1)
  } else {
    start = pick(edit rng, starts)
    vocabulary.draw_around(edit rng, start, rng.below(2))
  })

  phrase = pick(edit rng, joiners).join(halves[0], halves[1])
  if rng.chance(0.2) { vocabulary.draw_around(edit rng, phrase, 1) } else { phrase }
}
