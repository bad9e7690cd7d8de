// What the rules around some words will do with them, as far as that limits how they're read.

import ../dates/routes { Kind, Operation }
import ./rules { Joint, Rule }

// A set of kinds of step.
pub data Kinds { has_part_or_same: Bool = false, has_move: Bool = false }

pub fn Kinds.new(steps: [Operation]) -> Kinds {
  Kinds {
    has_part_or_same: steps.any(step => step.kind() is :part_or_same),
    has_move: steps.any(step => step.kind() is :move),
  }
}

pub fn Kinds.union(self, other: Kinds) -> Kinds {
  Kinds {
    has_part_or_same: @has_part_or_same or other.has_part_or_same,
    has_move: @has_move or other.has_move,
  }
}

// A whole phrase has the default one.
pub data Context {
  // The first step that will count from the words.
  next_step: Kind? = none,
  // The steps of all the rules in a row that lead into the words.
  leading: Kinds = Kinds {},
}

// Returns the context of a slot whose rule is in this one, and takes these steps from it.
pub fn Context.before(self, steps: [Operation]) -> Context {
  Context { next_step: steps.first()?.kind() else @next_step }
}

// The same for a rule's first date, which is the only one that words can lead into.
pub fn Context.of_first_date(self, rule: Rule, steps: [Operation]) -> Context {
  var context = @before(steps)
  if rule.is_leading() { context.leading = @leading.union(Kinds(steps)) }
  if rule.is_open_or() { context.leading = @leading }
  context
}

// No step can count from an `and` reading, so its rules aren't tried where a step will follow.
// Otherwise "a to b to c to …" would have every run between two joints examined.
pub fn Context.allows(self, joint: Joint) -> Bool { joint is :either or @next_step is none }

// Whether the leading words have a kind of step that just the second half of an `or` has. The
// halves are then worded alike, as in "late 1923 or early 1924", and those words belong to the
// first.
pub fn Context.belongs_to_first(self, first: Kinds, second: Kinds) -> Bool {
  (@leading.has_part_or_same and second.has_part_or_same and not first.has_part_or_same)
    or (@leading.has_move and second.has_move and not first.has_move)
}
