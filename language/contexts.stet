// What the rules around some words will do with them, as far as that limits how they're read.

import ../dates/routes { Kind, Operation }
import ./rules { Joint }

// A whole phrase has the default one.
pub data Context {
  // The first step that will count from the words.
  next_step: Kind? = none,
}

// Returns the context of a slot whose rule is in this one, and takes these steps from it.
pub fn Context.before(self, steps: [Operation]) -> Context {
  Context { next_step: steps.first()?.kind() else @next_step }
}

// No step can count from an `and` reading, so its rules aren't tried where a step will follow.
// Otherwise "a to b to c to …" would have every run between two joints examined.
pub fn Context.allows(self, joint: Joint) -> Bool { joint is :either or @next_step is none }
