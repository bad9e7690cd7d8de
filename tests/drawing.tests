// Helps tests to draw their inputs. The model uses it too, so it mustn't import the library's code.

import random { Rng }

pub fn pick<T: Copy>(edit rng: Rng, items: [T]) -> T { items[rng.below(items.size)] }
