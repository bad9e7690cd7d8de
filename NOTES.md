# Notes

## Open questions
The spec leaves these open. Each has the answer that the library gives today.

- **May the issue date rule out a reading?** It doesn't. "The flood" in a 1930 issue still returns
  the flood of 1947, since newsletters also write of what's planned. Such a reading is marked as
  being after the issue, and the indexer can drop it.
- **Does the season that an event falls in count as "the winter after" it?** No. The winter after a
  fire in January is the one that begins the next December.
- **Can two landmarks in a stated order share a day?** No. "Before" means on an earlier day.

## Rules that must always hold
1. If a landmark could have happened on a day, the dates that follow from that day are in my answer,
   however many other landmarks lie in between.
2. If my phrase can be read in two ways, I get both, and each says how it was reached.
3. A winter that runs over New Year comes back as one range, and the months between two possible
   winters aren't in my answer.
4. If my landmarks can't all have happened as I stated, the vocabulary is refused. If they can, it
   isn't.
5. A refusal names statements that really conflict, and none that has no part in it.
6. A phrase or a line that isn't understood is reported, and never guessed at or skipped.
