# Notes

## Rules that must always hold

### Answers
1. However the landmarks really fell, every day that my phrase could then mean is in my answer. That's
   so however many landmarks lie in between, with one date or two, and from every day of a part such as
   "the end of the war". The only exception is a step away from the whole's own edge (see README.md).
2. If my phrase can be read in two ways, I get both, and each says how it was reached. A grouping that
   README.md rules out isn't a way to read it.
3. A winter that runs over New Year comes back as one range, and the months between two possible
   winters aren't in my answer.
4. Counting whole years from a year, or whole months from a month, gives me all of the year or month
   that it arrives at.
5. Each reading has one day to sort by, and so has the answer, from all its readings' days together.
   It's the one that README.md's rule gives, and depends only on those days and the issue. It's always a
   day that my phrase can mean, and no later than the issue's last day if my phrase can mean such a day.

### Words
6. A phrase or a line that isn't understood is reported, and never guessed at or skipped.
7. A dash between two parts or two seasons never takes one of the other.
8. A day of the month is never a count.

### Phrases with two dates
9. An `and` reading has no day that either half rules out.
10. No step counts from one half of an `or` and drops the other. If A and B are each understood, "A or B"
    in the sample vocabulary has every reading that either has by itself.
11. Words that lead into an `or` don't apply to all of it if just its second half has their kind of step.

### Landmarks
12. Landmarks' dates are read in the same way as phrases.
13. My landmarks are refused as conflicting just if they can't all have happened as I stated, each on
    one day, with both halves of any `and` true together. The refusal names statements that really
    conflict, and none that has no part in it.

### Speed
14. Twenty years joined by "or" are dated within a second.
15. In the sample vocabulary, an order that contradicts a `between` is refused within five seconds,
    whatever season is at either end.

## Other rules

### Readings and their steps
- The issue date rules out no reading. "The flood" in a 1930 issue still returns the flood of 1947,
  marked as being after the issue.
- Readings that take the same steps from the same start are one reading. Those that only happen to
  reach the same days are both returned.
- "The winter of 1923" is one reading with two ranges, since either winter touches that year.
- A reading that runs outside the covered years is cut to them by a last step, even if `and` made it.
- A landmark's step cites the `years` line if another century on each side would give it more days.
- A gap's length is the number of days that are missing, so two days 20,001 apart both count toward
  the day to sort by.

### Seasons, parts and counts
- The season that an event falls in isn't the one after it. The winter after a fire in January is the
  one that begins the next December.
- A season that ends on February 29 ends on the 28th in other years. None may begin on the 29th.
- The last day of a short month stands for its missing days, so a month after April 30 is May 30 or 31.
- A part is measured as if all months were equally long, and is rounded outward to whole days. A part
  of a landmark, or of a date that was counted in days, weeks, months or years, is all of it.
- Whether a part shares an edge with its whole goes by its fractions, and not by its rounded days.
- A season or a part that a rule's meaning names has to have just one meaning. So in the sample
  vocabulary, "end", "start" and "beginning" can fill a `{part}`, but `part end` can't be a step.
- A count runs from 1 to 4,000,000, which is more days than the calendar has.
- Digits before a month aren't a count even if no month has that day, or if only ignored words or
  punctuation lie between. A number in words is, so "the eleven November after" counts Novembers.

### Punctuation
- Capitals, apostrophes and ordinary punctuation make no difference to a phrase, with two exceptions for
  quotes. A single quote directly before a digit begins a short year, as in '23. A hyphen directly
  before a double quote is read as a dash with spaces, as is one after a closing quote.
- Any other mark, such as the ? of "1923?", the point of ".5" or a footnote's ¹, is a word that a rule
  has to account for.

### Dashes
- Two numbers joined by a dash are years, so 1905-06 is never June 1905, and 1923-10 isn't understood.
  Where a `{number}` can stand, as in "1000-2000 days", they're a count.
- "1914-1918" is read as "1914 - 1918", so it can't be an end of a longer written range, though
  "1914-18" can. `period x = 1914-1918 to 1920` is a mistake, and "between 1914-1918 and 1939-1945" is
  read by the two-date rules, or else isn't understood.
- A slash is a dash only in a date, as in 1923/24. So "1/2 year" isn't read as one to two years.
  It's never read as a dash with spaces, so "late 1923/1925" has just the reading of "late 1923-25".
- Ignored words beside a dash make no difference, so "spring-the summer" has one between two seasons.
- A step's words show a dash without spaces as a name would have it.
- `{when}-{other}` is a mistake, since a hyphen that joins may be left out. `{when} - {other}` isn't.

### Written dates and ranges
- '23 has a reading for each century in the covered years, and "the 1900s" is a decade or a century.
- A range ends at the first '23 to follow its start. Its short years may lie outside the covered years
  if it's under fifty years long, so "1995 to '05" is understood and "1925 to '23" isn't.
- A range with a rule at an end is one step, of the kind `written_date`, and may fill a `{date}`.
  There's none if an end has no day, so "1920 to the summer of March 1923" isn't understood.
- "1923 to the end of 1925" has a reading for each meaning of "end", though their days are the same.
  "1923 to March 1924" has one: a range with a rule at an end is left out if it repeats a reading
  that needs none.
- Like "the winter of 1923 to 1924", "winter '23 to '24" and "late in the winter of 1923 to 1924" are
  about just that winter. With any rule at the second end, as in "winter 1923 to sometime in 1924",
  it's a range.

### Phrases with two dates
- A two-date phrase can't fill a `{date}` or be an end of a written range. So "summer 1923 or 1924" is
  that summer or all of 1924, while "the summer of 1923 or 1924" may be either summer too.
- Each half is read by itself, so the '05 of "from '95 to '05" is only a covered year, unlike that of
  the written range "'95 to '05".
- Among the pieces of an `and` reading, one that's repeated counts once. Where several groupings give
  one reading, its steps show just one of them.
- An `or` rule doesn't apply if one half's steps can't count from any reading of that half's words. A
  half with no day still counts as a half, so "after 2050 or 1923" may mean after 1923.
- Leading words reach an `or` in a first half through any more leading words. So "late in 1901 or late
  in 1902 or late in 1903" has three readings. They don't reach through a rule such as `{when} or so`.
- As a half of an `or`, "October 1924" has a `same` step, since the sample's `{season} {date}` rule
  reads it too. So "late 1923 or October 1924" doesn't mean late October.
- A pattern with optional words before its `{when}` doesn't begin with it, even where they're left out.
  Nor does one with optional words after it end with it.

### Landmarks
- Something long with known ends is a period. If its ends are uncertain, they're two landmarks.
- "Before" means on an earlier day, so two landmarks in a stated order can't share a day.
- A landmark whose phrase has several readings may satisfy any of them. A reading with any half that
  dates it from itself is set aside if another has none. So a landmark that's named after its own range
  is dated by that range. A half that counts from the issue is a mistake, even in such a reading.

### Lines and mistakes
- A line of the vocabulary ends at LF, CR LF or a lone CR.
- Beside a `#`, white space and digits are those of any script. A line that's a comment may be indented.
- A refusal names one mistake or one conflict. If there's another, it's named once that one is mended.
- In an `order`, a name that landmarks share is a mistake.
- If a line begins with a name that several other landmarks share, its refusal gives the first of them.
- On a `landmark` line with no `=`, a date is in the covered years if any of its days is, and the 1923
  of `School #1923` is a date. A year after a comma is a mistake whether or not it's covered, but a
  decade isn't, and a first name may be just a year.
