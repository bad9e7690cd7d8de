# vague

Old newsletters date things by phrases such as "the winter after the mill fire". This library turns such
a phrase into the dates that it could mean, so that a C program can put the articles on a timeline.

You describe your village in a text file, called its **vocabulary**. That gives the seasons, the rules
for reading phrases, and the **landmarks**, which are local events that people date things by, such as
the mill fire. A landmark happened on one day, but you needn't know which. The library compiles the
vocabulary once. You then give it each phrase, with the date of the newsletter's **issue**.

## Try it

These commands build the library and a small caller, and date a phrase from the issue of March 1964. They
use the sample vocabulary, [examples/village.txt](examples/village.txt). Run them in this folder.

```sh
stet build --lib c vague.stet -o dist/c
cc -O2 -iquote dist/c hosts/c/when.c dist/c/libvague.a -pthread -o dist/when
dist/when examples/village.txt 1964-03 "the winter after the mill fire"
```
```
the winter after the mill fire
  sort by 1924-02-29
  reading 1: 1923-12-01 to 1924-02-29 or 1924-12-01 to 1925-02-28, sort by 1924-02-29
    "mill fire": 1923-10-01 to 1924-01-31
      line 83: landmark the mill fire, the mill burned = October 1923 to January 1924
    "winter after mill fire": 1923-12-01 to 1924-02-29 or 1924-12-01 to 1925-02-28
      line 60: phrase [first] {season} (after|following) {when} = {when}, next 1 {season}
      line 10: season winter, winters = December 1 to February 29
```

The fire may have come before or after the winter of 1923–24 began, so two winters are possible.

- A **reading** is one way to understand the phrase, and has the ranges of days that it could then mean.
  This phrase has one. "The summer after the war" has two, since the sample has two wars.
- A reading's **steps** say how it was reached. Each gives some of the words, their days, and the lines
  of the vocabulary that those rest on. Here the first step is the fire, and the second is the winter.
- The **day to sort by** is one of the days that the phrase can mean, near their middle. Days after the
  issue count only if there are no others. Each reading has such a day, and so has the whole answer.

Answers keep to the **covered years**, which the vocabulary states. A reading that has no day in them is
left out. If none is left, or the phrase isn't understood, the call fails and says why.

## Call it from C

A compiled vocabulary is called an almanac. This program compiles a short one and dates a phrase. Build it
with the `cc` line above, with your file in place of hosts/c/when.c.

```c
#include <stdio.h>
#include <string.h>
#include "vague.h"

static vague_Bytes bytes(const char *text) {
  return (vague_Bytes){(const uint8_t *)text, strlen(text)};
}

int main(void) {
  vague_AlmanacOrRefusal almanac = vague_Almanac_compile(bytes(
    "years 1850 to 1999\n"
    "ignore the\n"
    "season summers = June 1 to August 31\n"
    "phrase {number} {season} before {when} = {when}, previous {number} {season}\n"
    "landmark the school closed = 1931\n"));
  if (almanac.kind == vague_AlmanacOrRefusal_failed) {
    printf("%.*s\n", (int)almanac.failed.message.size, almanac.failed.message.data);
    vague_drop_Refusal(&almanac.failed);
    return 1;
  }

  vague_Issue issue = {.year = 1964, .month = 3};  // A day or month that isn't known is 0.
  vague_AnswerOrProblem answer =
    vague_Almanac_date(&almanac.ok, bytes("two summers before the school closed"), &issue);
  if (answer.kind == vague_AnswerOrProblem_ok) {
    for (size_t i = 0; i < answer.ok.ranges.size; i++) {
      printf("summer of %d\n", (int)answer.ok.ranges.data[i].first.year);  // 1929, then 1930
    }
    vague_Date day = answer.ok.sort_day;
    printf("sort by %04d-%02d-%02d\n", (int)day.year, (int)day.month, (int)day.day);  // 1929-08-31
    vague_drop_Answer(&answer.ok);
  } else {
    vague_Str why = vague_Problem_message(answer.failed);
    printf("%.*s\n", (int)why.size, why.data);
  }

  vague_drop_Almanac(&almanac.ok);
}
```

The generated `vague.h` describes each field, and [hosts/c/when.c](hosts/c/when.c) prints readings
and their steps. Text is UTF-8, with no zero byte after it. An answer owns its memory, and several
threads may share an almanac. Leave 2 MB of stack for compiling one. Running out of memory or stack
aborts the process, unless the call is made inside `vague_TRY` (see `vague_rt.h`).

To build a library to ship, write `stet release` in place of `stet build`.

## Write a vocabulary

Start from a copy of the sample. There's one statement to a line, in any order, and a `#` with a space on
each side begins a comment. Commas separate names, and a name that's defined twice has both meanings.

| Statement | What it says |
|-|-|
| `years 1840 to 1999` | Required. Landmarks lie in these years, and answers are cut to them. |
| `ignore the` | Words to pass over in names, patterns and phrases. |
| `season winter, winters = December 1 to February 29` | Something that comes round each year. |
| `number a few = 2 to 5` | A vague number. Digits, and words up to ninety-nine, are built in. |
| `part early = 0 to 2/5` | A part of a period or a season. `0 to 0` is its very first day, and `1 to 1` its very last. |
| `period the twenties = 1920s` | A stretch of time with known ends. |
| `landmark the mill fire, the fire = 1923 to 1924` | An event on one day, somewhere in any phrase's dates. |
| `landmark the bell cracked` | An event with no date of its own. |
| `order the mill fire < the bell cracked` | Two or more landmarks, from earliest to latest. |
| `phrase PATTERN = MEANING` | A phrase rule. |

Written dates are built in: `1923`, `October 1923`, `4 July 1923`, `July 4th, 1923`,
`1923-07-04`, `1923-24`, `1920s`, `'23`, `'20s`, and `A to B` or `between A and B` with two of those.

### Landmarks

Landmarks may be dated from each other, as in `landmark the bus came = the autumn after the school
closed`, and any doubt about one carries into all that's dated from it. Statements with the same first
name are about the same event, and all have to hold. Other names may be shared, as "the flood" is by two
floods. If the statements can't all be true, the vocabulary is refused, and the refusal lists the ones
that conflict.

### Phrase rules

A rule has a pattern, which says what words it matches, and a meaning, which says how to count from the
date in them. This one reads "two summers before the school closed":

```
phrase {number} {season} before {when} = {when}, previous {number} {season}
```

A pattern has words, `(one|of these)`, `[optional|words]`, and the slots `{number}`, `{season}`
and `{part}`. It may also have a `{when}`, which takes any phrase, or a `{date}`, which takes just a
written date, a period or a landmark. Each piece matches whole words. So `pre-{when}` works, but
`{when}'s` doesn't, and `year[s]` has to be written `(year|years)`.

A meaning begins with `{when}`, `{date}` or `issue`, and then has steps, with commas between them. An
answer shows all of one rule's steps as one. Below, N is `3`, `3 to 5` or `{number}`, and SEASON is a name
or `{season}`.

| Step | Where it leads |
|-|-|
| `next N SEASON` | The Nth one that begins after the date. |
| `previous N SEASON` | Counting back, the Nth one that ended before the date. |
| `same SEASON` | Each one that touches the date. If just one lies wholly inside a written date or a period, only that one. |
| `forward N UNITS`, `back N UNITS` | That many days, weeks, months or years away. |
| `within N UNITS` | The date, give or take that much. |
| `after`, `before` | Any later day, or any earlier one. |
| `onward` | Every day that the date has or could be, and any later day. |
| `until` | Every day that the date has or could be, and any earlier day. |
| `{part}`, `part NAME` | That part of the period or season. |

Steps forward count from the end of a period or a season, and steps back from its start. From a
landmark, they count from every day that it could be.

A rule may also join two dates. With `or`, the phrase may mean either, and with `and`, it has the days that
both have. These read "1923 or 1924" and "between the mill fire and the flood":

```
phrase {when} or {other} = {when} or {other}
phrase between {when} and {other} = {when}, after and {other}, before
```

## What's proved, and what's tested

In short, it's proved that the answer has every covered day that a reading could mean, that landmarks
are refused as conflicting only if they really conflict, and that an article sorts by one of its
answer's days. How the words of a vocabulary or a phrase are read is only tested.

The proofs start once the text has been read. They take as given which statements there are, which
landmark a name means, and which readings a phrase has, with their steps and pieces. So a phrase
that's misread can still get wrong dates, or be named in a false conflict. Nor do the proofs rule out
a call that aborts or takes too long.

Below, a timeline is one way that things could have happened: a covered day for each landmark. An `and`
reading is one that a rule made by joining two dates with `and`, and those dates are its pieces.

These are proved of compiling a vocabulary, with `Almanac.compile`:

- Landmarks are refused as conflicting only if no timeline satisfies them. That counts every name in
  an `order`, and every reading of a landmark's date that isn't set aside for dating it from itself.
  An `and` reading counts only where all of its pieces hold in the same timeline.
- No timeline satisfies the statements that such a refusal names, and one does if any of them is
  left out.

One rule is checked on every compile: a vocabulary is accepted only after a timeline has been found and
tested against every statement.

These are proved of dating a phrase, with `Almanac.date`:

- **Uncertainty carries.** For any timeline that agrees with the statements, every covered day that
  a reading leads to is in the answer. An `and` reading leads to the days that all its pieces do.
- Every reading that has a day in the covered years is returned. Given text and a valid issue date,
  the call fails only if there's none.
- A reading has just the covered days that follow from its start, so the months between two winters
  stay out. If it starts from a landmark, that means from each day that the landmark keeps, and some
  of those may be impossible (see Limits). The answer's own ranges have just the readings' days.
- An `and` reading has just the covered days that each of its pieces has by itself.
- A reading's ranges, and the answer's, are in order with gaps between them, so a winter isn't split
  at New Year.
- A reading shows each step that was found for it, with that step's days, and the last step's ranges
  are the reading's. That there's one for its start and for each rule, with the right words, is only
  tested.
- A reading's day to sort by, or the answer's, is one of its own days: of those that count, the nearest
  to halfway between the first and the last, or the earlier of two. If it has any day up to the issue's
  last, it sorts by such a day. The same days and issue always give the same one.

These are proved of the steps in a rule's meaning, where `next`, `forward` and `after` are the steps
later, and `previous`, `back` and `before` are the steps earlier:

- From a landmark, each step goes just as far as it says: so many days, weeks, months or years of
  the Gregorian calendar, or to the Nth season. A season after a landmark has no day up to the
  landmark's own, and one before it has none from that day on.
- `onward` has just the days that any date could be and all later ones, and `until` those and all
  earlier ones.
- Counting whole years from a written year, or whole months from a written month, gives all of each
  year or month that it arrives at, and no other day. A further step may add to that, as `within`
  does in the sample's "two years after".
- A step forward or back in months or years counts from every day of a period, a season or a part
  that's no longer than one of them.
- Otherwise a step later from a period or a season counts from its last day, and a step earlier from
  its first. From the issue, or from a date that was counted in days, weeks, months or years, it
  counts from every day that the date could be.
- Any other step later or earlier from a part, or from a part of a part to any depth, reaches just
  the dates that it would from a landmark on any of the part's days. If it goes away from the whole's
  own edge, it's the same as that step from the whole.
- "The winter of" a period, or of a part of one, is the only winter wholly inside it. If there are
  more or none, it's each that touches it.

These are only tested:

- Reading the vocabulary and phrases, finding every reading, turning rules into steps, and reporting
  whatever isn't understood. That includes which readings `and` and `or` make of their halves, the
  order of their steps, and which steps and leading words may apply to a whole `or`. It also includes
  what a dash means, which numbers are counts, and which lines are mistakes.
- Which issue dates are valid, and which days are in the covered years.
- Which days a written date, a range, an issue, a season or a part has, and how long it is.
- `within` from a part, and `same` from a part of a season.
- That a landmark keeps no impossible day, unless statements form a loop, and that the search ends
  with an answer.
- A step's kind and the statements that it cites, `is_after_issue`, messages, and the C interface.

The tests in tests/ try the rules by example, a subject to a file. They also see that a wrong order among
200 landmarks is refused quickly, and so is one that contradicts a drawn two-date phrase.

The tests in model/ draw vocabularies and phrases as text, and compare the ranges and the days to sort
by, or the refusal, with a plain model that shares no code with the library. They cover three years
and up to six landmarks, with and without two-date rules. The parser has a plain model of its own, for
drawn patterns with every kind of slot. Drawn ranges, and drawn phrases with rules before, between and
after their dates, are compared with every way to group their words.

Run `stet prove` for the proofs, and `stet test --scripts` for all the tests. `sh test/hosts.sh` runs
just the C tests. One of those compiles 1,000 landmarks and dates 30,000 phrases, which takes a second
or two in an optimized build.

## Limits

- In a phrase, each half of an `and` is dated by itself. So halves that rest on related landmarks may
  keep some impossible days: "after the mill fire but before the mill fire" has most of the fire's.
- The rule for leading words goes only by kinds of step. So "shortly after the fire or the summer
  before the flood" doesn't mean shortly after that summer, unless "shortly after" is repeated. And
  "late in the summer of 1923 or early in the spring of 1924" also has the late part of that early
  spring, since "the summer of 1923" has the same kind of step.
- The day to sort by goes only by days, and not by what a writer was likely to mean. In March 1964,
  "after '45" has every day from 1846 on, with no gap, so it sorts by 1905-02-15. "'70" sorts by 1870
  even if the article was looking ahead, and "1850 or 1906" always by 1906.
- "Or" beside a range or a pair of bounds can add days that neither half means. "1920 to 1923 or 1930 to
  1933" has every day from 1920 to 1933, though "1920-23 or 1930-33" has just the two ranges. "After 1920
  and before 1923 or after 1950" and "before about 1910 or after about 1930" fill their gaps too. A
  landmark with such a date may be put in the gap.
- Some phrases have a reading that no writer meant. One of "before the winter of 1923 to 1924" runs to
  the end of 1924, and one of "October 1923–1925" is just three Octobers.
- In the sample, "a summer between 1923 and 1925" is only 1924's, and no day fits "a summer between 1923
  and 1924". Nor does any fit "between the school closed and the mill fire", since `between` takes its
  first date to be the earlier. A landmark that's dated between two uncertain ones puts them in that
  order, with no warning.
- A feast that moves can only be a season, and steps count from its edge. With `season Easter = March 22
  to April 25`, "two weeks after Easter 1923" is 6 to 12 May, though Easter fell on 1 April.
- Each end of a written range needs a written date, so "1910 to the end of the war" takes a two-date
  rule, as the sample has. In a `period` statement, the ends can't be parts or seasons.
- A phrase in single quotes isn't understood if it begins with a digit, as `‘20 years ago’` does. Nor is
  one with a hyphen before a double quote, such as `pre-“Great War”`, or after a closing quote.
- A rule's meaning can't name a season or a part whose line spells that name in two ways, as
  `season hay time, hay-time` does. One spelling is enough, since it matches both.
- Ignored words are dropped from patterns too. So `ignore of` turns the sample's `{season} of {when}` into
  `{season} {when}`, and "the winter after the mill fire" then has every later winter.
- A landmark named "the last harvest" can't date another, since its name also counts from the issue.
- Some slips still get through with no warning. `landmark the bus came after the flood` makes a new,
  undated landmark, and `landmark School # two closed = 1923` an undated "School". A comment that's
  written as `#2 agree` is taken as words.
- If statements form a loop, as when two landmarks are related in two ways, a landmark may keep some
  days that are really impossible, even decades of them, and an article may sort by one. It never
  loses a possible day. Two halves of a landmark's date that name the same landmark are such a loop.
- Readings multiply. A phrase that nests fourteen ambiguous rules has 16,384, and takes seconds.
  Twenty years joined by "or" take under a tenth of a second, but fifty take seconds and ninety a
  minute. Words that lead into them make that several times as long. Ten phrases like "after 1900 but
  before 1903", joined by "or", take about half a minute and nearly 6 GB of memory.
- Compiling can take from seconds to over half a minute if many landmarks go back to no written date
  and are related to each other in ambiguous words, or if one conflict runs through 1,000 statements.
- Two-date statements make that likelier. Among 200 landmarks, a conflict that runs through many
  ambiguous ones can take minutes to name.
- A reading that forms a loop is ruled out a day at a time, so that takes longer the more years are
  covered. In the sample's 160, an order that contradicts a `between` is refused in about a second.

## The exact rules

You can write most vocabularies without these. [NOTES.md](NOTES.md) has the rules that must always hold,
and some finer points.

### The day to sort by

Each reading has a `sort_day`, which is a year, a month and a day. It's chosen from those of the
reading's days that count:

1. If any are on or before the issue's last day, just those count.
2. If those have gaps of over 20,000 days (about 55 years), just the days after the last such gap count.
3. If every day is after the issue, they all count, whatever their gaps.

Of the days that count, it's the one nearest to halfway between the first and the last, or the earlier
of two that are equally near. So in March 1964, "1923" sorts by 1923-07-02, "1964" by 1964-02-15, and
"next summer" by 1964-07-16. The days that don't count stay in the ranges.

- The answer's `sort_day` is found in the same way, from the days of all its readings together, so
  "the summer of '45" sorts by 1945-07-16. It doesn't matter how many readings have a day.
- Halfway is counted in calendar days, leap days included, and after any cut to the covered years.
- It's always a day that the phrase can mean. If halfway falls in a gap between ranges, it's the
  nearer day beside the gap. So "the winter after the mill fire" sorts by the first winter's last day.
- Steps don't have one, and nor does a phrase that fails.

### Comments

A line that begins with `#` is a comment. Later in a line, a `#` begins one if it has white space
before it, and white space or the line's end after it. Directly before a digit it's a word, as in
`School #2`. Any other `#` outside a comment is a mistake. So is a comment that begins with a digit on
a `landmark` line that has no `=` before it, as in `landmark School # 2 closed = 1923`.

### Slips in a name

So that a slip doesn't quietly make a new name or a new landmark, these are refused as mistakes:

- A `landmark` line with no `=` that has, outside its comment, a colon or a written date in the covered
  years, such as `landmark the fair, 1923`. Put `=` before the date. If it's really part of the name,
  end the line with `=` and the covered years.
- A `landmark` or `period` line where a name after a comma is just a year, such as 1923 or '23. Write
  `the storm of July 4 1923`, which a phrase still matches if it has the comma.
- A `landmark` line whose first name is one of a different landmark's other names.

Other `landmark` lines without `=` are taken as names.

### Counting

A part says roughly where something fell, so steps count from every day of it too: "shortly before
the end of the war" runs up to the eve of its last day. The exception is a step away from the whole's
own edge. Going later from a part whose fractions end at 1 counts from its last day, and going
earlier from one that begins at 0 counts from its first. For a part of a part, that has to be so of
each of them.

A `forward` or `back` step in months or years counts from every day of a written date, period, season
or part that's no longer than one of the step's units, even at a whole's edge. So `forward 2 years`
from 1923 is all of 1925, but `forward 2 months` counts from its last day. For this, all months are
equally long.

A number that ends in digits never fills a `{number}` directly before a month's name, whole or cut
short. So "the 11 November after the Great War" isn't understood, unless the vocabulary has another
way to read it, such as a season named `11 November`.

### Ranges

In a phrase or a landmark's date, either end of a range may be a part or a season of a written
date: any phrase whose steps from that date are all `part` or `same`. That goes for `to`, a dash with
spaces and `between … and`, but not for `1923-25`.

- The range runs from the first day that its first end could be to the last day that its second could
  be. It has a reading for each meaning of an end, and cites the statements used at both.
- Its two written dates have to make a range by themselves, and it can't end before it begins.
- Steps count from it as from any written range, but the first can't be `part` or `same`. So "late
  1923 to early 1925" has one reading. "Late 1923 to 1925" has two, as it may also be the late part
  of 1923–25.
- There's no such range from a plain year's season that runs over New Year to just the following
  year. "The winter of 1923 to 1924" is that winter.

### Dashes

A dash without spaces is read as one with spaces if it stands between two parts, between two
seasons or months, or between two four-digit years. So "late 1923–1925" has both readings of "late
1923 to 1925", and "the mid-late twenties" and "June–July 1923" aren't understood.

- A name or a pattern that spells out the words on both sides still matches them, as `part early-mid`
  or `period the 1914-1918 war` would.
- No rule takes a part or a season across a dash between two parts or two seasons, with or without
  spaces. That goes for a pattern such as `{part}-{when}` too.
- Any other dash without spaces just joins its words, as in "mid-October" and "1923-25".

### Rules with two dates

A rule with two dates has a `{when}` and, later in its pattern, one `{other}`, which takes any
phrase too. Its meaning is `{when}` with its steps, then `and` or `or`, then `{other}` with its steps.
Either half may use the other slots. The pattern needs something else that can't be left out, and the
rule applies only if both slots' words can be read.

- With `or`, each reading of either half is a reading of the whole, and further rules count from it
  as from that half. It lists the steps of its own slot, and then the rule's.
- Steps count from an `or` phrase only if they can count from some reading of each half. That goes
  for any rule's steps, and for any `or`, however deep it lies. So "after 1920 but before 1923 or
  1924" never means after 1924.
- With `and`, each pairing of the halves' readings is one reading, with the days that both have. It
  lists the steps of its `{when}`, then those of its `{other}`, and then the rule's. The same pieces
  are one reading, however they're grouped or ordered.
- No step can count from an `and` reading, so it fills only a `{when}` or `{other}` that has no steps.
  "After X but before Y" never means after "X but before Y".
- No such rule is tried on words that are just `A to B`, `A - B` or `between A and B`, where each end
  is a written date, or a part or a season of one. The rules for ranges decide those.
- A landmark may be dated by such a phrase. Both halves of an `and` then have to hold together, with
  each landmark on one day. That narrows the landmarks that it names, as an `order` does.

### Words that lead into an `or`

Words that lead into `A or B` can't apply to the whole of it if they have a kind of step that B
has and A hasn't. They then apply within the first half alone. `part` and `same` are one kind of step,
and all the rest are the other. So "late 1923 or early 1924" has just two readings, while "the summer
of 1923 or 1924" may be either summer or all of 1924.

- A half has a kind of step if any reading of its words has one. The steps of a rule that starts from
  the issue don't count, and nor do those at the ends of a written range.
- The leading words are those of a one-date rule whose pattern ends with `{when}`, or of several such
  rules in a row, with or without steps. Each of them is held to this.
- It's only for an `or` rule whose pattern begins with `{when}`. If A is itself such an `or`, the same
  words lead into that too.
- A reading that another grouping of the words gives is still returned.
