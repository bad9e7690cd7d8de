# Reviews

## 2027-01-08: independent review
I read the code, claims and guards, and tried odd phrases and vocabularies through the C caller. I
also timed 450 drawn vocabularies of 60 to 1,000 landmarks, half of them with wrong orders added.

Bugs, worst first. All are fixed, and each uses the sample vocabulary.

| Input | Right answer | What it did |
|-|-|-|
| `1837 to '39`, or `'95 to '05` | 1837–39, and a reading in the 1990s | Ran to 1939, and lost that reading |
| `.5 years after`, or `1923-4¹` | Not understood | Five years after, and 1923–41 |
| A wrong order among 60 to 300 dated landmarks | A prompt refusal | Took up to minutes |
| A sale both ten and eleven days after an undated fair | A prompt refusal | Took 26 s with 20 other landmarks |
| The rule `ante-{when}` | Matches "ante-1923" | Never matched it |
| `landmark fair = a few summers after 1996` | Cites the `years` line that cut it | Didn't |

Gaps that I tried and left for the owner, whose questions are in NOTES.md:
- "Two years after 1923" leaves out the first half of 1925.
- "Late 1923 to 1925" leaves out late 1923, with no warning.
- A `#` can turn a comment into words, or a name's end and its date into a comment.
- Dating a landmark by its second name makes another landmark.
- A loop keeps impossible days. If a sale was both "the winter after" and "shortly after" a fire, the
  fire keeps its days in December to February. The answer is too wide, but has the true date.
- Seven of the 450 vocabularies still take over ten seconds, and five over thirty. All have many
  undated landmarks. A conflict that runs through 1,000 `order` lines takes over thirty too.
- Sixteen nested ambiguous rules take 24 s. No real phrase comes near that.

The claims say what README.md calls proved. They'd permit a parser that misreads or misses any
phrase, a landmark that keeps every covered day, any citations, and any running time. README.md lists
the first three as only tested, and all six bugs lay in parsing, citations or time.

## 2027-01-08: second review, after two-date phrases and the day to sort by
I read the code and its claims, and tried about 250 odd phrases and vocabularies through the C caller.
These found nothing wrong:
- 6,000 drawn phrases. None panicked, and each day to sort by matched one that I worked out myself.
- 600 vocabularies of 3 to 200 landmarks, built from known dates. None was refused or lost a true day.
  For one landmark in each, the lines that it cites gave the same days by themselves.
- 600 more with a wrong order added, none of which took over five seconds.
- 6,000 landmarks on a 2 MB stack, and four threads that share an almanac.

Bugs, worst first. The first two are fixed, except that such a dash is reported and not read as a range.
Each uses the sample vocabulary and an issue of March 1964.

1. **A dash that means "to" between two parts or two months gives wrong dates, with no warning.** Each
   of these should be read as a range, or else reported as not understood (rule 6), as "the mid to late
   twenties" and "March – April 1923" are.

   | Input | What it means | What it did |
   |-|-|-|
   | `the mid-late twenties` | 1923 to 1929 | Just 1927-03-13 to 1928-10-19, with no day of the mid twenties |
   | `early–mid 1920s` | 1920 to 1926 | Just 1923-01-01 to 1924-08-07 |
   | `October-November 1923 or March 1924` | Either of those | Just March 1924 |
   | `June–July 1923 to March 1925` | 1923-06-01 to 1925-03-31 | Just June 1924 |
   | `landmark the fair = the early-mid twenties` and `landmark the fair = 1921` | 1921 | Refused as a conflict, against rule 4 |
   | `landmark the fair = March–April 1923` | Those two months | Refused as a statement that "can't be true" |

2. **A conflict between two lines takes minutes to name.** A release build took two minutes to refuse
   these, though it named the right lines:
   ```
   landmark the sale = between the mill fire and the summer before the school closed
   order the sale < the mill fire
   ```
   It should take seconds at most. Without "the summer before", it takes under one. README.md warns of
   a minute, but these three lines took over seven:
   ```
   landmark the fair
   landmark the sale = between the fair and the winter after the fair
   order the sale < the fair
   ```

3. **A phrase in single quotes isn't understood if it begins with a digit.** `‘1923’`, `‘20 years ago’`
   and `'16 March 1947'` all fail. They should be dated, as `‘two years ago’` is, since NOTES.md says
   that apostrophes and ordinary punctuation make no difference.

Gaps that follow the written rules but could hurt a user, for the owner to decide:
- **A short year can sort a century early.** In a 1964 issue, "the summer of '45" sorts by 1845-08-31,
  "the '50s" by 1859-12-31 and "the winter of '47" by 1848-02-29. The plain halfway day of NOTES.md's
  open question wouldn't help, as it's about fifty years from either reading.
- **"Or" beside a range still gives dates that neither half means.** "1920 to 1923 or 1930 to 1933" has
  every day from 1920 to 1933, and sorts by 1926-12-31. A landmark with that date is accepted if it's
  also put in 1926. "1920-23 or 1930-33" has just the two ranges.
- The same goes for "after 1920 and before 1923 or after 1950", which has all of 1921 to 1999, and for
  "before about 1910 or after about 1930", which has every covered day.
- "Before the winter of 1923 to 1924" has a second reading, which runs to 1924-12-31 and so includes
  that winter.
- A comma in a date splits a name. After `landmark the storm of July 4, 1923 = 4 July 1923`, that name
  isn't understood, "1923" may mean the storm, and "after 1923" begins on 1923-07-05.
- A loop can keep decades of impossible days, and an article may sort by one. With "or 1925" added to
  the sale's date in bug 2's three lines, the sale can only be in 1925. It's given 1925 to 1999, and
  sorts by 1962-07-01.

## 2027-01-08: third review, of other vocabularies and issue dates
The code is as the second review left it, so that review's bugs stand. I read it, and tried about 300
phrases and vocabularies by hand through a release build, with ten issue dates. These found nothing wrong:
- 20,000 copies of the sample with one line garbled, and garbled phrases. Most were refused, and none
  panicked or hung.
- 3,000 vocabularies with drawn seasons, parts and rules, near leap days and 1900. A phrase from an
  uncertain landmark had just the days that it had from each of the landmark's. Counting from the issue
  agreed with that, and moving everything 400 years changed nothing else.
- 7,240 vocabularies of 3 to 250 landmarks, built from known dates, with `between`, `but` and `or`. No
  true one was refused or lost a true day, and shuffling the lines changed no landmark's days. Half of
  the small ones had "before" and "after" swapped in one line, and no refusal took over 20 s.
- README.md's C example, and answers, failures and refusals under valgrind.

Bugs, worst first. The first is fixed. Each uses the sample vocabulary and an issue of March 1964.

1. **A day of the month is read as a count of years, with no warning.** Each phrase should give the day
   that it names, or else be reported as not understood (rule 6), as "the 11th November after the Great
   War" is. The sample's `{number} {season}` rules allow this reading, but no writer means it.

   | Input | What it means | What it did |
   |-|-|-|
   | `the 11 November after the Great War` | 1919-11-11 | Just November 1929 |
   | `on the 25 December before the great flood` | 1946-12-25 | Just December 1922 |
   | `landmark the memorial was unveiled = the 11 November after the Great War`, and the same landmark `= 1919` | 1919-11-11 | Refused as a conflict, against rule 4 |

2. **Minor: two spellings of a season's name make it unusable in a rule's meaning.** These lines should
   compile, as they do without `hay-time`, since the name has just one meaning. They're refused with
   `exactly one season has to be named "hay time"`, though exactly one is.
   ```
   season hay time, hay-time = June 15 to July 20
   phrase mowing after {when} = {when}, next 1 hay time
   ```

3. **Minor: a hyphen before a double quote isn't understood.** `pre-“Great War”` and `the mid-"twenties"`
   fail. They should be dated, as they are without the quotes and as `pre-‘Great War’` is, since
   NOTES.md says that ordinary punctuation makes no difference.

Gaps that follow the written rules but could hurt a user, for the owner to decide:
- **A landmark line without its `=` is accepted, and its date is lost.** `landmark the bus came: 1950`
  makes a new, undated landmark. The bus stays in 1930 or 1931, though with `=` the line is refused as
  a conflict. After `landmark the fair, 1923`, the phrase "1923" has every covered day.
- **"A summer between 1923 and 1925" is only 1924's,** though "between 1923 and 1925" has all three
  years. A landmark with that date is refused if it's also put in 1925, and no day fits "a summer
  between 1923 and 1924".
- `between` takes its first date to be the earlier. No day fits "between the school closed and the mill
  fire". If the two are uncertain, a landmark that's dated between them silently puts them in order.
- A feast that moves can only be a season, and steps count from its edge. With `season Easter = March 22
  to April 25`, "two weeks after Easter 1923" is 6 to 12 May. Easter fell on 1 April.
- `ignore of` turns the sample's `{season} of {when}` into `{season} {when}`. "The winter after the mill
  fire" then has every later winter, and sorts by 1961-12-15.
- A dash without spaces, as newsletters print it, still loses days. "Late 1923–1925" begins on
  1924-10-19, and "October 1923–1925" is just three Octobers.
- A landmark named "the last harvest" can't date another, as its name also counts from the issue.
- Ten phrases like "after 1900 but before 1903", joined by "or", take 36 s and 5.6 GB. Six take under a
  second, and no real phrase is likely to have more.
