# Reviews

## 2027-01-08: independent review
I read the code, claims and guards, and tried odd phrases and vocabularies through the C caller. I
also timed 450 drawn vocabularies of 60 to 1,000 landmarks, half of them with wrong orders added.

Bugs, worst first. All are fixed, and each uses the sample vocabulary.

| Input | Right answer | What it did |
|-|-|-|
| `1837 to '39`, or `'95 to '05` | 1837–39, and a reading in the 1990s | Ran to 1939, and lost that reading |
| `.5 years after`, or `1923-4¹` | Not understood | Five years after, and 1923–41 |
| A wrong order among 60 to 300 dated landmarks | A prompt refusal | Took up to minutes |
| A sale both ten and eleven days after an undated fair | A prompt refusal | Took 26 s with 20 other landmarks |
| The rule `ante-{when}` | Matches "ante-1923" | Never matched it |
| `landmark fair = a few summers after 1996` | Cites the `years` line that cut it | Didn't |

Gaps that I tried and left for the owner, whose questions are in NOTES.md:
- "Two years after 1923" leaves out the first half of 1925.
- "Late 1923 to 1925" leaves out late 1923, with no warning.
- A `#` can turn a comment into words, or a name's end and its date into a comment.
- Dating a landmark by its second name makes another landmark.
- A loop keeps impossible days. If a sale was both "the winter after" and "shortly after" a fire, the
  fire keeps its days in December to February. The answer is too wide, but has the true date.
- Seven of the 450 vocabularies still take over ten seconds, and five over thirty. All have many
  undated landmarks. A conflict that runs through 1,000 `order` lines takes over thirty too.
- Sixteen nested ambiguous rules take 24 s. No real phrase comes near that.

The claims say what README.md calls proved. They'd permit a parser that misreads or misses any
phrase, a landmark that keeps every covered day, any citations, and any running time. README.md lists
the first three as only tested, and all six bugs lay in parsing, citations or time.
