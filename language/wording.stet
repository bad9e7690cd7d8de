// Decides what a dash means.
//
// It means "to" between two parts, two seasons or months, or two four-digit years. A phrase then
// has it as a word, with or without spaces. Any other dash without spaces only joins its words.
//
// Names and patterns are just split, so "early-mid" is two words there, and "1914-1918" is one.
// That's their closed-up spelling, and a phrase matches them in either.

import ../dates/routes { Count }
import ./lexicon { Lexicon, Term, Terms }
import ./words { Word }
import ./written

// What one of a phrase's words is, as far as dashes go.
type Role =
  | plain
  // The dash of "mid - late" or "June - July".
  | spaced_dash
  // The dash of "mid-late" or "June-July", which the closed-up spelling leaves out.
  | hyphen
  // The dash or the second year of "1914-1918", which is one word when it's closed up.
  | tail

fn Role.is_between_alike(self) -> Bool { self is :spaced_dash | :hyphen }

fn Role.begins_closed_word(self) -> Bool { self is :plain | :spaced_dash }

// Some of a phrase's words, up to but not including `to`.
pub data Run { from: Size, to: Size }

pub fn Run.size(self) -> Int { @to - @from }

// How a word came about, and from which of the closed-up words.
data Origin { role: Role, closed_at: Size }

// A phrase's words, without those that the vocabulary ignores.
pub type Wording {
  // Each dash that means "to" is one of these.
  pub readonly words: List<Text> = [],
  origins: List<Origin> = [],
  // What those were made from: the phrase as a name would be split.
  closed: List<Text>,
}

pub fn Wording.new(phrase: Str, lexicon: Lexicon) -> Wording {
  kept = without_ignored(words.scan(phrase), lexicon)
  var wording = Wording { closed: kept.map(word => word.text) }
  for at, word in kept {
    if word.text == "-" {
      is_to = are_alike(wording.closed[..at], wording.closed[at + 1..], lexicon)
      wording.push("-", if is_to { :spaced_dash } else { :plain }, at)
      continue
    }

    if word.follows_hyphen and are_alike(wording.closed[..at], wording.closed[at..], lexicon) {
      wording.push("-", :hyphen, at)
    }

    for index, piece in with_years_apart(word) {
      wording.push(piece, if index == 0 { :plain } else { :tail }, at)
    }
  }

  wording
}

fn Wording.push(edit self, take word: Text, role: Role, closed_at: Size) {
  @words.push(word)
  @origins.push(Origin { role, closed_at })
}

// Returns the words of a date that can't have parts or seasons, such as a period's.
pub fn date_words(text: Str) -> List<Text> {
  words.scan(text).flat_map(word => with_years_apart(word))
}

// Turns "1914-1918" into three words, and leaves most others as one.
fn with_years_apart(word: Word) -> List<Text> {
  var pieces = List<Text>(), from = 0
  for dash in word.year_dashes {
    pieces.push(word.text[from..dash])
    pieces.push("-")
    from = dash + 1
  }

  pieces.push(word.text[from..])
  pieces
}

// A dash that's ignored, or that comes before an ignored word, joins the next word that's kept.
fn without_ignored(take scanned: List<Word>, lexicon: Lexicon) -> List<Word> {
  var kept = List<Word>(), follows_hyphen = false
  for word in take scanned {
    if word.follows_hyphen or word.text == "-" { follows_hyphen = true }
    if lexicon.ignored.has(word.text) { continue }
    kept.push(Word { ..word, follows_hyphen })
    follows_hyphen = false
  }

  kept
}

// Whether a part ends `before` and another begins `after`, or the same of seasons or months.
fn are_alike(before: [Text], after: [Text], lexicon: Lexicon) -> Bool {
  (parts, seasons) = (lexicon.parts, lexicon.seasons)
  has_name_on_both_sides(before, after, parts.longest, name => not parts.named(name).is_empty())
    or has_name_on_both_sides(before, after, max(seasons.longest, 1), name => {
      not seasons.named(name).is_empty() or (name is [word] and written.is_month(word))
    })
}

fn has_name_on_both_sides(
  before: [Text],
  after: [Text],
  longest: Size,
  is_name: fn([Text]) -> Bool,
) -> Bool {
  var has_first = false, has_second = false
  for size in 1..=longest {
    has_first = has_first or is_name(before.last_items(size))
    has_second = has_second or is_name(after.first_items(size))
  }

  has_first and has_second
}

// Whether a rule that matched `whole` may take a part or a season of its `date`. It can't across a
// dash between two of those, as the rule "{part}-{when}" would in "mid-late 1923".
pub fn Wording.may_take_part_or_season(self, date: Run, whole: Run) -> Bool {
  not (whole.from < date.from and @origins[date.from - 1].role.is_between_alike())
    and not (date.to < whole.to and @origins[date.to].role.is_between_alike())
}

pub fn Wording.words_of(self, run: Run) -> [Text] { @words[run.from..run.to] }

// Returns some of the words in their closed-up spelling. If they begin or end partway through a
// word of that, or on a hyphen, they're returned as they are.
fn Wording.closed_up(self, run: Run) -> [Text] {
  if @origins[run.from..run.to] is [first, .., last]
      and first.role.begins_closed_word()
      and last.role is not :hyphen
      and @origins.get(run.to)?.role != :tail {
    @closed[first.closed_at..=last.closed_at]
  } else {
    @words_of(run)
  }
}

// Returns some of the words as a step shows them.
pub fn Wording.text(self, run: Run) -> Text { @closed_up(run).join(" ") }

// Reads some of the words as a number, which "1000-2000" is only when it's closed up.
pub fn Wording.count(self, run: Run) -> Count? { written.count(@closed_up(run)) }

// Returns each meaning that some of the words have as a name, in either spelling.
pub fn Wording.named<T: Owned + Copy>(self, terms: Terms<T>, run: Run) -> List<Term<T>> {
  var found = copy terms.named(@words_of(run))
  name = @closed_up(run)
  if name.size < run.size() { found.extend(terms.named(name)) }
  found
}

// Returns how far a name of `size` words could go, if it begins at `from`.
pub fn Wording.furthest_end(self, from: Size, size: Size) -> Size {
  if @origins.get(from) is some(first) and first.role.begins_closed_word() {
    from + @origins[from..].partition_point(origin => origin.closed_at < first.closed_at + size)
  } else {
    min(from + size, @words.size)
  }
}

// Returns the most words that `size` of a pattern's could match, anywhere in the phrase.
pub fn Wording.most_matched_by(self, size: Size) -> Size { size + @words.size - @closed.size }

// Returns where a pattern's own words end, if the phrase has them at `from` in either spelling. A
// pattern that spells out the words on both sides of a hyphen needn't have the hyphen too, so
// `follows_spelled` says whether it spelled out the word before.
pub fn Wording.spelled_end(self, spelled: [Text], from: Size, follows_spelled: Bool) -> Size? {
  if @words[from..].first_items(spelled.size) == spelled { return from + spelled.size }
  if @words.size == @closed.size { return none }
  if follows_spelled and @origins.get(from)?.role == :hyphen {
    return @spelled_end(spelled, from + 1, false)
  }

  to = @furthest_end(from, spelled.size)
  if to > from + spelled.size and @closed_up(Run { from, to }) == spelled { to } else { none }
}
