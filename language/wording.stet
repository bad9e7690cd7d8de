// A phrase's words, with each dash that means "to" as a word of its own.
//
// That's a dash between two parts, two seasons or months, or two four-digit years. If it has no
// spaces, the phrase has a second spelling, with those words closed up as they are in a name.

import ./lexicon { Lexicon, Term, Terms }
import ./words
import ./written

pub type Wording {
  pub readonly words: List<Text> = [],
  // Where `words` has a dash between two parts or two seasons, with or without spaces.
  name_dashes: Set<Size> = Set(),
  closed: List<Text>,
  // For each of `words`, the one of `closed` that begins with it, if any does.
  begins: List<Size?> = [],
  // For each of `closed`, where it ends in `words`.
  ends: List<Size> = [],
}

pub fn Wording.new(phrase: Str, lexicon: Lexicon) -> Wording {
  var marked = List<Text>(), after_dash = Set<Size>()
  for word in words.split_marked(phrase) {
    if word == "-" or word == words.tight_dash { _ = after_dash.add(marked.size) }
    if word != words.tight_dash and not lexicon.ignored.has(words.unmarked(word)) {
      marked.push(word)
    }
  }

  closed = marked.map(word => words.unmarked(word))
  var wording = Wording { closed }
  for at, word in marked {
    is_spaced = word == "-"
    next = if is_spaced { at + 1 } else { at }
    if after_dash.has(at) and are_alike(closed[..at], closed[next..], lexicon) {
      _ = wording.name_dashes.add(wording.words.size)
      if not is_spaced { wording.push("-", none) }
    }

    for index, piece in words.open_years(word) {
      wording.push(piece, if index == 0 { at } else { none })
    }

    wording.ends.push(wording.words.size)
  }

  wording
}

fn Wording.push(edit self, take word: Text, begins: Size?) {
  @words.push(word)
  @begins.push(begins)
}

// Whether a part ends `before` and another begins `after`, or the same of seasons or months.
fn are_alike(before: [Text], after: [Text], lexicon: Lexicon) -> Bool {
  meet(before, after, lexicon.parts.longest, name => not lexicon.parts.named(name).is_empty())
    or meet(before, after, max(lexicon.seasons.longest, 1), name => {
      not lexicon.seasons.named(name).is_empty() or (name is [word] and written.is_month(word))
    })
}

fn meet(before: [Text], after: [Text], longest: Size, is_name: fn([Text]) -> Bool) -> Bool {
  var has_first = false, has_second = false
  for size in 1..=longest {
    has_first = has_first or is_name(before.last_items(size))
    has_second = has_second or is_name(after.first_items(size))
  }

  has_first and has_second
}

pub fn Wording.is_name_dash(self, at: Size) -> Bool { @name_dashes.has(at) }

// Whether it's such a dash, and was written without spaces.
pub fn Wording.is_hyphen(self, at: Size) -> Bool { @is_name_dash(at) and @begins[at] is none }

// Returns some of the words, without the dashes that had no spaces as words of their own.
pub fn Wording.closed_up(self, from: Size, to: Size) -> [Text] {
  last = @ends.partition_point(end => end < to)
  if from < to and @begins[from] is some(first) and @ends[last] == to {
    @closed[first..=last]
  } else {
    @words[from..to]
  }
}

// Returns how far a name of `size` words could go, if it begins at `from`.
pub fn Wording.reach(self, from: Size, size: Size) -> Size {
  if size > 0 and @begins.get(from) is some(some(first)) {
    @ends[min(first + size, @ends.size) - 1]
  } else {
    min(from + size, @words.size)
  }
}

// How many more words the phrase has than it would if they were closed up.
pub fn Wording.opened_count(self) -> Size { @words.size - @closed.size }

// Returns where `spelled` ends, if the phrase has it at `from` in either spelling.
pub fn Wording.end_of(self, spelled: [Text], from: Size) -> Size? {
  if @words[from..].first_items(spelled.size) == spelled { return from + spelled.size }
  to = @reach(from, spelled.size)
  if to > from + spelled.size and @closed_up(from, to) == spelled { to } else { none }
}

// Returns each meaning that some of the words have as a name, in either spelling.
pub fn Wording.named<T: Owned + Copy>(
  self,
  terms: Terms<T>,
  from: Size,
  to: Size,
) -> List<Term<T>> {
  var found = copy terms.named(@words[from..to])
  name = @closed_up(from, to)
  if name.size < to - from { found.extend(terms.named(name)) }
  found
}
