// Splits text into words, so that capitals and most punctuation make no difference to a phrase.
//
// Call `split` for a name, a pattern or a definition. Where a dash may mean "to", use wording.stet.

import unicode

fn is_word_char(c: Char) -> Bool { unicode.is_letter(c) or unicode.is_digit(c) }

fn is_dash(c: Char) -> Bool { c is '-' | '‐' | '‑' | '–' | '—' }

fn is_apostrophe(c: Char) -> Bool { c is '\'' | '‘' | '’' }

fn is_separator(c: Char) -> Bool {
  c.is_space()
    or unicode.trim("{c}").is_empty()
    or c is ',' | '.' | ';' | ':' | '!' | '(' | ')' | '"' | '“' | '”'
}

fn begins_with_four_digits(word: Str) -> Bool {
  word.size >= 4 and word.bytes[..4].all(byte => byte.is_digit())
}

// Whether four digits begin at `from`, and aren't just some of a word such as 1920s or 1920's.
fn has_year(chars: [Char], from: Int) -> Bool {
  0 <= from <= chars.size - 4
    and chars[from..from + 4].all(c => c.is_digit())
    and not is_word_char(chars.get(from - 1) else ' ')
    and not is_word_char(chars[from + 4..].first_where(c => not is_apostrophe(c)) else ' ')
}

// Drops differences of appearance, except that a mark such as ¹ or ½ doesn't turn into digits.
fn normalized(text: Str) -> Text {
  var done = "", run = ""
  for c in text.chars {
    if not unicode.is_digit(c) and unicode.nfkc("{c}").bytes.any(byte => byte.is_digit()) {
      done.add("{unicode.nfkc(run)}{c}")
      run.clear()
    } else {
      run.push_char(c)
    }
  }

  unicode.lower(done + unicode.nfkc(run))
}

// A dash between digits stays in its word, as in 1923-24, and so does the apostrophe of '23. A
// slash is such a dash only after a year, since 1/2 doesn't mean 1-2. Any other mark that could
// change a date, as in "1923?", "1923-" or ".5", is a word by itself.
pub fn split(text: Str) -> List<Text> {
  var found = List<Text>()
  for word in take scan(text) { found.push(take word.text) }

  found
}

// A word as `split` gives it, and what that doesn't show about dashes that had no spaces.
pub data Word {
  text: Text = "",
  // Whether a dash joined it to the word before, as in "mid-late".
  follows_hyphen: Bool = false,
  // Where `text` has a dash, and not a slash, between two four-digit years.
  year_dashes: List<Size> = [],
}

type Scanner { done: List<Word> = [], word: Word = Word {} }

fn Scanner.end_word(edit self) {
  if not @word.text.is_empty() { @done.push(replace(edit @word, Word {})) }
}

fn Scanner.add_mark(edit self, mark: Char) {
  @end_word()
  @word.text.push_char(mark)
  @end_word()
}

// Finds the same words as `split`, for wording.stet to decide what their dashes mean.
pub fn scan(text: Str) -> List<Word> {
  chars = normalized(text).char_list()
  var scanner = Scanner {}
  for at, c in chars {
    before = chars.get(at - 1) else ' '
    after = chars.get(at + 1) else ' '
    is_date_slash = c == '/' and begins_with_four_digits(scanner.word.text)
    is_point = c == '.' and after.is_digit() and not (is_word_char(before) or before is '.' | ')')
    if is_word_char(c) {
      scanner.word.text.push_char(c)
    } else if is_apostrophe(c) {
      if not after.is_digit() { continue }
      scanner.end_word()
      scanner.word.text.push('\'')
    } else if (is_dash(c) or is_date_slash) and before.is_digit() and after.is_digit() {
      if is_dash(c) and has_year(chars, at - 4) and has_year(chars, at + 1) {
        scanner.word.year_dashes.push(scanner.word.text.size)
      }

      scanner.word.text.push('-')
    } else if is_dash(c)
        and is_word_char(before)
        and (is_word_char(after) or is_apostrophe(after)) {
      scanner.end_word()
      scanner.word.follows_hyphen = true
    } else if is_dash(c) {
      scanner.add_mark('-')
    } else if is_separator(c) and not is_point {
      scanner.end_word()
    } else if not unicode.is_default_ignorable(c) {
      scanner.add_mark(c)
    }
  }

  scanner.end_word()
  take scanner.done
}

// Returns a piece of a pattern without the hyphens that join it to its neighbors, as in "pre-" and
// "-ish". A hyphen with no word only joins if there's something on both sides of it.
pub fn unjoined(piece: Str, has_neighbors: Bool) -> Text {
  if has_neighbors and unicode.trim_where(piece, is_dash).is_empty() { return "" }

  var chars = piece.char_list()
  if chars.last_items(2) is [before, last] and is_word_char(before) and is_dash(last) {
    _ = chars.pop()
  }

  if chars is [first, after, ..] and is_dash(first) and is_word_char(after) { _ = chars.remove(0) }
  chars.map(c => "{c}").join("")
}

expect split("Early in the mid-Twenties,") == ["early", "in", "the", "mid", "twenties"]
expect split("St. Ann’s FÊTE") == split("st anns fe\u{302}te")
expect split("winter of 1923–24 or 1923/4") == ["winter", "of", "1923-24", "or", "1923-4"]
expect split("mid-’20s, the 1920's") == ["mid", "'20s", "the", "1920s"]
expect split("1923? 1923- <1923") == ["1923", "?", "1923", "-", "<", "1923"]
expect split("mill\u{a0}fi\u{ad}re\r\n") == ["mill", "fire"]
expect split("-1923") == ["-", "1923"]
expect split("1923–1925") == ["1923-1925"]
