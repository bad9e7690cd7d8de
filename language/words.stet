// Splits text into words, so that capitals and most punctuation make no difference to a phrase.

import unicode

fn is_word_char(c: Char) -> Bool { unicode.is_letter(c) or unicode.is_digit(c) }

fn is_dash(c: Char) -> Bool { c is '-' | '‐' | '‑' | '–' | '—' }

fn is_apostrophe(c: Char) -> Bool { c is '\'' | '‘' | '’' }

fn is_separator(c: Char) -> Bool {
  c.is_space()
    or unicode.trim("{c}").is_empty()
    or c is ',' | '.' | ';' | ':' | '!' | '(' | ')' | '"' | '“' | '”'
}

fn last_word_begins_with_year(text: Str) -> Bool {
  word = text.cut_last(' ').1 else text
  word.size >= 4 and word.bytes[..4].all(byte => byte.is_digit())
}

// Whether four digits begin at `from`, and aren't just some of a word such as 1920s or 1920's.
fn has_year(chars: [Char], from: Int) -> Bool {
  0 <= from <= chars.size - 4
    and chars[from..from + 4].all(c => c.is_digit())
    and not is_word_char(chars.get(from - 1) else ' ')
    and not is_word_char(chars[from + 4..].first_where(c => not is_apostrophe(c)) else ' ')
}

// Drops differences of appearance, except that a mark such as ¹ or ½ doesn't turn into digits.
fn normalized(text: Str) -> Text {
  var done = "", run = ""
  for c in text.chars {
    if not unicode.is_digit(c) and unicode.nfkc("{c}").bytes.any(byte => byte.is_digit()) {
      done.add("{unicode.nfkc(run)}{c}")
      run.clear()
    } else {
      run.push_char(c)
    }
  }

  unicode.lower(done + unicode.nfkc(run))
}

// A dash between digits stays in its word, as in 1923-24, and so does the apostrophe of '23. A
// slash is such a dash only after a year, since 1/2 doesn't mean 1-2. Any other mark that could
// change a date, as in "1923?", "1923-" or ".5", is a word by itself.
pub fn split(text: Str) -> List<Text> {
  split_marked(text).filter(word => word != tight_dash).map(word => unmarked(word))
}

// The same, except that a dash between two four-digit years is a word, as it is with spaces.
pub fn split_dates(text: Str) -> List<Text> {
  split_marked(text).filter(word => word != tight_dash).flat_map(word => open_years(word))
}

// Marks a dash that has no spaces. Nothing else is spelled so, since any other dash becomes "-".
pub const tight_dash = "–"

pub fn unmarked(word: Str) -> Text { word.replace(tight_dash, "-") }

pub fn open_years(word: Str) -> List<Text> {
  word.replace(tight_dash, " - ").words().map(piece => Text(piece))
}

// Like `split`, but has a `tight_dash` inside a word between two four-digit years, and as a word by
// itself between two words that a dash joined.
pub fn split_marked(text: Str) -> List<Text> {
  chars = normalized(text).char_list()
  var spaced = ""
  for at, c in chars {
    before = chars.get(at - 1) else ' '
    after = chars.get(at + 1) else ' '
    is_date_slash = c == '/' and last_word_begins_with_year(spaced)
    is_point = c == '.' and after.is_digit() and not (is_word_char(before) or before is '.' | ')')
    if is_word_char(c) {
      spaced.push_char(c)
    } else if is_apostrophe(c) {
      if after.is_digit() { spaced.add(" '") }
    } else if is_dash(c) and has_year(chars, at - 4) and has_year(chars, at + 1) {
      spaced.add(tight_dash)
    } else if (is_dash(c) or is_date_slash) and before.is_digit() and after.is_digit() {
      spaced.push('-')
    } else if is_dash(c) {
      joins_words = is_word_char(before) and (is_word_char(after) or is_apostrophe(after))
      spaced.add(if joins_words { " {tight_dash} " } else { " - " })
    } else if is_separator(c) and not is_point {
      spaced.push(' ')
    } else if not unicode.is_default_ignorable(c) {
      spaced.add(" {c} ")
    }
  }

  spaced.words().map(word => Text(word))
}

// Returns a piece of a pattern without the hyphens that join it to its neighbors, as in "pre-" and
// "-ish". A hyphen with no word only joins if there's something on both sides of it.
pub fn unjoined(piece: Str, has_neighbors: Bool) -> Text {
  if has_neighbors and unicode.trim_where(piece, is_dash).is_empty() { return "" }

  var chars = piece.char_list()
  if chars.last_items(2) is [before, last] and is_word_char(before) and is_dash(last) {
    _ = chars.pop()
  }

  if chars is [first, after, ..] and is_dash(first) and is_word_char(after) { _ = chars.remove(0) }
  chars.map(c => "{c}").join("")
}

expect split("Early in the mid-Twenties,") == ["early", "in", "the", "mid", "twenties"]
expect split("St. Ann’s FÊTE") == split("st anns fe\u{302}te")
expect split("winter of 1923–24 or 1923/4") == ["winter", "of", "1923-24", "or", "1923-4"]
expect split("mid-’20s, the 1920's") == ["mid", "'20s", "the", "1920s"]
expect split("1923? 1923- <1923") == ["1923", "?", "1923", "-", "<", "1923"]
expect split("mill\u{a0}fi\u{ad}re\r\n") == ["mill", "fire"]
expect split("-1923") == ["-", "1923"]
expect split("1923–1925") == ["1923-1925"]
expect split_dates("1922/1923–1925-07-04") == ["1922-1923", "-", "1925-07-04"]

expect split_dates("mid-1923-25 11923-1925 1920-1930's")
  == split("mid 1923-25 11923-1925 1920-1930s")
