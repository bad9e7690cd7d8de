// Splits a vocabulary into its statements, one to a line.

import unicode
import ./slips

// A line of the vocabulary, without its comment unless that's the mistake.
// Lines are numbered from 1.
pub data Statement { line: Int, text: Text }

// A statement that can't be understood, and what's wrong with it.
pub data Mistake { statement: Statement, reason: Text }

pub type Keyword = years | ignore | season | number | part | period | phrase | landmark | order

// A statement in the form "keyword subject = value", where the value may be absent.
pub data Entry { statement: Statement, keyword: Keyword, subject: Text, value: Text? }

pub fn Entry.mistake(self, reason: Str) -> Mistake { Mistake { statement: @statement, reason } }

pub fn Entry.required_value(self) -> Text {
  @value else fail @mistake("expected = and then its meaning")
}

pub fn read(vocabulary: Str) -> List<Entry> {
  var entries = List<Entry>()
  plain = with_lf_ends(vocabulary.trim_prefix("\u{feff}")).into_text()
    else panic("only line ends were changed")
  for index, line in plain.lines() {
    text = unicode.trim(line)
    if not (text.is_empty() or text.starts_with("#")) { entries.push(read_line(index + 1, text)) }
  }

  entries
}

// Returns the first line that isn't UTF-8, if there's one.
pub fn first_not_text(vocabulary: [u8]) -> Statement? {
  plain = with_lf_ends(vocabulary)
  lines = plain.split('\n').list()
  index = try lines.find_where(line => line.utf8() is none)
  Statement { line: index + 1, text: lines[index].trim().utf8_lossy() }
}

// A lone CR ends a line too, or a comment in an old Mac file would hide all that follows it.
fn with_lf_ends(vocabulary: [u8]) -> List<u8> {
  vocabulary.replace("\r\n", "\n").replace("\r", "\n")
}

pub const hash_advice = "write a comment's # with a space on each side, as in \"fire # a note\", "
  + "and a numbered name with no space after it, as in \"School #2\""

fn read_line(line: Int, whole: Str) -> Entry {
  (text, comment) = cut_comment(whole)
  statement = Statement { line, text }
  if not text.split('#').list()[1..].all(rest => begins_with_digit(rest)) {
    fail Mistake { statement, reason: "a # is out of place; {hash_advice}" }
  }

  found = entry(statement)
  slips.refuse_date_in_comment(found, comment, whole)
  found
}

// Returns a line's statement and its comment, which may be empty.
fn cut_comment(line: Str) -> (Str, Str) {
  var is_after_space = false
  for (at, c) in unicode.char_indices(line) {
    if c == '#' and is_after_space and (first_char(line[at + 1..]) else ' ').is_space() {
      return (unicode.trim(line[..at]), unicode.trim(line[at + 1..]))
    }

    is_after_space = c.is_space()
  }

  (line, "")
}

fn first_char(text: Str) -> Char? { (try text.decode_char(0)).0 }

pub fn begins_with_digit(text: Str) -> Bool { first_char(text) is some(c) and unicode.is_digit(c) }

fn entry(statement: Statement) -> Entry {
  (head, value) = statement.text.cut('=')
  (word, subject) = unicode.split_prefix_where(head, c => not c.is_space())
  keyword = Keyword.from_name(word.lower_ascii()) else {
    keywords = Keyword.all.map(keyword => keyword.name).join(", ")
    fail Mistake { statement, reason: "a statement begins with one of: {keywords}" }
  }

  Entry { statement, keyword, subject: subject.trim(), value: value?.trim() }
}

test "comments and blank lines are skipped, but keep their numbers" {
  [entry] =
    read("\u{feff}# Ours\r\n\r\n  Period School #2 = 1920  # or so\r\n") else panic("one entry")
  expect entry.statement == Statement { line: 3, text: "Period School #2 = 1920" }
  expect entry.keyword == :period and entry.subject == "School #2" and entry.value == "1920"
}

expect read("\nseasons winter") fails Mistake { statement: Statement { line: 2, .. }, .. }
