// Splits a vocabulary into its statements, one to a line.

import unicode

// A line of the vocabulary, without its comment. Lines are numbered from 1.
pub data Statement { line: Int, text: Text }

// A statement that can't be understood, and what's wrong with it.
pub data Mistake { statement: Statement, reason: Text }

pub type Keyword = years | ignore | season | number | part | period | phrase | landmark | order

// A statement in the form "keyword subject = value", where the value may be absent.
pub data Entry { statement: Statement, keyword: Keyword, subject: Text, value: Text? }

pub fn Entry.mistake(self, reason: Str) -> Mistake { Mistake { statement: @statement, reason } }

pub fn Entry.required_value(self) -> Text {
  @value else fail @mistake("expected = and then its meaning")
}

pub fn read(vocabulary: Str) -> List<Entry> {
  var entries = List<Entry>()

  // A lone CR ends a line too, or a comment in an old Mac file would hide all that follows it.
  plain = vocabulary.trim_prefix("\u{feff}").replace("\r\n", "\n").replace("\r", "\n")
  for index, line in plain.lines() {
    text = unicode.trim(without_comment(line))
    if not text.is_empty() { entries.push(entry(Statement { line: index + 1, text })) }
  }

  entries
}

// A comment needs a space after its #, unless it fills the line, so that "School #2" is a name.
fn without_comment(line: Str) -> Str {
  if line.trim_start().starts_with("#") { "" } else { line.cut_text("# ").0 }
}

fn entry(statement: Statement) -> Entry {
  (head, value) = statement.text.cut('=')
  (word, subject) = unicode.split_prefix_where(head, c => not c.is_space())
  keyword = Keyword.from_name(word.lower_ascii()) else {
    keywords = Keyword.all.map(keyword => keyword.name).join(", ")
    fail Mistake { statement, reason: "a statement begins with one of: {keywords}" }
  }

  Entry { statement, keyword, subject: subject.trim(), value: value?.trim() }
}

test "comments and blank lines are skipped, but keep their numbers" {
  [entry] =
    read("\u{feff}# Ours\r\n\r\n  Period School #2 = 1920  # or so\r\n") else panic("one entry")
  expect entry.statement == Statement { line: 3, text: "Period School #2 = 1920" }
  expect entry.keyword == :period and entry.subject == "School #2" and entry.value == "1920"
}

expect read("\nseasons winter") fails Mistake { statement: Statement { line: 2, .. }, .. }
