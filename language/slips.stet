// Refuses the slips on a `landmark` line that would otherwise be accepted, with the wrong meaning.
//
// This is the whole set. Each is checked as soon as enough of the vocabulary is known, which
// decides the one that a refusal names if there are several.
//
// 1. As each line is split up: a # that swallows the date.
// 2. As each name is defined: a date that lacks its =, and then a year that a comma cut off.
// 3. Once all the names are defined: a first name that's another landmark's second.

import unicode
import ./lexicon { Lexicon }
import ./statements { Entry, Mistake, Statement, begins_with_digit, hash_advice }
import ./wording
import ./written { Years }

// "landmark School # 2 closed = 1923" would be an undated "School". `line` includes the comment.
pub fn refuse_date_in_comment(entry: Entry, comment: Str, line: Str) {
  if is_undated_landmark(entry) and begins_with_digit(comment) {
    fail Mistake {
      statement: Statement { line: entry.statement.line, text: line },
      reason: "an undated landmark's comment can't begin with a digit; {hash_advice}",
    }
  }
}

// In "landmark the fair 1923", the date would become part of the name.
pub fn refuse_date_without_equals(entry: Entry, years: Years) {
  if not is_undated_landmark(entry) { return }

  has_colon = unicode.nfkc(entry.subject).contains(":")
  if has_colon or written.has_date_in(wording.date_words(entry.subject), years) {
    fail entry.mistake(
      "put = before a landmark's date, as in \"landmark the fair = 1923\"; if a colon or a date is "
        + "part of its name, end the line with \"= {years.first} to {years.last}\""
    )
  }
}

// The comma of "the storm of July 4, 1923" would make 1923 a name. This goes for periods too.
pub fn refuse_year_as_name(entry: Entry, names: [List<Text>]) {
  if names[1..].any(name => name is [word] and written.is_year(word)) {
    fail entry.mistake(
      "a name after a comma can't be just a year; leave out the comma, as in "
        + "\"the storm of July 4 1923\", or else the year"
    )
  }
}

// A line that began with another landmark's second name would make a second event.
pub fn refuse_second_name_first(entries: [Entry], lexicon: Lexicon) {
  landmarks = entries.filter(entry => entry.keyword is :landmark)

  // For each other name, the first name of a landmark that has it, as that was written.
  var owners = Map<List<Text>, Text>()
  for entry in landmarks {
    names = lexicon.names(entry)
    for name in names.filter(name => name != names[0]) {
      _ = owners.get_or_insert(name, entry.subject.cut(',').0.trim())
    }
  }

  for entry in landmarks {
    owner = owners.get(lexicon.names(entry)[0]) else continue
    fail entry.mistake(
      "this begins with another name of \"{owner}\"; begin with that if it's the same event, "
        + "or else with a name of its own"
    )
  }
}

fn is_undated_landmark(entry: Entry) -> Bool { entry.keyword is :landmark and entry.value is none }
