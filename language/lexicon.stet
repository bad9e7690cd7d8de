// The names that a vocabulary gives to seasons, numbers, parts, periods and landmarks.

import ../dates/calendar { Fraction, FractionTerm, MonthDay, Part, Period, Season }
import ../dates/routes { Count, Start }
import ./slips
import ./statements { Entry, Statement }
import ./wording
import ./words
import ./written { Years }

// One meaning of a name, and the statement that gave it.
pub data Term<T: Owned> { value: T, statement: Statement }

// A name that's defined twice has both meanings.
pub type Terms<T: Owned> {
  by_name: Map<List<Text>, List<Term<T>>> = Map(),
  pub readonly longest: Size = 0,
}

pub fn Terms.add<T: Owned + Copy>(edit self, names: [List<Text>], term: Term<T>) {
  for name in names {
    @by_name.get_or_insert(name, []).push(term)
    @longest = max(@longest, name.size)
  }
}

pub fn Terms.named(self, name: [Text]) -> [Term<T>] {
  if name.size <= @longest and @by_name.get(name) is some(terms) { terms } else { [] }
}

pub data NoYears {}

pub data Lexicon {
  years: Term<Years>,
  ignored: Set<Text>,
  seasons: Terms<Season>,
  numbers: Terms<Count>,
  parts: Terms<Part>,
  starts: Terms<Start>,
  // Each landmark's number, by its first name. Statements with the same one are about the same
  // event.
  landmarks: Map<List<Text>, Size> = Map(),
}

pub fn Lexicon.new(entries: [Entry]) -> Lexicon {
  var lexicon = Lexicon {
    years: covered_years(entries),
    ignored: ignored_words(entries),
    seasons: Terms {},
    numbers: Terms {},
    parts: Terms {},
    starts: Terms {},
  }

  for entry in entries { lexicon.define(entry) }
  slips.refuse_second_name_first(entries, lexicon)
  lexicon
}

// Returns the words of a name or a phrase, without those that the vocabulary ignores.
pub fn Lexicon.words(self, text: Str) -> List<Text> {
  words.split(text).filter(word => not @ignored.has(word))
}

// Returns the names in an entry's subject, which has commas between them.
pub fn Lexicon.names(self, entry: Entry) -> List<List<Text>> {
  names = entry.subject.split(',').map(name => @words(name))
  if names.any(name => name.is_empty()) {
    fail entry.mistake("a name needs a word that isn't ignored")
  }

  names
}

fn Lexicon.define(edit self, entry: Entry) {
  statement = entry.statement
  match entry.keyword {
    :season => @seasons.add(@names(entry), Term { value: read_season(entry), statement })
    :part => @parts.add(@names(entry), Term { value: read_part(entry), statement })
    :number => {
      value = written.count(words.split(entry.required_value()))
        else fail entry.mistake("expected a number from 1 to 4000000, or a range such as 3 to 5")
      @numbers.add(@names(entry), Term { value, statement })
    }
    :period => {
      periods = written.periods(wording.date_words(entry.required_value()), @years.value)
      if periods.is_empty() { fail entry.mistake("expected dates such as 1920 to 1929") }
      names = @names(entry)
      slips.refuse_year_as_name(entry, names)
      for period in periods {
        @starts.add(names, Term { value: :fixed(period), statement })
      }
    }
    :landmark => {
      slips.refuse_date_without_equals(entry, @years.value)
      names = @names(entry)
      slips.refuse_year_as_name(entry, names)
      count = @landmarks.size
      landmark = @landmarks.get_or_insert(names[0], count)
      @starts.add(names, Term { value: :landmark(landmark), statement })
    }
    :years | :ignore | :phrase | :order => {}
  }
}

fn covered_years(entries: [Entry]) -> Term<Years> {
  found = entries.filter(entry => entry.keyword is :years)
  entry = found.first() else fail NoYears {}
  if found.get(1) is some(second) {
    fail second.mistake("the years were already given, on line {entry.statement.line}")
  }

  if entry.value is none
      and words.split(entry.subject) is [from, "to", to]
      and written.year(from) is some(first)
      and written.year(to) is some(last)
      and first <= last {
    return Term { value: Years { first, last }, statement: entry.statement }
  }

  fail entry.mistake("expected two years, as in: years 1850 to 1999")
}

fn ignored_words(entries: [Entry]) -> Set<Text> {
  var ignored = Set<Text>()
  for entry in entries.filter(entry => entry.keyword is :ignore) {
    if entry.value is not none { fail entry.mistake("expected just words, as in: ignore the") }
    ignored.extend(words.split(entry.subject))
  }

  ignored
}

fn read_season(entry: Entry) -> Season {
  value = words.split(entry.required_value())
  joint = value.find("to")
  first = written.month_day(value[..joint else value.size])
  last = if joint is some(at) { written.month_day(value[at + 1..]) } else { first }
  (some(start), some(end)) =
    (first, last) else fail entry.mistake("expected days such as December 1 to February 29")

  // In three years out of four, it would begin on the day that it ended, or have no days.
  if start == (MonthDay { month: 2, day: 29 }) {
    fail entry.mistake("a season can't begin on February 29")
  }

  Period.of_season(start, end)
}

fn read_part(entry: Entry) -> Part {
  if entry.required_value().words().list() is [start, "to", end]
      and read_fraction(start) is some(from)
      and read_fraction(end) is some(to)
      and from.numerator * to.denominator <= to.numerator * from.denominator {
    return Part { from, to }
  }

  fail entry.mistake("expected rising fractions from 0 to 1, such as 1/3 to 2/3")
}

fn read_fraction(text: Str) -> Fraction? {
  (above, below) = text.cut('/')
  numerator = try FractionTerm.of(try above.to_int())
  denominator = try FractionTerm.of(try (below else "1").to_int())
  if denominator > 0 and numerator <= denominator {
    Fraction { numerator, denominator }
  } else {
    none
  }
}
