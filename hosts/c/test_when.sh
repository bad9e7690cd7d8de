#!/bin/sh
# Tests the small caller, whose path is the argument. It runs in the package's folder.
set -eu
when=$1
scratch=$(mktemp -d)
trap 'rm -r "$scratch"' EXIT

# Runs the caller, and compares its exit code and all that it prints with what's expected.
# It has five seconds.
check() {
  expected=$1
  shift
  status=0
  timeout 5 "$when" "$@" >"$scratch/printed" 2>&1 </dev/null || status=$?
  diff -u - "$scratch/printed"
  [ "$status" = "$expected" ] || { echo "exit code $status, not $expected: $*"; exit 1; }
}

check 1 examples/village.txt 1964-03 "early in the nineties" "when the cows came home" <<'END'
early in the nineties
  sort by 1892-01-01
  reading 1: 1890-01-01 to 1893-12-31, sort by 1892-01-01
    "nineties": 1890-01-01 to 1899-12-31
      line 41: period the nineties = 1890s
    "early in nineties": 1890-01-01 to 1893-12-31
      line 50: phrase {part} [in|of] {when} = {when}, {part}
      line 34: part early, beginning, start = 0 to 2/5
  reading 2: 1990-01-01 to 1993-12-31 (after the issue), sort by 1992-01-01
    "nineties": 1990-01-01 to 1999-12-31
      line 42: period the nineties = 1990s
    "early in nineties": 1990-01-01 to 1993-12-31
      line 50: phrase {part} [in|of] {when} = {when}, {part}
      line 34: part early, beginning, start = 0 to 2/5
when the cows came home
  not dated: the vocabulary has no way to read the phrase
END

check 0 examples/village.txt 1964-03-15 "two winters ago" <<'END'
two winters ago
  sort by 1963-01-14
  reading 1: 1962-12-01 to 1963-02-28, sort by 1963-01-14
    the issue: 1964-03-15 to 1964-03-15
    "two winters ago": 1962-12-01 to 1963-02-28
      line 79: phrase {number} {season} ago = issue, previous {number} {season}
      line 10: season winter, winters = December 1 to February 29
END

check 0 examples/village.txt 1964-03 "after the Great War but before 1925" <<'END'
after the Great War but before 1925
  sort by 1921-12-06
  reading 1: 1918-11-12 to 1924-12-31, sort by 1921-12-06
    "great war": 1914-08-04 to 1918-11-11
      line 46: period the Great War, the war = 4 August 1914 to 11 November 1918
    "after great war": 1918-11-12 to 9999-12-31
      line 53: phrase (after|post) {when} = {when}, after
    "1925": 1925-01-01 to 1925-12-31
    "before 1925": 0000-01-01 to 1924-12-31
      line 52: phrase (before|prior to|pre) {when} = {when}, before
    "after great war but before 1925": 1918-11-12 to 1924-12-31
      line 97: phrase {when} but {other} = {when} and {other}
END

check 1 examples/village.txt 1964-03 "next summer" "the summer of March 1923" <<'END'
next summer
  sort by 1964-07-16
  reading 1: 1964-06-01 to 1964-08-31 (after the issue), sort by 1964-07-16
    the issue: 1964-03-01 to 1964-03-31
    "next summer": 1964-06-01 to 1964-08-31
      line 78: phrase next {season} = issue, next 1 {season}
      line 8: season summer, summers = June 1 to August 31
the summer of March 1923
  not dated: no day fits the phrase
END

check 1 examples/village.txt 1964-02-30 "1923" <<'END'
1923
  not dated: the issue's date isn't in the calendar
END

check 2 examples/village.txt 1964- "1923" <<'END'
usage: when VOCABULARY YYYY[-MM[-DD]] PHRASE...
END

check 2 /dev/null 1964 "1923" <<'END'
/dev/null: the vocabulary needs a line such as: years 1850 to 1999
END

cat >"$scratch/impossible.txt" <<'END'
years 1850 to 1999
landmark fire = 1923
landmark fair = 1925
landmark flood = 1912
order fire < flood
END

check 2 "$scratch/impossible.txt" 1964 "fair" <<END
$scratch/impossible.txt: these statements can't all be true in the years 1850 to 1999
  line 2: landmark fire = 1923
  line 4: landmark flood = 1912
  line 5: order fire < flood
END

# Adds a sale's date and an order to the sample, and expects just those two to be refused.
check_slip() {
  { cat examples/village.txt; printf 'landmark the fair\nlandmark the sale = %s\norder %s\n' "$1" "$2"; } >"$scratch/slip.txt"
  lines=$(wc -l <"$scratch/slip.txt")
  check 2 "$scratch/slip.txt" 1964 "the sale" <<END
$scratch/slip.txt: these statements can't all be true in the years 1840 to 1999
  line $((lines - 1)): landmark the sale = $1
  line $lines: order $2
END
}

for season in spring summer autumn winter Christmas year; do
  check_slip "between the mill fire and the $season before the school closed" "the sale < the mill fire"
  check_slip "between the $season after the mill fire and the school closed" "the school closed < the sale"
  check_slip "between the fair and the $season after the fair" "the sale < the fair"
  check_slip "between the $season before the fair and the fair" "the fair < the sale"
done
