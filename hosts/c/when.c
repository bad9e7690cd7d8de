// A small caller, which prints the possible dates of some phrases and how each was reached.
//
//     when VOCABULARY ISSUE_DATE PHRASE...
//
// It exits with 1 if a phrase couldn't be dated, and with 2 if it couldn't start.
#include <ctype.h>
#include <stdio.h>
#include <stdlib.h>
#include <string.h>
#include "vague.h"

// The library's text has no zero byte after it, so print it with "%.*s".
#define TEXT(text) (int)(text).size, (text).data

// Returns NULL, with errno set, if the file can't be read.
static uint8_t *read_file(const char *path, size_t *size) {
  FILE *file = fopen(path, "rb");
  if (!file) return NULL;

  uint8_t *contents = NULL;
  *size = 0;
  for (size_t capacity = 4096;; capacity *= 2) {
    uint8_t *larger = realloc(contents, capacity);
    if (!larger) break;
    contents = larger;
    *size += fread(contents + *size, 1, capacity - *size, file);
    if (ferror(file)) break;
    if (feof(file)) {
      fclose(file);
      return contents;
    }
  }

  free(contents);
  fclose(file);
  return NULL;
}

// Reads 1964, 1964-03 or 1964-03-15. The library checks that it's in the calendar.
static bool read_issue(const char *text, vague_Issue *issue) {
  *issue = (vague_Issue){0};
  int64_t *fields[] = {&issue->year, &issue->month, &issue->day};
  for (int i = 0; i < 3 && isdigit((unsigned char)*text); i++) {
    char *end;
    *fields[i] = strtoll(text, &end, 10);
    if (*end != '-') return *end == '\0';
    text = end + 1;
  }
  return false;
}

static void print_date(vague_Date date) {
  printf("%04d-%02d-%02d", (int)date.year, (int)date.month, (int)date.day);
}

static void print_ranges(vague_RangeList ranges) {
  for (size_t i = 0; i < ranges.size; i++) {
    if (i > 0) printf(" or ");
    print_date(ranges.data[i].first);
    printf(" to ");
    print_date(ranges.data[i].last);
  }
}

static void print_sort_day(const char *before, vague_Date day) {
  printf("%ssort by ", before);
  print_date(day);
  printf("\n");
}

static void print_step(const vague_Step *step) {
  if (step->kind == vague_StepKind_issue_date) printf("    the issue: ");
  else if (step->kind == vague_StepKind_covered_years) printf("    within the years covered: ");
  else printf("    \"%.*s\": ", TEXT(step->words));
  print_ranges(step->ranges);
  printf("\n");

  for (size_t i = 0; i < step->statements.size; i++) {
    const vague_Statement *statement = &step->statements.data[i];
    printf("      line %lld: %.*s\n", (long long)statement->line, TEXT(statement->text));
  }
}

static bool print_phrase(const vague_Almanac *almanac, const char *phrase, const vague_Issue *issue) {
  printf("%s\n", phrase);
  vague_Bytes bytes = {(const uint8_t *)phrase, strlen(phrase)};
  vague_AnswerOrProblem answer = vague_Almanac_date(almanac, bytes, issue);
  if (answer.kind == vague_AnswerOrProblem_failed) {
    vague_Str message = vague_Problem_message(answer.failed);
    printf("  not dated: %.*s\n", TEXT(message));
    return false;
  }

  print_sort_day("  ", answer.ok.sort_day);
  for (size_t i = 0; i < answer.ok.readings.size; i++) {
    const vague_Reading *reading = &answer.ok.readings.data[i];
    printf("  reading %zu: ", i + 1);
    print_ranges(reading->ranges);
    if (reading->is_after_issue) printf(" (after the issue)");
    print_sort_day(", ", reading->sort_day);
    for (size_t j = 0; j < reading->steps.size; j++) print_step(&reading->steps.data[j]);
  }

  vague_drop_Answer(&answer.ok);
  return true;
}

int main(int argc, char **argv) {
  vague_Issue issue;
  if (argc < 4 || !read_issue(argv[2], &issue)) {
    fprintf(stderr, "usage: when VOCABULARY YYYY[-MM[-DD]] PHRASE...\n");
    return 2;
  }

  size_t size;
  uint8_t *vocabulary = read_file(argv[1], &size);
  if (!vocabulary) {
    perror(argv[1]);
    return 2;
  }

  vague_AlmanacOrRefusal almanac = vague_Almanac_compile((vague_Bytes){vocabulary, size});
  free(vocabulary);  // The almanac keeps its own copy of what it needs.
  if (almanac.kind == vague_AlmanacOrRefusal_failed) {
    fprintf(stderr, "%s: %.*s\n", argv[1], TEXT(almanac.failed.message));
    vague_drop_Refusal(&almanac.failed);
    return 2;
  }

  int status = 0;
  for (int i = 3; i < argc; i++) {
    if (!print_phrase(&almanac.ok, argv[i], &issue)) status = 1;
  }

  vague_drop_Almanac(&almanac.ok);
  return status;
}
