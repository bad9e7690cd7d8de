// Tests the library through its C header, up to the size of a whole archive.
#include <pthread.h>
#include <stdarg.h>
#include <stdio.h>
#include <stdlib.h>
#include <string.h>
#include <time.h>
#include "vague.h"

#define EXPECT(condition) \
  do { \
    if (!(condition)) { \
      printf("%s:%d: failed: %s\n", __FILE__, __LINE__, #condition); \
      exit(1); \
    } \
  } while (0)

#define RULES \
  "years 1840 to 1999\n" \
  "ignore the\n" \
  "season winters = December 1 to February 29\n" \
  "phrase {number} {season} after {when} = {when}, next {number} {season}\n"

static const vague_Issue issue = {.year = 1964, .month = 3};

static vague_Bytes bytes(const char *text) { return (vague_Bytes){(const uint8_t *)text, strlen(text)}; }

// Writes a date as a number such as 19231201, so that dates can be compared.
static long number(vague_Date date) { return date.year * 10000 + date.month * 100 + date.day; }

static void test_an_answer_outlives_its_inputs(void) {
  char *text = strdup(RULES "landmark the fire = October 1923 to January 1924");
  vague_AlmanacOrRefusal almanac = vague_Almanac_compile(bytes(text));
  free(text);
  EXPECT(almanac.kind == vague_AlmanacOrRefusal_ok);

  vague_AnswerOrProblem answer = vague_Almanac_date(&almanac.ok, bytes("two winters after the fire"), &issue);
  vague_drop_Almanac(&almanac.ok);
  EXPECT(answer.kind == vague_AnswerOrProblem_ok && answer.ok.readings.size == 1);

  vague_Reading reading = answer.ok.readings.data[0];
  EXPECT(reading.ranges.size == 2);
  EXPECT(number(reading.ranges.data[0].first) == 19241201 && number(reading.ranges.data[0].last) == 19250228);
  EXPECT(number(reading.ranges.data[1].first) == 19251201 && number(reading.ranges.data[1].last) == 19260228);
  EXPECT(number(reading.sort_day) == 19250228 && number(answer.ok.sort_day) == 19250228);
  EXPECT(reading.steps.size == 2 && reading.steps.data[0].kind == vague_StepKind_landmark);

  vague_Statement cited = reading.steps.data[0].statements.data[0];
  EXPECT(cited.line == 5 && memcmp(cited.text.data, "landmark the fire", 17) == 0);
  vague_drop_Answer(&answer.ok);
}

static void test_bad_input_is_reported(void) {
  vague_AlmanacOrRefusal almanac = vague_Almanac_compile(bytes(RULES "landmark f\xeate"));
  EXPECT(almanac.kind == vague_AlmanacOrRefusal_failed && almanac.failed.kind == vague_RefusalKind_not_text);
  vague_drop_Refusal(&almanac.failed);

  almanac = vague_Almanac_compile(bytes(RULES));
  EXPECT(almanac.kind == vague_AlmanacOrRefusal_ok);
  vague_AnswerOrProblem answer = vague_Almanac_date(&almanac.ok, bytes("f\xeate"), &issue);
  EXPECT(answer.kind == vague_AnswerOrProblem_failed && answer.failed == vague_Problem_not_text);
  answer = vague_Almanac_date(&almanac.ok, (vague_Bytes){NULL, 0}, &issue);
  EXPECT(answer.kind == vague_AnswerOrProblem_failed && answer.failed == vague_Problem_not_understood);
  answer = vague_Almanac_date(&almanac.ok, bytes("1923"), &(vague_Issue){.year = INT64_MAX, .month = -1});
  EXPECT(answer.kind == vague_AnswerOrProblem_failed && answer.failed == vague_Problem_bad_issue_date);
  vague_drop_Almanac(&almanac.ok);
}

static void test_twenty_years_joined_by_or_take_under_a_second(void) {
  vague_AlmanacOrRefusal almanac = vague_Almanac_compile(bytes(RULES "phrase {when} or {other} = {when} or {other}"));
  EXPECT(almanac.kind == vague_AlmanacOrRefusal_ok);

  char phrase[200] = "1901";
  for (int year = 1902; year <= 1920; year++) sprintf(phrase + strlen(phrase), " or %d", year);
  clock_t start = clock();
  vague_AnswerOrProblem answer = vague_Almanac_date(&almanac.ok, bytes(phrase), &issue);
  EXPECT(clock() - start < CLOCKS_PER_SEC);
  EXPECT(answer.kind == vague_AnswerOrProblem_ok && answer.ok.readings.size == 20);
  vague_drop_Answer(&answer.ok);
  vague_drop_Almanac(&almanac.ok);
}

// Fifty years of monthly issues, with fifty phrases in each.
enum { LANDMARKS = 1000, PHRASES = 50 * 12 * 50, THREADS = 4 };

// An invented history, in which we know the day that each landmark really happened.
static vague_Date truth[LANDMARKS];
static char vocabulary[200 * LANDMARKS] = RULES;

static void state(const char *format, ...) {
  size_t used = strlen(vocabulary);
  va_list arguments;
  va_start(arguments, format);
  EXPECT(vsnprintf(vocabulary + used, sizeof vocabulary - used, format, arguments) < (int)(sizeof vocabulary - used));
  va_end(arguments);
}

// The year in which the nth winter after a day begins.
static int winter_after(vague_Date day, int n) { return (int)day.year + n - (day.month < 12); }

// Writes a vocabulary of vague statements that are all true of the history.
static void invent_history(void) {
  srand(1);
  for (int i = 0; i < LANDMARKS; i++) {
    int anchor = i > 0 ? rand() % i : 0, winters = 1 + rand() % 4;
    if (i % 3 == 0 || truth[anchor].year > 1970) {
      int year = 1860 + rand() % 100;
      truth[i] = (vague_Date){year, 1 + rand() % 12, 1 + rand() % 28};
      state("landmark e%d, pair%d = %d to %d\n", i, i / 2, year - rand() % 5, year + rand() % 5);
    } else {
      bool is_december = rand() % 2;
      truth[i] = (vague_Date){winter_after(truth[anchor], winters) + !is_december, is_december ? 12 : 2, 9};
      if (i % 5 == 0) state("landmark e%d, pair%d = %d winters after pair%d\n", i, i / 2, winters, anchor / 2);
      else state("landmark e%d, pair%d = %d winters after e%d\n", i, i / 2, winters, anchor);
    }
  }

  for (int i = 0; i < LANDMARKS; i++) {
    int a = rand() % LANDMARKS, b = rand() % LANDMARKS;
    if (number(truth[a]) < number(truth[b])) state("order e%d < e%d\n", a, b);
  }
}

static bool covers(vague_RangeList ranges, long first, long last) {
  for (size_t i = 0; i < ranges.size; i++) {
    if (number(ranges.data[i].first) <= first && last <= number(ranges.data[i].last)) return true;
  }
  return false;
}

static void *date_phrases(void *almanac) {
  for (int i = 0; i < PHRASES / THREADS; i++) {
    int landmark = i % LANDMARKS, winters = 1 + i / LANDMARKS;
    char phrase[64];
    snprintf(phrase, sizeof phrase, "%d winters after pair%d", winters, landmark / 2);
    vague_AnswerOrProblem answer = vague_Almanac_date(almanac, bytes(phrase), &issue);
    EXPECT(answer.kind == vague_AnswerOrProblem_ok && answer.ok.readings.size == 2);

    long year = winter_after(truth[landmark], winters);
    vague_RangeList ranges = answer.ok.readings.data[landmark % 2].ranges;
    EXPECT(covers(ranges, year * 10000 + 1201, (year + 1) * 10000 + 228));
    EXPECT(!covers(ranges, year * 10000 + 1130, year * 10000 + 1130));
    vague_drop_Answer(&answer.ok);
  }
  return NULL;
}

static void test_every_answer_for_an_archive_has_the_true_date(void) {
  vague_AlmanacOrRefusal almanac = vague_Almanac_compile(bytes(vocabulary));
  EXPECT(almanac.kind == vague_AlmanacOrRefusal_ok);

  pthread_t threads[THREADS];
  for (int i = 0; i < THREADS; i++) EXPECT(pthread_create(&threads[i], NULL, date_phrases, &almanac.ok) == 0);
  for (int i = 0; i < THREADS; i++) EXPECT(pthread_join(threads[i], NULL) == 0);
  vague_drop_Almanac(&almanac.ok);
}

static void test_a_conflict_is_picked_out_of_an_archive(void) {
  int64_t lines = 0;
  for (const char *c = vocabulary; *c; c++) lines += *c == '\n';
  state("landmark first = 1990\nlandmark second = 2 winters after first\nlandmark second = 1995\n");

  vague_AlmanacOrRefusal almanac = vague_Almanac_compile(bytes(vocabulary));
  EXPECT(almanac.kind == vague_AlmanacOrRefusal_failed && almanac.failed.kind == vague_RefusalKind_conflict);
  EXPECT(almanac.failed.statements.size == 3);
  for (int i = 0; i < 3; i++) EXPECT(almanac.failed.statements.data[i].line == lines + 1 + i);
  vague_drop_Refusal(&almanac.failed);
}

int main(void) {
  test_an_answer_outlives_its_inputs();
  test_bad_input_is_reported();
  test_twenty_years_joined_by_or_take_under_a_second();
  invent_history();
  test_every_answer_for_an_archive_has_the_true_date();
  test_a_conflict_is_picked_out_of_an_archive();
}
