// A small kitchen display. Each line of its input is a time and a button, and after each that it
// accepts, it draws the board. README.md lists the buttons, and lunch.txt is a sample.
#include <errno.h>
#include <stdio.h>
#include <stdlib.h>
#include <string.h>

#include "langar.h"

#define COUNT(array) (sizeof(array) / sizeof *(array))

static const char *const dish_names[] = {"dal", "sabzi", "rice"};
static const char *const size_names[] = {
  [langar_BatchSize_full] = "full", [langar_BatchSize_half] = "half",
};
static const char *const step_names[] = {
  [langar_Step_soak] = "soak", [langar_Step_prepare] = "prepare", [langar_Step_cook] = "cook",
};
static const char *const stage_names[] = {
  [langar_Stage_soaking] = "soaking", [langar_Stage_preparing] = "preparing",
  [langar_Stage_prepared] = "prepared", [langar_Stage_cooking] = "cooking",
  [langar_Stage_ready] = "ready",
};
static const char *const refusals[] = {
  [langar_Refusal_clock_went_back] = "the clock went back",
  [langar_Refusal_unknown_dish] = "there's no such dish",
  [langar_Refusal_unknown_batch] = "there's no such batch",
  [langar_Refusal_wrong_stage] = "that batch isn't at the right stage",
  [langar_Refusal_not_open_yet] = "the hall isn't open yet",
  [langar_Refusal_bad_hours] = "closing has to come after opening",
  [langar_Refusal_bad_finish_time] = "that time is before its cooking began, or is still to come",
  [langar_Refusal_bad_crowd] = "a crowd needs guests, and has to end after it starts",
  [langar_Refusal_unknown_crowd] = "there's no such crowd",
  [langar_Refusal_bad_pour] = "a batch can only be poured into another of the same dish",
};
static const char not_understood[] = "that line isn't understood";

static const langar_Dish menu[] = {
  {.servings_per_100_guests = 100,
   .full = {.servings = 200, .soak_minutes = 30, .prepare_minutes = 10, .prepare_hands = 2,
            .cook_minutes = 45, .cook_hands = 1, .burners = 2},
   .half = {.servings = 100, .soak_minutes = 30, .prepare_minutes = 10, .prepare_hands = 1,
            .cook_minutes = 35, .cook_hands = 1, .burners = 1}},
  {.servings_per_100_guests = 90,
   .full = {.servings = 160, .prepare_minutes = 20, .prepare_hands = 4,
            .cook_minutes = 30, .cook_hands = 1, .burners = 1},
   .half = {.servings = 80, .prepare_minutes = 15, .prepare_hands = 2,
            .cook_minutes = 25, .cook_hands = 1, .burners = 1}},
  {.servings_per_100_guests = 60,
   .full = {.servings = 120, .cook_minutes = 25, .cook_hands = 1, .burners = 1},
   .half = {.servings = 60, .cook_minutes = 20, .cook_hands = 1, .burners = 1}},
};

static const langar_Setup setup = {
  .resources = {.burners = 4, .pots = 8, .hands = 6},
  .holding_minutes = 120,
  .margin_minutes = 10,
  .pace_minutes = 15,
  .expected_guests_per_hour = 150,
  .hours = {.opens_at = 12 * 3600, .closes_at = 15 * 3600},
};

// ---- Drawing ----

static void print_time(int64_t time) {
  printf("%02d:%02d", (int)(time / 3600), (int)(time / 60 % 60));
}

static void print_call(const langar_Call *call) {
  printf("%s %s %s", step_names[call->step], size_names[call->size], dish_names[call->dish]);
  if (call->batch.is_some) printf(" #%lld", (long long)call->batch.value);
  printf(", %lld min %s", llabs(call->spare_seconds) / 60,
         call->spare_seconds < 0 ? "late" : "to spare");
}

static void print_crowd(const langar_Crowd *crowd) {
  printf("  crowd %lld: %u guests, ", (long long)crowd->id, crowd->guests);
  print_time(crowd->starts_at);
  printf(" to ");
  print_time(crowd->ends_at);
  puts("");
}

static void print_dish(const langar_Advice *advice, size_t dish, uint32_t now) {
  const langar_Outlook *outlook = &advice->dishes.data[dish];
  printf("  %-6s", dish_names[dish]);
  if (outlook->offered.is_some) printf("serve #%lld, ", (long long)outlook->offered.value);

  if (!outlook->runs_out_at.is_some) {
    printf(advice->has_closed ? "closed" : "lasts until closing");
  } else if (outlook->runs_out_at.value <= now) {
    printf(outlook->offered.is_some ? "about to run out" : "OUT");
  } else {
    printf("runs out ");
    print_time(outlook->runs_out_at.value);
  }
  if (outlook->is_put_off) printf(", put off");

  for (size_t i = 0; i < advice->batches.size; i++) {
    const langar_Batch *batch = &advice->batches.data[i];
    if (batch->dish != (int64_t)dish) continue;
    printf(" [#%lld %s]", (long long)batch->id, stage_names[batch->stage.kind]);
  }
  puts("");
}

static void draw(const langar_Advice *advice, uint32_t now) {
  printf("  %lld guests an hour. Free: burners %u, pots %u, hands %u\n",
         (long long)advice->guests_per_hour, advice->free.burners, advice->free.pots,
         advice->free.hands);
  for (size_t i = 0; i < advice->crowds.size; i++) print_crowd(&advice->crowds.data[i]);
  for (size_t dish = 0; dish < advice->dishes.size; dish++) print_dish(advice, dish, now);
  for (size_t i = 0; i < advice->expired.size; i++) {
    printf("  THROW OUT #%lld\n", (long long)advice->expired.data[i]);
  }
  for (size_t i = 0; i < advice->calls.size; i++) {
    printf("  CALL %zu: ", i + 1);
    print_call(&advice->calls.data[i]);
    puts("");
  }
  for (size_t i = 0; i < advice->waiting.size; i++) {
    langar_Resources lacks = advice->waiting.data[i].lacks;
    printf("  waiting: ");
    print_call(&advice->waiting.data[i].call);
    printf(", short of%s%s%s\n", lacks.burners ? " burners" : "", lacks.pots ? " pots" : "",
           lacks.hands ? " hands" : "");
  }
}

// ---- Buttons ----

// These return -1 for a word that they don't accept. C would silently wrap a number that's too
// large for the library's parameter, so ranges are checked here.
static long long read_number(const char *word, long long most) {
  char *end;
  errno = 0;
  long long number = strtoll(word, &end, 10);
  return end == word || *end || errno || number < 0 || number > most ? -1 : number;
}

// Hours go on past 24, so that the clock needn't go back at midnight.
static long long read_time(char *word) {
  char *colon = strchr(word, ':');
  if (!colon) return -1;
  *colon = 0;
  long long hours = read_number(word, UINT32_MAX / 3600 - 1), minutes = read_number(colon + 1, 59);
  return hours < 0 || minutes < 0 ? -1 : hours * 3600 + minutes * 60;
}

static int find_name(const char *word, const char *const *names, size_t count) {
  for (size_t i = 0; i < count; i++) {
    if (!strcmp(word, names[i])) return (int)i;
  }
  return -1;
}
#define READ_NAME(word, names) find_name(word, names, COUNT(names))

// These return why a button was refused, or NULL if it wasn't.
static const char *reason(langar_NothingOrRefusal result) {
  return result.kind == langar_NothingOrRefusal_ok ? NULL : refusals[result.failed];
}

static const char *start(langar_Kitchen *kitchen, uint32_t now, int64_t dish,
                         langar_BatchSize size, langar_Step step) {
  langar_IntOrRefusal result = langar_Kitchen_start(kitchen, now, dish, size, step);
  return result.kind == langar_IntOrRefusal_ok ? NULL : refusals[result.failed];
}

static const char *press(langar_Kitchen *kitchen, uint32_t now, const langar_Advice *shown,
                         char **words, int count) {
#define IS(button, arguments) (count == (arguments) + 1 && !strcmp(words[0], button))
  long long a, b, c;
  if (count == 0) return NULL;
  if (IS("count", 1) && (a = read_number(words[1], UINT16_MAX)) >= 0)
    return reason(langar_Kitchen_count_heads(kitchen, now, a));
  if (IS("volunteers", 1) && (a = read_number(words[1], UINT16_MAX)) >= 0)
    return reason(langar_Kitchen_set_volunteers(kitchen, now, a));
  if (IS("equipment", 2) && (a = read_number(words[1], UINT16_MAX)) >= 0 &&
      (b = read_number(words[2], UINT16_MAX)) >= 0)
    return reason(langar_Kitchen_set_equipment(kitchen, now, a, b));
  if (IS("hours", 2) && (a = read_time(words[1])) >= 0 && (b = read_time(words[2])) >= 0)
    return reason(langar_Kitchen_set_hours(
      kitchen, now, &(langar_Hours){.opens_at = a, .closes_at = b}));
  if (IS("done", 1) && (a = read_number(words[1], INT64_MAX)) >= 0)
    return reason(langar_Kitchen_finish(kitchen, now, a));
  if (IS("done", 2) && (a = read_number(words[1], INT64_MAX)) >= 0 &&
      (b = read_time(words[2])) >= 0)
    return reason(langar_Kitchen_finish_at(kitchen, now, a, b));
  if (IS("empty", 1) && (a = read_number(words[1], INT64_MAX)) >= 0)
    return reason(langar_Kitchen_empty_pot(kitchen, now, a));
  if (IS("pour", 2) && (a = read_number(words[1], INT64_MAX)) >= 0 &&
      (b = read_number(words[2], INT64_MAX)) >= 0)
    return reason(langar_Kitchen_pour(kitchen, now, a, b));
  if (IS("off", 2) && (a = READ_NAME(words[1], dish_names)) >= 0 && (b = read_time(words[2])) >= 0)
    return reason(langar_Kitchen_put_off(kitchen, now, a, b));
  if (IS("move", 2) && (a = read_number(words[1], INT64_MAX)) >= 0 &&
      (b = READ_NAME(words[2], step_names)) >= 0)
    return reason(langar_Kitchen_move_on(kitchen, now, a, b));
  if (IS("expect", 3) && (a = read_number(words[1], UINT16_MAX)) >= 0 &&
      (b = read_time(words[2])) >= 0 && (c = read_time(words[3])) >= 0) {
    langar_IntOrRefusal result = langar_Kitchen_book_crowd(kitchen, now, a, b, c);
    return result.kind == langar_IntOrRefusal_ok ? NULL : refusals[result.failed];
  }
  if (IS("cancel", 1) && (a = read_number(words[1], INT64_MAX)) >= 0)
    return reason(langar_Kitchen_cancel_crowd(kitchen, now, a));
  if (count == 3 && (a = READ_NAME(words[0], step_names)) >= 0 &&
      (b = READ_NAME(words[1], size_names)) >= 0 && (c = READ_NAME(words[2], dish_names)) >= 0)
    return start(kitchen, now, c, b, a);

  if (IS("ok", 1)) {
    if ((a = read_number(words[1], shown->calls.size)) < 1) return "there's no such call";
    const langar_Call *call = &shown->calls.data[a - 1];
    if (!call->batch.is_some) return start(kitchen, now, call->dish, call->size, call->step);
    return reason(langar_Kitchen_move_on(kitchen, now, call->batch.value, call->step));
  }
  return not_understood;
}

// Handles one line, and replaces the board that's `shown`.
static const char *handle(langar_Kitchen *kitchen, langar_Advice *shown, char *line) {
  char *words[5];
  int count = 0;
  for (char *word = strtok(line, " \t"); word; word = strtok(NULL, " \t")) {
    if (count == COUNT(words)) return not_understood;
    words[count++] = word;
  }
  long long now = count ? read_time(words[0]) : -1;
  if (now < 0) return not_understood;

  const char *refusal = press(kitchen, now, shown, words + 1, count - 1);
  if (refusal) return refusal;

  langar_AdviceOrRefusal advice = langar_Kitchen_advise(kitchen, now);
  if (advice.kind != langar_AdviceOrRefusal_ok) return refusals[advice.failed];
  if (shown->dishes.size) langar_drop_Advice(shown);
  *shown = advice.ok;
  draw(shown, now);
  return NULL;
}

int main(void) {
  langar_KitchenOrBadSetup made =
    langar_Kitchen_new(0, &setup, (langar_DishSlice){menu, COUNT(menu)});
  if (made.kind != langar_KitchenOrBadSetup_ok) {
    fprintf(stderr, "The setup was refused, with langar_BadSetup %d.\n", made.failed.kind);
    return 1;
  }

  langar_Advice shown = {0};  // It has no dishes until the first board is drawn.
  char *line = NULL;
  size_t capacity = 0;
  while (getline(&line, &capacity, stdin) >= 0) {
    line[strcspn(line, "#\r\n")] = 0;
    if (!*line) continue;
    printf("> %s\n", line);
    const char *refusal = handle(&made.ok, &shown, line);
    if (refusal) printf("  Refused: %s.\n", refusal);
    fflush(stdout);
  }

  free(line);
  if (shown.dishes.size) langar_drop_Advice(&shown);
  langar_drop_Kitchen(&made.ok);
}
