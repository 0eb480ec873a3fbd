// Runs kitchens whose numbers are at the ends of their ranges, where arithmetic could overflow or
// advice could be slow.
#include <assert.h>
#include <stdio.h>
#include <time.h>

#include "langar.h"

enum { DISHES = 10, POURS = 16, MOST = UINT16_MAX };

static langar_Advice advise(langar_Kitchen *kitchen, uint32_t now) {
  langar_AdviceOrRefusal advice = langar_Kitchen_advise(kitchen, now);
  assert(advice.kind == langar_AdviceOrRefusal_ok);
  return advice.ok;
}

static void book(langar_Kitchen *kitchen, uint32_t now, uint32_t starts_at, uint32_t ends_at) {
  langar_IntOrRefusal id = langar_Kitchen_book_crowd(kitchen, now, MOST, starts_at, ends_at);
  assert(id.kind == langar_IntOrRefusal_ok);
}

static void run(uint16_t servings, uint16_t appetite, uint16_t minutes, uint16_t guests,
                uint32_t crowds) {
  langar_Recipe recipe = {.servings = servings, .soak_minutes = minutes, .prepare_minutes = minutes,
                          .prepare_hands = MOST, .cook_minutes = minutes, .cook_hands = MOST,
                          .burners = MOST};
  langar_Dish menu[DISHES];
  for (int i = 0; i < DISHES; i++) {
    menu[i] = (langar_Dish){.servings_per_100_guests = appetite, .full = recipe, .half = recipe};
  }
  langar_Setup setup = {.resources = {.burners = MOST, .pots = MOST, .hands = MOST},
                        .holding_minutes = MOST, .margin_minutes = MOST - 1, .pace_minutes = MOST,
                        .expected_guests_per_hour = guests,
                        .hours = {.opens_at = 0, .closes_at = UINT32_MAX}};
  langar_KitchenOrBadSetup made = langar_Kitchen_new(0, &setup, (langar_DishSlice){menu, DISHES});
  assert(made.kind == langar_KitchenOrBadSetup_ok);
  langar_Kitchen *kitchen = &made.ok;

  // One crowd lasts as long as the clock does, so every count has to allow for it.
  if (crowds) book(kitchen, 0, 0, UINT32_MAX);

  // A day of counts, one each second.
  for (uint32_t now = 0; now < 86400; now++) {
    assert(langar_Kitchen_count_heads(kitchen, now, guests).kind == langar_NothingOrRefusal_ok);
  }

  // The rest are in no order. Half of them come in a second, and half go on to the clock's end.
  for (uint32_t i = 1; i < crowds; i++) {
    uint32_t starts_at = 86400 + i * 40503 % MOST * 60000;
    book(kitchen, 86400, starts_at, i % 2 ? starts_at + 1 : UINT32_MAX);
  }
  langar_Advice advice = advise(kitchen, 86400);
  assert(advice.crowds.size == crowds);
  assert(advice.calls.size >= 1 && advice.calls.size <= MOST);
  langar_drop_Advice(&advice);

  // Every pot is filled, at the end of the clock's range.
  for (int i = 0; i < MOST; i++) {
    langar_IntOrRefusal id = langar_Kitchen_start(kitchen, UINT32_MAX - 1, i % DISHES,
                                                  langar_BatchSize_full, langar_Step_cook);
    assert(id.kind == langar_IntOrRefusal_ok);
    if (i % 16) continue;
    assert(langar_Kitchen_finish(kitchen, UINT32_MAX - 1, id.ok).kind == langar_NothingOrRefusal_ok);
  }
  // Some are reported late, with nearly all of the clock's guests still to be counted.
  for (int id = 2; id < MOST; id += 512) {
    assert(langar_Kitchen_finish_at(kitchen, UINT32_MAX, id, UINT32_MAX - 1).kind ==
           langar_NothingOrRefusal_ok);
  }
  // Some are poured, all into one pot. Every 80th batch is a finished one of the first dish.
  for (int i = 1; i <= POURS; i++) {
    assert(langar_Kitchen_pour(kitchen, UINT32_MAX, 1 + 80 * i, 1).kind ==
           langar_NothingOrRefusal_ok);
  }
  assert(langar_Kitchen_count_heads(kitchen, UINT32_MAX, guests).kind == langar_NothingOrRefusal_ok);
  for (uint32_t id = 1; id <= crowds; id += 512) {
    assert(langar_Kitchen_cancel_crowd(kitchen, UINT32_MAX, id).kind == langar_NothingOrRefusal_ok);
  }
  advice = advise(kitchen, UINT32_MAX);
  assert(advice.calls.size == 0 && advice.free.pots == POURS && advice.batches.size == MOST - POURS);
  assert(advice.batches.data[0].stage.ready.hundredths_left <= MOST * 100);
  assert(advice.dishes.data[0].offered.is_some && advice.dishes.data[0].offered.value == 1);
  langar_drop_Advice(&advice);
  langar_drop_Kitchen(kitchen);
}

// Every pot is finished, and some expire and are thrown out before a count or a new opening time.
static void throw_out(void) {
  langar_Recipe recipe = {.servings = MOST};
  langar_Dish dish = {.servings_per_100_guests = MOST, .full = recipe, .half = recipe};
  langar_Setup setup = {.resources = {.pots = MOST}, .holding_minutes = MOST, .pace_minutes = 1,
                        .expected_guests_per_hour = MOST, .hours = {.closes_at = UINT32_MAX}};
  langar_KitchenOrBadSetup made = langar_Kitchen_new(0, &setup, (langar_DishSlice){&dish, 1});
  assert(made.kind == langar_KitchenOrBadSetup_ok);
  langar_Kitchen *kitchen = &made.ok;

  for (int id = 1; id <= MOST; id++) {
    uint32_t now = id < MOST / 2 ? 0 : UINT32_MAX - 1;
    book(kitchen, now, id, UINT32_MAX);
    assert(langar_Kitchen_start(kitchen, now, 0, langar_BatchSize_full, langar_Step_cook).ok == id);
    assert(langar_Kitchen_finish(kitchen, now, id).kind == langar_NothingOrRefusal_ok);
  }
  for (int id = 1; id <= 32; id++) {
    assert(langar_Kitchen_empty_pot(kitchen, UINT32_MAX, id).kind == langar_NothingOrRefusal_ok);
    langar_Hours hours = {.opens_at = id, .closes_at = UINT32_MAX};
    langar_NothingOrRefusal result = id % 2 ? langar_Kitchen_set_hours(kitchen, UINT32_MAX, &hours)
                                            : langar_Kitchen_count_heads(kitchen, UINT32_MAX, MOST);
    assert(result.kind == langar_NothingOrRefusal_ok);
  }
  langar_drop_Kitchen(kitchen);
}

int main(void) {
  throw_out();
  for (int ends = 0; ends < 32; ends++) {
    run(ends & 1 ? MOST : 1, ends & 2 ? MOST : 1, ends & 4 ? MOST : 0, ends & 8 ? MOST : 0,
        ends & 16 ? MOST : 0);
  }
  printf("The largest kitchens took %.1f s.\n", (double)clock() / CLOCKS_PER_SEC);
}
