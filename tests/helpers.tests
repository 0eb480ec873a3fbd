// How the tests press a kitchen's buttons, read its advice, and draw their inputs.

import random { Rng }
import ../langar { Kitchen }
import ../src/batch { Batch, BatchId }
import ../src/clock { Time }
import ../src/demand { Call }
import ../src/menu { Dish, DishId, Recipe }

// ---- Times ----

pub fn minute(count: u32) -> Time { count * 60 }

pub fn time_of(hours: u32, minutes: u32) -> Time { minute(hours * 60 + minutes) }

// Returns "13:20", or "13:20:24" if it isn't on the minute.
pub fn clock_text(time: Int) -> Text {
  to_the_minute = "{time / 3600}:{(time / 60 % 60).zero_pad(2)}"
  if time % 60 == 0 { to_the_minute } else { "{to_the_minute}:{(time % 60).zero_pad(2)}" }
}

// ---- Reports ----

// Puts a full batch on the serving line.
pub fn add_food(edit kitchen: Kitchen, now: Time, dish: DishId) -> BatchId {
  id = kitchen.start(now, dish, :full, :cook)
  kitchen.finish(now, id)
  id
}

pub fn follow(edit kitchen: Kitchen, now: Time, call: Call) {
  match call.batch {
    some(id) => kitchen.move_on(now, id, call.step)
    none => _ = kitchen.start(now, call.dish, call.size, call.step)
  }
}

// Whether the time for its preparing or cooking is up.
pub fn is_done(batch: Batch, now: Time) -> Bool {
  match batch.stage {
    :preparing(began) => now >= began + minute(batch.recipe.prepare_minutes)
    :cooking(began) => now >= began + minute(batch.recipe.cook_minutes)
    else => false
  }
}

// ---- Advice ----

// Returns the step, the size, any batch and the exact time to spare, as in "cook half #3, 10 min".
pub fn describe(call: Call) -> Text {
  batch = if call.batch is some(id) { " #{id}" } else { "" }
  seconds = call.spare_seconds
  spare = if seconds % 60 == 0 { "{seconds / 60} min" } else { "{seconds} s" }
  "{call.step.name} {call.size.name}{batch}, {spare}"
}

pub fn all_calls(edit kitchen: Kitchen, now: Time) -> List<(DishId, Text)> {
  kitchen.advise(now).calls.map(call => (call.dish, describe(call)))
}

pub fn calls_for(edit kitchen: Kitchen, now: Time, dish: DishId) -> List<Text> {
  kitchen.advise(now).calls.filter(call => call.dish == dish).map(describe)
}

// Returns the batch that's offered, and when the dish runs out, as in "#1, out 13:20".
pub fn outlook(edit kitchen: Kitchen, now: Time, dish: DishId) -> Text {
  shown = kitchen.advise(now).dishes[dish]
  offered = if shown.offered is some(id) { "#{id}" } else { "none" }
  time = shown.runs_out_at else return "{offered}, lasts"
  "{offered}, out {clock_text(time)}"
}

// Returns the hundredths of a serving in each finished batch.
pub fn amounts(edit kitchen: Kitchen, now: Time) -> List<u32> {
  kitchen.advise(now).batches.filter_map(batch => {
    if batch.stage is :ready(food) { some(food.hundredths_left) } else { none }
  })
}

// ---- Drawn inputs ----

// Generated numbers lean toward the ends of their ranges, so some tests draw theirs from a seed.
pub fn draw(edit rng: Rng, least: Int, most: Int) -> u16 {
  u16(least + rng.below(most - least + 1))
}

fn draw_recipe(edit rng: Rng, servings: u16) -> Recipe {
  Recipe {
    servings,
    soak_minutes: draw(edit rng, 0, 1) * draw(edit rng, 1, 30),
    prepare_minutes: draw(edit rng, 0, 1) * draw(edit rng, 1, 15),
    prepare_hands: draw(edit rng, 1, 3),
    cook_minutes: draw(edit rng, 5, 50),
    cook_hands: draw(edit rng, 1, 3),
    burners: draw(edit rng, 1, 2),
  }
}

// Either size may be much the quicker, or the smaller job.
pub fn draw_dish(edit rng: Rng) -> Dish {
  servings = draw(edit rng, 30, 120)
  Dish {
    servings_per_100_guests: draw(edit rng, 50, 130),
    full: draw_recipe(edit rng, servings * 2),
    half: draw_recipe(edit rng, servings),
  }
}
