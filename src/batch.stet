// A batch's way from soaking to the serving line.

import ./clock { Time }
import ./forecast
import ./menu { BatchSize, DishId, Recipe, Step }
import ./resources { Resources }
import ./rules

// Batches are numbered from 1, and no number is used twice.
pub type BatchId = Int

// A batch that has been cooked.
pub data Food {
  // If another pot was poured into it, this is the earlier of their two times.
  finished_at: Time,
  // An estimate of what was left at `as_of`, in hundredths of a serving.
  hundredths_left: u32,
  as_of: Time,
  // What it counts as when the pot ahead of it is emptied. That's a whole batch, or what it had
  // left if it was being served at a late report or a pour. Pots that are poured together add up.
  hundredths_at_most: u32,
}

// A pot is full when it's reported, however long ago it finished.
fn Food.new(recipe: Recipe, finished_at: Time, now: Time) -> Food {
  whole = fresh_amount(recipe)
  Food { finished_at, hundredths_left: whole, as_of: now, hundredths_at_most: whole }
}

// No pot counts as more than 65,535 servings.
const most_hundredths = 65_535 * 100

// Both estimates have to be as of the same time. The mix only keeps as long as its older part.
pub fn Food.mixed_with(self, other: Food) -> Food {
  Food {
    finished_at: min(@finished_at, other.finished_at),
    hundredths_left: added(@hundredths_left, other.hundredths_left),
    as_of: @as_of,
    hundredths_at_most: added(@hundredths_at_most, other.hundredths_at_most),
  }
}

fn added(first: u32, second: u32) -> u32 { u32(min(Int(first) + second, most_hundredths)) }

// A step that's under way holds the time that it began. Soaking is over when its time is up, but
// preparing and cooking go on until they're reported finished.
pub type Stage = soaking(Time) | preparing(Time) | prepared | cooking(Time) | ready(Food)

pub data Batch { id: BatchId, dish: DishId, size: BatchSize, recipe: Recipe, stage: Stage }

// Returns where this batch is, or would go, among batches that are in the order of their numbers.
pub fn position(batches: [Batch], id: BatchId) -> Size {
  batches.partition_point(batch => batch.id < id)
}

// A whole batch, in hundredths of a serving.
pub fn fresh_amount(recipe: Recipe) -> u32 { u32(recipe.servings) * 100 }

pub fn stage_of(step: Step, now: Time) -> Stage {
  claim rules.has_just_begun(result, step, now)

  match step {
    :soak => :soaking(now)
    :prepare => :preparing(now)
    :cook => :cooking(now)
  }
}

// A batch may skip a step, but never goes back. Reheating would restart its holding time.
pub table can_move_on(stage: Stage, step: Step) -> Bool {
  :soaking(_)                | :prepare or :cook => true
  :preparing(_) or :prepared | :cook             => true
  _                          | _                 => false
}

claim every stage: Stage {
  every step: Step { can_move_on(stage, step) == rules.comes_after(step, stage) }
}

// This is later than any Time if the batch isn't finished, so that such batches sort last.
pub fn Batch.finished_at(self) -> Int {
  if @stage is :ready(food) { food.finished_at } else { Int.max_value() }
}

// Returns the batch as it is once its cooking has been reported finished.
pub fn Batch.cooked(self, finished_at: Time, now: Time) -> Batch {
  Batch { ..self, stage: :ready(Food(@recipe, finished_at, now)) }
}

pub fn Batch.is_uncooked(self) -> Bool { @stage is :soaking(_) | :preparing(_) | :prepared }

// Returns the soonest that the batch could be served. A step that has overrun is expected to end
// at any moment.
pub fn Batch.earliest_ready(self, now: Time) -> Int {
  claim result == forecast.ready_at(self, now)

  prepare = @recipe.duration(:prepare)
  cook = @recipe.duration(:cook)
  match @stage {
    :soaking(began) => max(Int(began) + @recipe.duration(:soak), now) + prepare + cook
    :preparing(began) => max(Int(began) + prepare, now) + cook
    :prepared => Int(now) + cook
    :cooking(began) => max(Int(began) + cook, now)
    :ready(food) => food.finished_at
  }
}

// Returns the batches in the order that they'll be eaten.
pub fn soonest_first(batches: [Batch], now: Time) -> List<Batch> {
  claim is_permutation(result, batches) and forecast.is_soonest_first(result, now)

  batches.sorted_by(batch => batch.earliest_ready(now))
}

// Returns the step that the batch could begin now, or none if it's busy or finished.
pub fn Batch.next_step(self, now: Time) -> Step? {
  match @stage {
    :soaking(began) if now >= Int(began) + @recipe.duration(:soak) => @recipe.step_after_soaking()
    :prepared => :cook
    :soaking(_) | :preparing(_) | :cooking(_) | :ready(_) => none
  }
}

// What the batch is keeping from other work.
pub fn Batch.holds(self) -> Resources {
  match @stage {
    :preparing(_) => Resources { ..@recipe.needs(:prepare), pots: 1 }
    :cooking(_) => Resources { ..@recipe.needs(:cook), pots: 1 }
    :soaking(_) | :prepared | :ready(_) => Resources { pots: 1 }
  }
}

pub fn left_free(total: Resources, batches: [Batch]) -> Resources {
  claim result.burners == max(total.burners - rules.burners_in_use(batches), 0)
  claim result.hands == max(total.hands - rules.hands_in_use(batches), 0)
  claim result.pots == max(total.pots - batches.size, 0)

  var free = total
  for batch in batches { free = free.without(batch.holds()) }
  free
}
