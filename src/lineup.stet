// Puts a dish's unfinished batches in the order that they'll be served. The pots that are cooking
// go first, but a batch that would be in time goes ahead of one that will be too late.

import ./batch { Batch, fresh_amount }
import ./forecast
import ./menu { Recipe }
import ./service { Service }
import ./supply { Supply }
import ./workload { Line }

pub type Lineup {
  // The batches that have their places.
  pub readonly supply: Supply,
  // The pots that are cooking, soonest first, and how many of those have their places.
  cooking: List<Batch>,
  placed: Size = 0,
  // A new batch that had to be begun before this would be late, or due before one that's ahead.
  next_start: Int,
  // When the last batch that's too late will be ready.
  gap_ends: Int,
} where placed <= cooking.size

pub spec fn Lineup.line(self) -> Line {
  Line {
    lasts: @supply.lasts_until,
    cooking: @cooking[@placed..],
    next_start: @next_start,
    gap_ends: @gap_ends,
  }
}

pub fn Lineup.new(batches: [Batch], service: Service) -> Lineup {
  spec hall = service.hall()

  proved require forecast.is_soonest_first(batches, service.conditions.now)
  claim result.supply.service == service
    and result.line() == workload.line_of(batches, service.dish_id, hall)

  Lineup {
    supply: Supply.on_hand(batches, service),
    cooking: batches.filter(batch => batch.dish == service.dish_id and batch.stage is :cooking(_)),
    next_start: service.conditions.now,
    gap_ends: service.conditions.now,
  }
}

// Adds the pots that are cooking. If another batch could be ready at `stand_in`, this stops at the
// first pot that will be too late where that batch wouldn't.
pub fn Lineup.add_cooking(edit self, stand_in: Int?) {
  claim @supply.service == old @supply.service
  claim @line() == workload.with_pots((old self).line(), stand_in, @supply.service.hall())

  while @cooking.get(@placed) is some(pot) {
    invariant @supply.service == old @supply.service
    invariant workload.with_pots(@line(), stand_in, @supply.service.hall())
      == workload.with_pots((old self).line(), stand_in, @supply.service.hall())

    ready_at = pot.earliest_ready(@supply.service.conditions.now)
    if not @supply.lasts_to(ready_at) and stand_in is some(time) and time <= @supply.lasts_until {
      return
    }

    @note_start(pot)
    @add(pot.recipe, ready_at)
    @placed += 1
  }
}

// Adds a batch that has been begun, but isn't cooking yet.
pub fn Lineup.add_begun(edit self, batch: Batch) {
  claim @supply.service == old @supply.service
  claim @line() == workload.with_begun((old self).line(), batch, @supply.service.hall())

  @note_start(batch)
  @add_uncooked(batch.recipe, batch.earliest_ready(@supply.service.conditions.now))
}

pub fn Lineup.add_new(edit self, recipe: Recipe) {
  claim @supply.service == old @supply.service
  claim @line() == workload.with_new((old self).line(), recipe, @supply.service.hall())

  @next_start = max(@next_start, @supply.lasts_until - recipe.total_duration())
  @add_uncooked(recipe, Int(@supply.service.conditions.now) + recipe.total_duration())
}

// Whether a new batch of this recipe would be in time, and in its turn.
pub fn Lineup.can_be_next(self, recipe: Recipe) -> Bool {
  start_by = @supply.lasts_until - recipe.total_duration()
  due_at = max(start_by - @supply.service.conditions.margin, @supply.service.conditions.now)
  start_by >= @next_start and not @would_overtake(recipe, due_at)
}

// Whether a new batch that's begun then could be eaten up before a late one that it's meant to
// follow is ready. It would then be needed again, just as before.
pub fn Lineup.would_overtake(self, recipe: Recipe, begun_at: Int) -> Bool {
  ready_at = begun_at + recipe.total_duration()
  ready_at < @gap_ends
    and ready_at + @supply.service.eating_time(fresh_amount(recipe), ready_at) <= @gap_ends
}

// A batch that was begun early counts as having been due then, or it would hold up those behind it.
fn Lineup.note_start(edit self, batch: Batch) {
  due_for = batch.earliest_ready(@supply.service.conditions.now) + @supply.service.conditions.margin
  @next_start = max(@next_start, min(@supply.lasts_until, due_for) - batch.recipe.total_duration())
}

// Adds a batch that could be finished by `earliest`. If it isn't needed by then, it will wait
// uncooked, and so its holding time won't start.
fn Lineup.add_uncooked(edit self, recipe: Recipe, earliest: Int) {
  @add(recipe, max(earliest, @supply.lasts_until - @supply.service.conditions.margin))
}

fn Lineup.add(edit self, recipe: Recipe, ready_at: Int) {
  if ready_at > @supply.lasts_until { @gap_ends = ready_at }
  @supply.add(fresh_amount(recipe), ready_at)
}
