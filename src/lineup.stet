// Puts a dish's unfinished batches in the order that they'll be served. The pots that are cooking
// go first, but a batch that would be in time goes ahead of one that will be too late.

import ./batch { Batch, fresh_amount }
import ./clock { Time }
import ./forecast { Hall }
import ./menu { Recipe }
import ./service { Service }
import ./supply { Supply }
import ./turns { Turns }
import ./workload { Line }

pub type Lineup {
  // The batches that have their places.
  pub readonly supply: Supply,
  // The pots that are cooking, soonest first, and how many of those have their places.
  cooking: List<Batch>,
  placed: Size = 0,
  pub readonly turns: Turns,
} where placed <= cooking.size

spec fn Lineup.hall(self) -> Hall { @supply.service.hall() }

pub spec fn Lineup.line(self) -> Line {
  Line {
    lasts: @supply.lasts_until,
    cooking: @cooking[@placed..],
    next_start: @turns.next_start,
    gap_ends: @turns.gap_ends,
  }
}

// When the food is gone, and its first gap, once the rest of the cooking pots have followed.
spec fn Lineup.outcome(self) -> (Int, Int?) {
  (lasts, rest, hall) = (@supply.lasts_until, @cooking[@placed..], @hall())
  gap = @supply.first_gap else forecast.first_gap(lasts, rest, hall)
  (forecast.with_cooking(lasts, rest, hall), gap)
}

// Returns the supply that the board goes by: the finished batches, and then those that are cooking.
pub fn supply_shown(batches: [Batch], service: Service) -> Supply {
  spec hall = service.hall()

  proved require forecast.is_soonest_first(batches, service.conditions.now)
  claim result.service == service
  claim result.lasts_until == forecast.food_lasts_until(batches, service.dish_id, hall)
  claim result.runs_out_at() == forecast.runs_out_at(batches, service.dish_id, hall)

  var lineup = Lineup(batches, service)
  lineup.add_cooking(stand_in: none)
  lineup.supply
}

pub fn Lineup.new(batches: [Batch], service: Service) -> Lineup {
  spec hall = service.hall()

  proved require forecast.is_soonest_first(batches, service.conditions.now)
  claim result.supply.service == service
    and result.line() == workload.line_of(batches, service.dish_id, hall)

  Lineup {
    supply: Supply.on_hand(batches, service),
    cooking: batches.filter(batch => batch.dish == service.dish_id and batch.stage is :cooking(_)),
    turns: Turns(service.conditions.now),
  }
}

// Adds the pots that are cooking. If another batch could be ready at `stand_in`, this stops at the
// first pot that will be too late where that batch wouldn't.
pub fn Lineup.add_cooking(edit self, stand_in: Int?) {
  claim @supply.service == old @supply.service
  claim @line() == workload.with_pots((old self).line(), stand_in, @hall())
  claim @outcome() == (old self).outcome()
  claim if stand_in is none { @placed == @cooking.size }

  while @cooking.get(@placed) is some(pot) {
    invariant workload.with_pots(@line(), stand_in, @hall())
      == workload.with_pots((old self).line(), stand_in, @hall())
    invariant @outcome() == (old self).outcome()

    proof forecast.first_pot_goes_first(@supply.lasts_until, @cooking[@placed..], @hall())
    ready_at = pot.earliest_ready(@now())
    if not @supply.lasts_to(ready_at) and stand_in is some(time) and time <= @supply.lasts_until {
      return
    }

    @turns.note_begun(pot.recipe, ready_at, @supply)
    @supply.add(fresh_amount(pot.recipe), ready_at)
    @placed += 1
  }
}

// Adds a batch that has been begun, but isn't cooking yet.
pub fn Lineup.add_begun(edit self, batch: Batch) {
  claim @supply.service == old @supply.service
  claim @line() == workload.with_begun((old self).line(), batch, @hall())

  earliest = batch.earliest_ready(@now())
  @turns.note_begun(batch.recipe, earliest, @supply)
  @add_uncooked(batch.recipe, earliest)
}

pub fn Lineup.add_new(edit self, recipe: Recipe) {
  claim @supply.service == old @supply.service
  claim @line() == workload.with_new((old self).line(), recipe, @hall())

  earliest = Int(@now()) + recipe.total_duration()
  @turns.note_new(recipe, earliest, @supply)
  @add_uncooked(recipe, earliest)
}

// Adds a batch that could be finished by `earliest`. If it isn't needed by then, it will wait
// uncooked, and so its holding time won't start.
fn Lineup.add_uncooked(edit self, recipe: Recipe, earliest: Int) {
  due_for = @supply.lasts_until - @supply.service.conditions.margin
  @supply.add(fresh_amount(recipe), max(earliest, due_for))
}

fn Lineup.now(self) -> Time { @supply.service.conditions.now }
