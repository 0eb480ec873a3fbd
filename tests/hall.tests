// A slow model of the serving line. It hands out dal minute by minute, from the pots that have
// been reported by then, so no later report can change what a guest ate.

import ../langar { Hours, Kitchen, Setup }
import ../src/batch { BatchId }
import ./helpers { amounts, minute }
import ./kitchens { dal, small_menu, small_setup }

const holding = 90

// Times are in minutes, and amounts in servings.
type Pot { id: BatchId, finished: u32, left: u32 = 60, left_when_last_offered: u32 = 60 }

type Hall {
  kitchen: Kitchen,
  now: u32 = 100,
  // This is in seconds, and stays before the model begins.
  opens_at: u32 = 0,
  guests_each_minute: u16 = 2,
  uncounted: u16 = 0,
  cooking: List<BatchId> = [],
  // The booked guests who come in each minute, besides the walk-ins.
  booked: Map<u32, Int> = Map(),
  // The oldest is first.
  pots: List<Pot> = [],
}

type Gap = u32 where it <= 20
type Delay = u32 where it <= 100

type Button =
  | done(u8, Delay)
  | done_now(u8)
  | empty(u8)
  | empty_offered
  | pour(u8, u8)
  | count
  | correct_opening

// A button is pressed after this many minutes.
type Press { after: Gap, button: Button }

fn Hall.new(batches: Size) -> Hall {
  hours = Hours { opens_at: 0, closes_at: u32.max_value() }
  plan = Setup { ..small_setup, holding_minutes: holding, hours }
  var hall = Hall { kitchen: Kitchen.new(0, plan, small_menu) }
  for _ in 0..batches { hall.cooking.push(hall.kitchen.start(0, dal, :half, :cook)) }
  hall.kitchen.count_heads(minute(hall.now), u16(hall.now) * hall.guests_each_minute)
  hall
}

// A crowd that begins after some minutes, and comes just as it's booked.
type Booking { after: u8, minutes: Gap, extra: Flow }

fn Hall.book(edit self, booking: Booking) {
  (start, length, flow) = (@now + booking.after, booking.minutes + 1, booking.extra + 1)
  _ = @kitchen.book_crowd(minute(@now), flow * u16(length), minute(start), minute(start + length))
  for time in start..start + length { @booked.get_or_insert(time, 0) += flow }
}

fn Hall.offered(self) -> Size? { @pots.find_where(pot => @now < pot.finished + holding) }

// Guests who find the offered pot's estimate gone are taken from the pots behind it.
fn Hall.serve_one_minute(edit self) {
  guests = @guests_each_minute + u16(@booked.get(@now) else 0)
  var hunger = u32(guests)
  now = @now
  for edit pot in @pots {
    portion = if now < pot.finished + holding { min(hunger, pot.left) } else { 0 }
    pot.left -= portion
    hunger -= portion
  }

  @now += 1
  @uncounted += guests
  @note_offered()
}

fn Hall.note_offered(edit self) {
  if @offered() is some(at) { @pots[at].left_when_last_offered = @pots[at].left }
}

fn Hall.finish(edit self, pick: u8, delay: Delay) {
  id = @cooking.remove(Int(pick) % @cooking.size)
  if delay == 0 and pick % 2 == 0 {
    @kitchen.finish(minute(@now), id)
  } else {
    @kitchen.finish_at(minute(@now), id, minute(@now - delay))
  }

  @pots.push(Pot { id, finished: @now - delay })
  @pots.sort_by(pot => (pot.finished, pot.id))
}

fn Hall.empty(edit self, at: Size) {
  if @offered() == at {
    for edit pot in @pots[at..] { pot.left = pot.left_when_last_offered }
  } else if @needs_count_first(@pots[at]) {
    @count()
  }

  @kitchen.empty_pot(minute(@now), @pots.remove(at).id)
}

// Any pot may go into any other, even if one of them has expired.
fn Hall.pour(edit self, from: u8, into: u8) {
  poured = @pots.remove(Int(from) % @pots.size)
  edit pot = @pots[Int(into) % @pots.size]
  @kitchen.pour(minute(@now), poured.id, pot.id)
  pot.finished = min(pot.finished, poured.finished)
  pot.left += poured.left
  pot.left_when_last_offered += poured.left_when_last_offered

  @pots.sort_by(each => (each.finished, each.id))
  @note_offered()
}

// The library has to guess whom an unexpired pot has fed, if it isn't the offered one and goes
// before they're counted. It takes it to have fed nobody, and the model makes no such guess.
fn Hall.needs_count_first(self, pot: Pot) -> Bool {
  @now < pot.finished + holding and pot.left < pot.left_when_last_offered
}

fn Hall.count(edit self) {
  @kitchen.count_heads(minute(@now), @uncounted)
  @uncounted = 0
  expected = @pots.sorted_by(pot => pot.id).map(pot => pot.left * 100)
  expect amounts(edit @kitchen, minute(@now)) == expected
}

// The next count is of those who came since. The guess at the rest is only exact at the true pace.
fn Hall.correct_opening(edit self) {
  if @kitchen.advise(minute(@now)).guests_per_hour != @guests_each_minute * 60 { @count() }
  @opens_at += 1
  @kitchen.set_hours(minute(@now), Hours { opens_at: @opens_at, closes_at: u32.max_value() })
  @uncounted = 0
}

fn Hall.press(edit self, press: Press) {
  for _ in 0..press.after { @serve_one_minute() }
  match press.button {
    :done(pick, delay) => @finish(pick, delay)
    :done_now(pick) => @finish(pick, 0)
    :empty(pick) => if not @pots.is_empty() { @empty(Int(pick) % @pots.size) }
    :empty_offered => if @offered() is some(at) { @empty(at) }
    :pour(from, into) => if @pots.size > 1 { @pour(from, into) }
    :count => @count()
    :correct_opening => @correct_opening()
  }

  expect @kitchen.advise(minute(@now)).dishes[dal].offered == @offered().map(at => @pots[at].id)
}

fn Hall.runs_out_at(self) -> Int {
  var future = copy self
  while future.pots.any(pot => pot.left > 0 and future.now < pot.finished + holding) {
    future.serve_one_minute()
  }

  minute(future.now)
}

test "at a steady pace, the dal runs out when the model's does" (presses: List<Press>) {
  var hall = Hall(presses.size)
  for press in presses {
    hall.press(press)

    // The model has no forecast for what's still cooking.
    var kitchen = copy hall.kitchen
    for id in hall.cooking { kitchen.empty_pot(minute(hall.now), id) }
    expect kitchen.advise(minute(hall.now)).dishes[dal].runs_out_at == hall.runs_out_at()
  }

  hall.count()
}

type Flow = u16 where it <= 6

test "when the pace changes, each count leaves what the model has" (presses: List<(Press, Flow)>) {
  var hall = Hall(presses.size), counted_at = hall.now
  for (press, flow) in presses {
    // A count's guests are taken to have come evenly.
    if counted_at == hall.now { hall.guests_each_minute = flow }
    hall.press(press)
    if press.button is :count { counted_at = hall.now }
  }

  hall.count()
}

test "when crowds come as booked, each count leaves what the model has, and the same pace" (
  bookings: List<Booking>,
  presses: List<Press>,
) {
  var hall = Hall(presses.size)
  for booking in bookings { hall.book(booking) }
  for press in presses {
    hall.press(press)
    expect hall.kitchen.advise(minute(hall.now)).guests_per_hour == 120
  }

  hall.count()
}
