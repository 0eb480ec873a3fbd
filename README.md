# langar
A library, called from C, that tells a gurdwara's volunteer cooks when to start each pot. The
display program keeps the clock and the buttons, and reports head counts, emptied or poured
pots, finished batches and volunteers. The library projects when each dish will run out, and calls
for soaking, preparing or cooking a full or half batch. [NOTES.md](NOTES.md) has the finer rules.

## Try it
```sh
stet release --lib c langar.stet -o out
cc -O2 -iquote out hosts/c/display.c out/liblangar.a -pthread -o out/display
out/display < hosts/c/lunch.txt
```
Part of what that prints:
```text
> 12:10 volunteers 4
  410 guests an hour. Free: burners 4, pots 5, hands 4
  dal   serve #1, runs out 12:26 [#1 ready]
  sabzi serve #2, runs out 12:22 [#2 ready]
  rice  serve #3, runs out 12:26 [#3 ready]
  CALL 1: soak full dal, 68 min late
  CALL 2: prepare full sabzi, 37 min late
  CALL 3: soak full dal, 29 min to spare
  waiting: cook full rice, 8 min late, short of hands
```
Each line of input is a time, and then at most one button.

| Button | It means | It calls `langar_Kitchen_…` |
|-|-|-|
| `count 90` | About 90 guests came since the last count | `count_heads` |
| `volunteers 4` | Four volunteers are on hand | `set_volunteers` |
| `equipment 3 8` | Three burners and eight pots can be used | `set_equipment` |
| `hours 12:00 14:15` | The hall opens and closes then | `set_hours` |
| `ok 1` | We've begun the first call | `start` or `move_on` |
| `cook full rice` | We've begun a batch, called for or not | `start` |
| `move 1 prepare` | We've moved batch 1 on, called for or not | `move_on` |
| `off sabzi 12:30` | Don't call for sabzi until then | `put_off` |
| `done 1` | Batch 1's preparing or cooking finished just now | `finish` |
| `done 1 11:25` | Batch 1's cooking finished then | `finish_at` |
| `empty 1` | Batch 1 was eaten or thrown out | `empty_pot` |
| `pour 2 1` | All of batch 2 was poured into batch 1 | `pour` |
| `expect 600 13:00 13:40` | 600 guests will eat then, besides the walk-ins | `book_crowd` |
| `cancel 1` | Crowd 1 isn't coming, or didn't come | `cancel_crowd` |

## Booking a crowd
If you know that a crowd is coming, book it, and its batches are called ahead of it.
```text
> 11:35 expect 600 13:00 13:40
  150 guests an hour. Free: burners 0, pots 5, hands 3
  crowd 1: 600 guests, 13:00 to 13:40
  dal   runs out 13:02 [#1 cooking]
  sabzi runs out 13:01 [#2 cooking]
  rice  runs out 13:02 [#3 cooking]
  CALL 1: soak full dal, 2 min to spare
  CALL 2: soak full dal, 14 min to spare
  CALL 3: soak full dal, 25 min to spare
  CALL 4: soak full dal, 37 min to spare
  waiting: prepare full sabzi, 36 min to spare, short of hands
```
Go on counting everybody at the door. The pace on the board is just the walk-ins, since the guests
that a crowd was due to bring are taken off each count. You can book a crowd after it came, too, so
that an unannounced coach isn't taken for the day's pace.

## Changing the hours
**Count just before you change the opening time.** Guests who haven't been counted by then are
guessed, as for a late report, by the new hours and the pace just before the change. That guess
stands. The pace starts over from the expected one, and the next count is of those who came since
the change. Changing only the closing time guesses nothing.

## In your own display
out/langar.h documents each type and function, and [display.c](hosts/c/display.c) uses them all.
1. Make a kitchen with `langar_Kitchen_new`, from a `langar_Setup` and a menu.
2. Report each button, with the time in seconds. Use a clock that never goes back, since a time
   that's earlier than the last one is refused.
3. Call `langar_Kitchen_advise` after each report and every few seconds, and draw what it returns.
   A call holds nothing until you report that it was begun. From the closing time on, no dish has a
   run-out time, so look at `has_closed` before you say that one will last.
4. Free each advice with `langar_drop_Advice`, and the kitchen with `langar_drop_Kitchen`.

Use a kitchen from one thread at a time. An enum value that the header doesn't list, or a lack of
memory, aborts the process. Nothing is saved, but the same reports always give the same kitchen, so
a display can log them and replay them after a restart.

## Limits
- **The holding limit is only for cooked food.** A batch that was soaked or prepared yesterday is
  still called to be cooked. Judge such food yourselves, and report its pot empty to discard it.
- **Time spent out doesn't move a dish up.** A kitchen that can't keep up may never be told to cook
  its quickest dish. Start that dish anyway, as with `cook full rice`, or put the others off.
- **A dish is served from one pot at a time.** If you serve from two, or report a pot empty late,
  the next is thought to be fuller than it is, and the next call may be late. Serve from the pot
  that's offered, and report it as soon as it's empty.
- **Two pots that are poured together keep only as long as the older one.** That's so whichever way
  you pour. If either has expired, all of it is listed to be thrown out.
- **Queues for pots aren't foreseen.** Work isn't called sooner because pots will be short. Throw
  out expired food and report empty pots promptly, or bring more pots and report them with
  `equipment`.
- **A booking is no promise that the kitchen has the pots or burners to feed it.** A crowd is
  accepted however small the kitchen is. Work that doesn't fit only shows once it's due.
- **A crowd that doesn't come lowers the pace, unless it's cancelled.** Its guests are still taken
  off the counts, so too little is called for. Cancel it, even if it has ended.
- **A crowd can't be served faster than a pot a second.** If it's booked so, no number of pots seems
  enough. Book it over the time that serving it will really take.
- **With a crowd booked, halves may be called in place of full batches.** That's if a full one would
  be late and a half wouldn't. In a rush, more halves may follow, and each takes a pot.
- **With no crowd booked, a size never changes just to be in time.** So near closing, a half that's
  far slower than the full batch, or a shift in the estimates, can still make a call late.
- **A batch that's due is called even if it will be ready out of turn.** A half that's ready before
  a late full batch is eaten first, so another half may be called as soon as it's begun.

## What's proved
The proofs are about the Stet source, and the calls that return. They take the reports as true.

**Reports**
- A report is refused only for the reasons in `Refusal`, and then changes nothing.
- One that's accepted records what it says, and leaves the other settings and batches alone. But a
  head count, an emptied pot, a pour, a late report or a new opening time may change the estimates
  of what's left, and a head count, new hours, a booking or a cancellation may change the pace. How
  much they change is only tested, apart from what's under Pouring and Crowds.
- A stated finish time is accepted for a batch that's cooking, from when that began up to the
  report. The pot is full at the report, which raises no other pot's estimate.
- If a late pot goes ahead of the one being served, emptying it doesn't refill that one. That's
  proved unless two pots tied for oldest, or a head count, a pour or another late report comes
  between. Those cases are only tested.
- Cooks can start a batch or move one forward, whatever was called and whatever is free.

**Pouring**
- Any finished batch can be poured into any other finished one of its dish, and is then gone. The
  other keeps its number and size, and takes the earlier of their finish times.
- A pour changes no other batch's finish time, and nothing about the other dishes' batches, the pace
  or the crowds.
- Pouring makes no food. Just after a pour, a dish's estimates add up to no more than just before,
  whether you count all its pots or just those that may be served. The pot that was poured into has
  no more than the two had, or than 65,535 servings, and no other pot's estimate rises.
- That's about servings, and not run-out times. A pour can make a dish seem to last longer, even by
  many minutes if the pace is 0. The next head count may also raise the estimates that it left.

**Crowds**
- Each booking gets the next number. A cancellation removes just that crowd, and neither changes a
  batch or its estimate. The advice lists just the crowds whose end is still to come, by number.
- Guests who come as booked don't raise the pace. If each count in the average has the booked guests
  plus, say, 100 to 200 walk-ins an hour, the pace is 100 to 200 too. Early in a meal, while the
  expected pace is still part of the average, that has to be in the same range.
- Just after a crowd that's still to come is booked, no dish is shown to run out later than it was
  just before, or to last until closing if it didn't.
- With no crowds, a pot takes as long to eat as the pace alone says. That the other answers are as
  they were before there were bookings is only tested.

**Serving**
- A batch that has reached the holding limit is never offered, and is listed to be thrown out. No
  other batch is listed. The limit runs from the stated finish time, or else from the report, and no
  later report restarts it. Only a pour can shorten it.
- If a dish has batches that may be served, one is offered, and none of them is older by that time.

**What's needed,** given the pace and the estimates of what's left in each pot
- A dish is shown to run out when its finished food is eaten or expires, followed by each cooking
  pot that will be ready in time. Every pot that's cooking counts, up to the holding limit.
- A pot is eaten at the pace, or one guest an hour if that's 0, plus the rates of the crowds that
  are due within the hours. It lasts to the last whole second that it has enough for, or until it
  expires.
- While the hall is open, a dish with nothing to offer is shown as out, whatever is cooking. The
  advice says that the hall has closed from the closing time on, and never before.
- Each piece of work's size and time to spare follow from that food, and from the batches ahead of
  it. [workload.stet](src/workload.stet) says exactly how.
- Work with no more than the margin to spare is called or shown as waiting, unless its dish is put
  off. A dish's new batches stop at the first that there's no pot for. No work is listed more often
  than it's needed, and none is called with more than the holding limit to spare.
- Food that's finished or cooking isn't called for again. A new batch is planned to follow it, and a
  dish has no work if that food lasts until closing with no gap.
- A new batch that's called is never one that the kitchen would stop counting as soon as it's begun,
  for lack of volunteers or burners. That its call then leaves the board is only tested.
- If a dish's soonest uncooked batch is soaked or prepared, and the kitchen could finish it by the
  run-out time, it's called or shown as waiting once it has no more than the margin to spare. That's
  so whatever is cooking, unless the dish is put off.
- A batch that the kitchen is too small to finish doesn't hold up its dish. If all of a dish's
  uncooked batches are like that, and both sizes are due, a new batch that the kitchen can make
  before closing is called or shown as waiting. There has to be such a size, and the dish mustn't be
  put off.
- If the kitchen has the burners for only one size, a new batch is that size, however few volunteers
  there are.

**Calls**
- No step is called for a batch, new or begun, that the whole kitchen has too few burners to cook.
  A step may be called though there are too few volunteers for a later one.
- The calls in one advice, taken together, need no more burners, pots or hands than the recorded
  batches leave free. Each call asks for all that its step takes.
- Each call's step is the one that its batch can take now, and no batch is listed twice.
- Calls, and waiting work, are listed with the least time to spare first. A call only takes burners,
  pots or hands if each piece of waiting work with less time to spare would still have enough of
  them.
- Work only waits if it doesn't fit beside the calls and the waiting work ahead of it, or if the
  whole kitchen has too few burners to cook its batch. Such a batch is shown as short of just the
  burners that the kitchen lacks.
- Waiting work that has no pot keeps only a pot from other work. Nothing is kept for a step that the
  whole kitchen is too small for, or for a batch that there are too few burners to cook.

The langar.h from `stet release` lists Kitchen's three `every method` claims as "not proved". They
are proved, once for each method: `stet prove --list-claims` gives those verdicts, and `stet prove`
refuses a method that restarts a holding time. The header from `stet build` lists every claim as
not proved.

## What's only tested
- The exact pace, and the estimate of what's left in each pot. That includes how a count's guests
  are spread over its time, that a guess includes the crowds, and that throwing out an expired pot
  changes no run-out time, at once or after a count.
- That guests who came before a late report, a pour or a new opening time, counted yet or not, are
  taken from the pots that were offered at the time. [hall.tests](tests/hall.tests) compares that
  with a slow model of the line.
- That a pot that was poured into has all that those guests left in the two, and what it counts as
  when a pot ahead of it is emptied.
- That a kitchen that never pours answers as it did before there was pouring.
- Which reason is given for a refusal.
- How much sooner than the margin work is called when it would queue for burners or hands, or is
  ahead of a slower batch. It then leaves a pot for more urgent work that isn't listed yet, but none
  for a batch that there are too few burners to cook.
- That cooks who follow every call never run out, given ample notice, equipment and volunteers, the
  true pace, and crowds that come as booked. [timely.tests](tests/timely.tests) draws menus on which
  either size is up to 90 minutes quicker. See Limits for the exceptions on a day with no crowd.
- That following the calls feeds the hall, with little waste. In simulated meals, the sample
  display's kitchen feeds everyone at a steady 60, 120, 180 or 240 guests an hour, and up to 180
  with four volunteers. That's no promise for every kitchen that could keep up, since the lookahead
  is a rule of thumb and doesn't foresee queues for pots. At 300 an hour, that kitchen leaves under
  1% of the portions unserved with its 8 pots, and none with 12. In all of those, the setup's
  expected pace is the true one. A rush that isn't booked goes short until the batches called for it
  are ready. With 10 burners, 24 pots and 20 volunteers, a booked crowd of 600 in forty minutes is
  all fed, as are the walk-ins, and under 4% of the food is wasted.
- The C display, and the code that passes values to and from C.
- That the projection's arithmetic doesn't overflow. It's checked at run time, and
  [largest.c](hosts/c/largest.c) tries the ends of the ranges.
