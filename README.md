# langar
A gurdwara's langar serves a free meal to everyone who comes, and nobody knows how many will. This
library tells the volunteer cooks when to start each pot.

It's called from a kitchen display that's written in C. The display keeps the clock and the buttons,
and reports head counts, finished batches, emptied pots and the volunteers on hand. The library
works out when each dish will run out, and calls for soaking, preparing or cooking a full or half
batch. The cooks can overrule any call. [NOTES.md](NOTES.md) has the finer rules.

## The words that it uses
- A **report** is something that the cooks tell the library. A **call** is a step that the library
  asks them to begin now. Its **advice** is all that the display shows, including the calls.
- The **pace** is how many guests walk in each hour, apart from any booked crowds. It's an average
  of the recent head counts. Until there are some, the library goes by the pace that you expect.
- A step's **time to spare** is how long it could wait and still have its batch ready when needed.
- The **margin** is how long before it's needed a batch should be ready. A step is **due** once it
  has no more than the margin to spare, or sooner if it would have to queue for burners or hands.
- The **holding limit** is how long cooked food may be served for. After that it has expired, and
  the cooks are told to throw it out.

## The sample kitchen
The sample display, [display.c](hosts/c/display.c), has a kitchen with 4 burners, 8 pots and 6
volunteers, who are counted as 6 hands. Its hall is open from 12:00 to 15:00, and expects 150 guests
an hour. The pace is averaged over 15 minutes, the margin is 10 minutes, and the holding limit is
two hours. There are three dishes, and 100 guests eat 100 servings of dal (lentils), 90 of sabzi
(vegetables) and 60 of rice. A batch stays in one pot from its first step until it's eaten.

| Batch | Servings | Soaking | Preparing | Cooking, with one volunteer |
|-|-|-|-|-|
| Full dal | 200 | 30 min | 10 min, 2 volunteers | 45 min, 2 burners |
| Half dal | 100 | 30 min | 10 min, 1 volunteer | 35 min, 1 burner |
| Full sabzi | 160 | | 20 min, 4 volunteers | 30 min, 1 burner |
| Half sabzi | 80 | | 15 min, 2 volunteers | 25 min, 1 burner |
| Full rice | 120 | | | 25 min, 1 burner |
| Half rice | 60 | | | 20 min, 1 burner |

## Try it
You need Stet and a C compiler. Build the library and the sample display from this folder.
```sh
stet release --lib c langar.stet -o out
cc -O2 -iquote out hosts/c/display.c out/liblangar.a -pthread -o out/display
```
Each line of the display's input is a time, and then at most one button. It draws the board after
each line that it accepts. Here the cooks look at the board at 10:25, and begin its first call.
```sh
out/display <<END
10:25
10:25 ok 1
END
```
```text
> 10:25
  150 guests an hour. Free: burners 4, pots 8, hands 6
  dal   runs out 12:00
  sabzi runs out 12:00
  rice  runs out 12:00
  CALL 1: soak full dal, 10 min to spare
> 10:25 ok 1
  150 guests an hour. Free: burners 4, pots 7, hands 6
  dal   runs out 12:00 [#1 soaking]
  sabzi runs out 12:00
  rice  runs out 12:00
```
A full dal takes 85 minutes, so it's called at 10:25, to be ready a margin before the hall opens. It
becomes batch #1. Each dish still runs out at 12:00, since that time only goes by food that's
finished or cooking.

[lunch.txt](hosts/c/lunch.txt) is a whole lunch. In this part, two buses have come unannounced, and
some of the volunteers have gone to serve. Work that's due, but short of something, is `waiting`.
```sh
out/display < hosts/c/lunch.txt | grep -A 8 'volunteers 4'
```
```text
> 12:10 volunteers 4
  410 guests an hour. Free: burners 4, pots 5, hands 4
  dal   serve #1, runs out 12:26 [#1 ready]
  sabzi serve #2, runs out 12:22 [#2 ready]
  rice  serve #3, runs out 12:26 [#3 ready]
  CALL 1: soak full dal, 68 min late
  CALL 2: prepare full sabzi, 37 min late
  CALL 3: soak full dal, 29 min to spare
  waiting: cook full rice, 8 min late, short of hands
```
These are all the buttons. After midnight, go on counting the hours, as in `24:10`.

| Button | It means | It calls `langar_Kitchen_…` |
|-|-|-|
| `count 90` | About 90 guests came since the last count | `count_heads` |
| `volunteers 4` | Four volunteers are on hand | `set_volunteers` |
| `equipment 3 8` | Three burners and eight pots can be used | `set_equipment` |
| `hours 12:00 14:15` | The hall opens and closes then | `set_hours` |
| `ok 1` | We've begun the first call | `start` or `move_on` |
| `cook full rice` | We've begun a batch, called for or not | `start` |
| `move 1 prepare` | We've moved batch 1 on, called for or not | `move_on` |
| `off sabzi 12:30` | Don't call for sabzi until then | `put_off` |
| `done 1` | Batch 1's preparing or cooking finished just now | `finish` |
| `done 1 11:25` | Batch 1's cooking finished then | `finish_at` |
| `empty 1` | Batch 1 was eaten or thrown out | `empty_pot` |
| `pour 2 1` | All of batch 2 was poured into batch 1 | `pour` |
| `expect 600 13:00 13:40` | 600 guests will eat then, besides the walk-ins | `book_crowd` |
| `cancel 1` | Crowd 1 isn't coming, or didn't come | `cancel_crowd` |

## Booking a crowd
If you know that a crowd is coming, book it, and its batches are called ahead of it. This example
starts a pot of each dish, books 600 guests, and shows the last board.
```sh
out/display <<END | tail -n 11
11:05 cook full dal
11:20 cook full sabzi
11:25 cook full rice
11:35 expect 600 13:00 13:40
END
```
```text
> 11:35 expect 600 13:00 13:40
  150 guests an hour. Free: burners 0, pots 5, hands 3
  crowd 1: 600 guests, 13:00 to 13:40
  dal   runs out 13:02 [#1 cooking]
  sabzi runs out 13:01 [#2 cooking]
  rice  runs out 13:02 [#3 cooking]
  CALL 1: soak full dal, 2 min to spare
  CALL 2: soak full dal, 14 min to spare
  CALL 3: soak full dal, 25 min to spare
  CALL 4: soak full dal, 37 min to spare
  waiting: prepare full sabzi, 36 min to spare, short of hands
```
Go on counting everybody at the door. The pace on the board is just the walk-ins, since the guests
that a crowd was due to bring are taken off each count. You can book a crowd after it came, too, so
that an unannounced coach isn't taken for the day's pace.

## Changing the hours
**Count just before you change the opening time.** Otherwise the library guesses how many guests
have come since the last count, by the new hours and the pace just before the change, and that guess
stands. The pace starts over from the expected one, and the next count is of those who came since
the change. Changing only the closing time guesses nothing.

## In your own display
out/langar.h documents each type and function, and [display.c](hosts/c/display.c) uses them all.
1. Make a kitchen with `langar_Kitchen_new`, from a `langar_Setup` and a menu.
2. Report each button, with the time in seconds. Use a clock that never goes back, since a time
   that's earlier than the last one is refused.
3. Call `langar_Kitchen_advise` after each report and every few seconds, and draw what it returns.
   A call holds nothing until you report that it was begun. From the closing time on, no dish has a
   run-out time, so look at `has_closed` before you say that one will last.
4. Free each advice with `langar_drop_Advice`, and the kitchen with `langar_drop_Kitchen`.

Use a kitchen from one thread at a time. An enum value that the header doesn't list, or a lack of
memory, aborts the process. Nothing is saved, but the same reports always give the same kitchen, so
a display can log them and replay them after a restart.

## Limits
### Counts and the clock
- **Counts from two doors have to be added up before they're entered.** Each count is taken to be
  everybody who came since the last one, so a second count at the same time looks like a rush.
- **A time that's entered too far ahead can't be taken back.** Food may be shown as expired, and
  reports at the true time are refused. Restart the display, and enter the reports again with their
  right times.
- **Only one meal's hours are planned at a time.** Nothing is called for a meal or a crowd that
  comes after closing. Start the next meal's first batches yourselves, or change the hours. Once you
  change them, counts are refused until the new opening time.

### Pots
- **An overdue pot isn't flagged.** It's expected at any moment, so its dish may be out with no call
  for it, and a plain `done 1` offers it as fresh. Report it with its real finish time, as in
  `done 1 11:25`.
- **The holding limit is only for cooked food.** A batch that was soaked or prepared yesterday is
  still called to be cooked. Judge such food yourselves, and report its pot empty to discard it.
- **A dish is served from one pot at a time.** If you serve from two, or report a pot empty late,
  the next is thought to be fuller than it is, and the next call may be late. Serve from the pot
  that's offered, and report it as soon as it's empty.
- **Two pots that are poured together keep only as long as the older one.** That's so whichever way
  you pour. If either has expired, all of it is listed to be thrown out.
- **Queues for pots aren't foreseen.** Work isn't called sooner because pots will be short. Throw
  out expired food and report empty pots promptly, or bring more pots and report them with
  `equipment`.

### Crowds
- **A booking is no promise that the kitchen has the pots or burners to feed it.** A crowd is
  accepted however small the kitchen is. Work that doesn't fit only shows once it's due.
- **A crowd that doesn't come lowers the pace, unless it's cancelled.** Its guests are still taken
  off the counts, so too little is called for. Cancel it, even if it has ended.
- **A late crowd is taken for walk-ins.** The pace falls while it's awaited, and is far too high
  once it has come. Cancel it, and book it again for the time that it really comes.
- **A crowd can't be served faster than a pot a second.** If it's booked so, no number of pots seems
  enough. Book it over the time that serving it will really take.

### Calls
- **Time spent out doesn't move a dish up.** It's only as late as it takes to make, so a kitchen
  that can't keep up may never be told to cook its quickest dish. Start that dish anyway, as with
  `cook full rice`, or put the others off.
- **With a crowd booked, halves may be called in place of full batches.** That's if a full one would
  be late and a half wouldn't. In a rush, more halves may follow, and each takes a pot.
- **With no crowd booked, a size never changes just to be in time.** So near closing, a half that's
  far slower than the full batch, or a shift in the estimates, can still make a call late.
- **A batch that's due is called even if it will be ready out of turn.** A half that's ready before
  a late full batch is eaten first, so another half may be called as soon as it's begun.

## What's proved
These are proved of the Stet source, for every function call that returns. They take the reports as
true. `stet prove --list-claims` prints the exact claims, which say more than this summary does.

### Reports
- A report is refused only for the reasons in `Refusal`, and then changes nothing. One that's
  accepted records what it says. It leaves the other settings and batches alone, though it may
  change the pace and the estimates of what's left in the pots.
- Cooks can start a batch or move one forward, whatever was called and whatever is free.
- A pot that's reported late raises no other pot's estimate. Just after a pour, a dish's estimates
  add up to no more than just before. A later head count may raise either.

### Serving
- A batch that has reached the holding limit is never offered, and just those batches are listed to
  be thrown out. The limit runs from the stated finish time, or else from the report, and nothing
  restarts it. Two pots that are poured together take the earlier of their times.
- If a dish has batches that may be served, one is offered, and none of the others is older. While
  the hall is open, a dish that has none is shown as out.

### Planning
These take the pace and the estimates as given.

- A dish is shown to run out when its finished food is eaten or expires, followed by each cooking
  pot that will be ready in time.
- Food that's finished or cooking isn't called for again. A new batch is planned to follow it, and a
  dish has no work if that food lasts until closing with no gap.
- Work with no more than the margin to spare is called or shown as waiting, unless its dish is put
  off. A dish's new batches stop at the first that there's no pot for.
  [workload.stet](src/workload.stet) says how each size and time to spare follow from the food.

### Calls
- The calls in one advice, taken together, need no more burners, pots or hands than the recorded
  batches leave free. None is for a batch that the whole kitchen has too few burners to cook.
- Each call's step is the one that its batch can take now, and no batch is listed twice.
- Calls, and waiting work, are listed with the least time to spare first. A call only takes burners,
  pots or hands if each piece of waiting work with less time to spare would still have enough of
  them. But work that has no pot keeps only a pot, and work that the whole kitchen is too small for
  keeps nothing.
- Work only waits if it doesn't fit beside the calls and the waiting work ahead of it, or if the
  whole kitchen has too few burners to cook its batch.

### Crowds
- Guests who come as booked don't raise the pace. If each count in the average has the booked guests
  plus, say, 100 to 200 walk-ins an hour, the pace is 100 to 200 too. While the expected pace is
  still part of the average, that has to be in the same range.
- Just after a crowd that's still to come is booked, no dish is shown to last longer than it was
  just before.

The langar.h from `stet release` lists Kitchen's three `every method` claims as "not proved". They
are proved once for each method, as `stet prove --list-claims` shows. The header from `stet build`
lists every claim as not proved.

## What's only tested
None of these is proved. `stet test --scripts` runs the tests that check them.

- The pace, and the estimate of what's left in each pot, are as NOTES.md says. That includes the
  guesses at uncounted guests, what two pots count as once they're poured together, and that
  throwing out an expired pot changes no run-out time. [hall.tests](tests/hall.tests) compares the
  estimates with a slow model of the serving line.
- Work is called sooner than the margin when it would queue, or is ahead of a slower batch, and it
  then leaves a pot for more urgent work.
- A call leaves the board once it's followed, unless its batch is out of turn (see Limits).
- Cooks who follow every call never run out, given ample notice, equipment and volunteers, the true
  pace, and crowds that come as booked. [timely.tests](tests/timely.tests) draws menus on which
  either size is up to 90 minutes quicker. See Limits for the exceptions on a day with no crowd.
- In simulated meals where the expected pace is the true one, the sample kitchen feeds everyone at a
  steady 60, 120, 180 or 240 guests an hour, and at 300 if it has 12 pots. With 10 burners, 24 pots
  and 20 volunteers, it feeds a booked crowd of 600 in forty minutes, and wastes under 4% of the
  food. That's no promise for every kitchen that could keep up, since calling work early is a rule
  of thumb. A rush that isn't booked goes short until the batches called for it are ready.
- Each refusal gives the right reason.
- The C display works, as does the code that passes values to and from C, and the examples on this
  page print what's shown.
- The arithmetic doesn't overflow. It's checked at run time, and [largest.c](hosts/c/largest.c)
  tries the ends of the ranges.
