# Reviews
The four bugs below have been mended. A new opening time now guesses the uncounted guests, and the
owner has settled the other questions as built.

## 2027-01-07, after pouring was added (e3971cf)
Inputs are lines for the sample display, with its kitchen and menu unless another is given. The
servings were read from the advice's `batches`.

### Bugs
**1. Near closing, the same batch is called again and again, until it has taken every pot.** This
needs a menu whose half batch is quicker than the full one but takes more hands, which the library
accepts. In display.c, change half dal's `prepare_hands` from 1 to 3. Enter `13:40 volunteers 2`,
and then `13:40 ok 1` eight times.
- Right: at most one half dal is soaked, and the next calls are for sabzi and rice, as they are with
  1 or 3 volunteers. NOTES.md says that soaking batches stop new ones being called, unless the other
  size can be made. A full dal wouldn't be ready before closing, and is never called.
- Seen: after each `ok 1`, the first call is again `soak half dal, 75 min late`. All 8 pots end up
  soaking 800 servings that two volunteers can't prepare, for about 13 guests between 14:55 and
  closing. Sabzi and rice, which could have been made, stay OUT and wait for pots.

**2. Throwing out an expired pot when told to changes the run-out time after the next count.** Enter
`10:30 cook full rice`, `10:55 done 1`, `11:55 cook half rice`, `12:15 done 2`, `12:15 count 110`,
`12:55 empty 1`, `13:00 count 90`. Pot 1 expires at 12:55.
- Right: #2 has 54 servings, and rice runs out at 13:45, with no call for it. By the counts, #1
  still had food when it expired, so #2 has only fed five minutes' guests. That's the answer if #1
  is kept, or thrown out after the count. NOTES.md says that throwing out an expired pot changes no
  run-out time.
- Seen: #2 has 20.72 servings, rice runs out at 13:17, and the board calls `cook full rice, 7 min
  late`. It goes the other way too. With counts of 10 and 300, rice is shown to last until 13:10 if
  #1 was thrown out, and as about to run out if it wasn't.

### For the owner to decide
These look deliberate, but could hurt.
- **Should correcting the opening time forget the uncounted guests?** `11:30 cook full rice`,
  `11:55 done 1`, `12:40 hours 11:55 15:00`, `12:46 count 15`: the pot has 111 servings and lasts
  until 13:55, though guests have been eating from it since noon. Entering all 115 guests gives the
  true 51 servings, but a pace of 550 for 150. Counting just before the change avoids both.
  README.md doesn't say that a new opening time starts the counting over.
- **Should a pour that spoils fresh food be accepted with no warning?** This is NOTES.md's first
  question. `11:25 cook full rice`, `11:50 done 1`, `13:15 cook full rice`, `13:40 done 2`,
  `13:45 pour 1 2`: pot 1 is thought to be empty, yet at 13:50 rice is OUT, and about 100 servings
  that are ten minutes old are to be thrown out. A pour that's pressed by mistake can't be undone.
- **Should a pot that's hours overdue be flagged?** After `11:00 cook full rice`, the board at 14:00
  shows rice as OUT with no call for it. A plain `14:00 done 1` then offers it as fresh.
- **May a pour put a run-out time back by more than "slightly"?** The ticket's two halves, then
  `12:15 count 199`, `12:30 count 0`, `13:20 pour 2 1`: rice goes from 13:30 to 13:50, and its call
  from 10 minutes late to 10 to spare. Less than a serving is at stake, since the pace is 0.
- Three of README.md's limits were tried, and hurt as it says. Dal that was prepared the day before
  is called to be cooked. A pot that's reported empty 20 minutes late makes the next seem to last 20
  minutes longer. A booked crowd that doesn't come takes the pace from 150 to 0.

### What else was tried, and held
- 150,000 random days from C, with ordinary menus, odd ones, and numbers at the ends of their
  ranges. They mixed ties, pours, late reports, crowds, changes of hours and following the calls.
  Nothing panicked, ties kept the menu's order, and no run-out time moved at the moment that an
  expired pot was thrown out. 2,000 more ran clean under AddressSanitizer, with the menu freed.
- 50,000 pairs of kitchens with the same pours, late reports and steady guests, one counted at every
  press and one rarely. The pots that could be served always had the same estimates after a count.
- Whole lunches with cooks who follow every call. All are fed at 60 to 240 guests an hour if the
  expected pace is right. With the display's own 150, it's 99% at 180 and 92% at 240.
- largest.c's 32 kitchens, which took 14 s in all.

## 2027-01-08, a second look at the same code (78cc351)
This one looked at whether calls come in time, mostly with crowds booked. The two bugs above are
still there to mend.

### Bugs
Both need a booked crowd, and a half batch that's quicker than the full one by more than the margin.
In display.c, change half dal's `cook_minutes` from 35 to 20. Then enter `11:00 hours 12:00 18:00`,
`11:00 off sabzi 18:00`, `11:00 off rice 18:00`, `11:30 cook full dal`, `12:15 done 1`,
`12:15 count 10`. Dal lasts until #1 expires at 14:15. With no crowd, `soak half dal, 10 min to
spare` is called at 13:05, which is in time.

**1. Following a call that has time to spare leaves the dish out, and the call that would have
covered it never comes.** Go on with `12:15 expect 85 14:15 14:20`, `12:15 expect 150 16:20 16:25`,
`13:03`, `13:03 ok 1`, `13:05`, and follow each call.
- Right: some dal is ready by 14:15, since SPEC.md has batches called in time, and every burner and
  volunteer is free. If the cooks ignore the 13:03 call, the board at 13:05 calls both a full and a
  half, and the half is in time.
- Seen: the 13:03 call is `soak full dal, 9 min to spare`. Once it's begun, no half is called, and
  its next step, at 13:33, is `13 min late`. Dal is OUT from 14:15 to 14:28, so the whole of the
  first crowd gets none.

**2. A batch's first call comes when it's already late, though nothing has changed.** Go on instead
with `12:15 expect 300 16:10 16:25`, draw the board each minute, and follow each call.
- Right: a full dal is called by 12:50, or a half by 13:15, and dal doesn't run out.
- Seen: nothing is called or waiting up to 13:01. At 13:02 it's `soak full dal, 12 min late`, while
  a half would still have 13 minutes to spare. Dal is OUT from 14:15 to 14:27, because of a booking
  for two hours later. NOTES.md's rule for choosing a size gives this answer, but it isn't in time.

In 45,000 simulated meals with ordinary random menus, more equipment and volunteers than could be
used, the true pace and crowds that came as booked, 823 had a dish out, for up to 59 minutes. All of
those had a crowd. The ten that I read look like these two bugs, and most of the rest look like the
second. The sample's own menu was never out, in 5,000 such meals.

### For the owner to decide
These look deliberate, but could hurt. They use the sample display as it is.
- **Should a crowd that's a little late be taken for walk-ins?** `11:00 expect 300 12:30 13:00`,
  `12:30 count 75`, `12:45 count 38`, `13:00 count 187`, `13:15 count 188` is 150 walk-ins an hour,
  and the crowd 15 minutes late. The pace goes to 0, and then to 752 once the crowd has been fed.
- **Should one mistyped time end the day?** After `21:30` for `12:30`, all finished food is to be
  thrown out, and every report at the true time is refused until the display is restarted.
- **Should a pot that's emptied just as it expires leave the next one drained?** `11:00 cook half
  rice`, `11:20 done 1`, `11:40 cook half rice`, `12:00 done 2`, `13:15 count 190`: after
  `13:19 empty 1`, #2 has 60 servings, but after `13:20 empty 1` it has 6.
- **How is a meal that follows closely on another to be cooked for?** A crowd that's booked for
  16:00, after closing, is listed but gets no calls. Entering `14:25 hours 16:00 19:00` gets its dal
  called in time, but lunch's counts are then refused, and a dish that's out shows `runs out 16:00`.
- **Should two counts at one time add up?** `13:00 count 75` twice, as from two doors, gives a pace
  of 375, where `13:00 count 150` gives 150.
- A pot that's reported late is full at the report, as README.md says. After `12:00 cook half rice`,
  `12:50 done 1 12:20`, it lasts until 13:30, though if it was served from 12:20 it's gone at 13:00.
- README.md's rule of thumb can make a stretched kitchen do worse with more help or more notice. In
  10,000 simulated lunches with the sample menu and limited equipment, one more burner, pot or
  volunteer cut the share that was fed by up to 14 points, and booking the crowds by up to 16.

### What else was tried, and held
- 4,000 random days without pours printed the same boards as the build from before pouring.
- 4,000 with pours printed the same boards when moved to near the end of the clock's range, and when
  replayed with just the accepted reports.
- Four kitchens that never close ran for two years each, with two crowds a day, at the same time,
  and three of them on a new thread each day. Their calls agreed, and the process stayed under 3 MB.
