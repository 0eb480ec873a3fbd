# Notes

## Open questions about the spec
There are none.

## Rules that must always hold
**Reports**

1. The cooks have the last word. What they start is recorded, whether or not it was called for.
2. A report that's refused changes nothing. One that's accepted records what it says, and changes
   no other batch's dish, recipe or stage.

**Serving**

3. No food is offered once it has reached the holding limit, counted from when the cooks say that it
   finished, whichever pot it's in by then.
4. Of the batches of a dish that may be served, the oldest by that time is offered.

**What's left in the pots**

5. A late report never brings back food that was eaten.
6. Pouring makes no food: a dish never has more servings just after a pour than just before.
7. Throwing out an expired pot changes no run-out time, at once or after a count.

**Crowds**

8. No crowd is cooked for twice: guests who come as booked don't raise the pace.
9. Booking a crowd that's still to come never makes a dish seem to last longer.

**Calls**

10. The calls on the display, taken together, never need more burners, pots or hands than are free.
11. Every call can be followed at once, and no two are for the same batch.
12. No step is called for a batch that the kitchen has too few burners to cook.
13. Of the work that's due, that with the least time to spare goes first. No call takes a pot that a
    more urgent batch needs, even if that isn't due yet, so long as the kitchen could begin it and
    has the burners to cook it.
14. Work that's due is called, or else shown as waiting for something that's really short.
15. Food that's already cooking counts toward supply, so nobody is told to cook it twice.
16. A batch that the cooks began when it was called isn't called for again, unless something else
    has changed. **The exception is that due work is never held back for its turn.** So a new batch
    can take the place of one of the other size ahead of it, and one like it is then called. That's
    if the other has to wait, or if its own size can't give way, as with no crowd. A half behind a
    late full batch that will be eaten within the margin is called until the gap is filled.
17. With ample notice, burners, pots and volunteers, the true pace, and crowds that come as booked,
    cooks who follow every call don't run out, even if a half is much quicker than a full batch.
    **The exception is that with no crowd, a size never gives way.** So a full batch may not keep if
    it has to be begun ahead of a half that's slower by more than the holding limit less two
    margins. And near closing, a count or an emptied pot that moves the estimates can change a
    batch's size to one that's already late.

## Other rules
### Batches
- A batch has one pot from its first step until it's reported empty or poured into another, even
  after it has expired. It keeps its size. It may skip a step, but can't go back or be cooked again.
- Soaking takes no hands, and ends by the clock. Preparing and cooking keep their hands and burners
  until they're reported finished, and one that has overrun is expected at any moment.
- A pot that's reported late is full at the report, and frees its burners and hands then.
- A pot is offered until it's emptied or expires, even if the estimate says that nothing is left. Of
  two pots of the same age, the one that was started first is offered.
- A finished batch of either size may be poured into another of its dish, being served or not. The
  other keeps its number and size, and has what both had left, even if that's more than a full
  batch, up to 65,535 servings.

### Hours
- A hall that never closes gives the largest time as its closing time.
- Nothing is called that would be ready, or first needed, at or after closing.
- From the closing time on, the display says `closed` for every dish, in place of a run-out time.

### Crowds and the pace
- A crowd is 1 to 65,535 guests, served evenly from its start up to its end. Its rate is in whole
  guests an hour, rounded up, and only applies within the current hours. What it's due to bring goes
  by that rate, so those who are counted after closing are all walk-ins.
- Crowds add up, and outlast a change of hours. Run-out times, calls and the pace ignore one that's
  cancelled. Neither booking nor cancelling changes a batch or its estimate.
- Crowds are numbered from 1, apart from the batches, and no number is used twice. The advice lists
  those whose end is still to come, by number and as they were booked, even outside the hours.
- The pace is averaged over `pace_minutes`, up to the last count, and is never below zero. The
  expected pace stands in for the time before counting began.
- A count's walk-ins are its guests, less those that the crowds now booked were due to bring in its
  time, keeping fractions, and even below zero. They're spread evenly over that time.
- The planned rate is the pace, at least one an hour, plus the rates of the crowds that are due.

### What's left in the pots
- A pot lasts to the last whole second by which guests at the planned rate have wanted no more than
  it holds, or until it expires. Pots don't share one second's guests.
- A count's guests are taken to have come in proportion to the planned rate, as it stood just before
  that count. Guests who found a dish out aren't owed it later.
- Guests who came before a late report, a pour or a new opening time ate from the pots as they had
  been reported. Any who haven't been counted are guessed from the pace and the crowds, and there a
  pace of 0 is taken as 0. The next count replaces the guesses, and so may raise an estimate. But if
  a new opening time comes first, they all stand.
- Emptying the pot that's offered makes those behind it count as full. But one that was being served
  when a late or poured pot went ahead of it counts as what it had left then. One that was poured
  into counts as what the two would have counted as together, up to 65,535 servings.
- A pour may put a run-out time back, since one pot is rounded to a whole second where two were, and
  its guess takes a pace of 0 as 0.
- After the next count, the other pots have just what they'd have had if an expired pot that was
  thrown out had been kept.

### When work is due
- Work is due when it has no more than the margin to spare. If batches would queue for burners or
  hands, it's due sooner. But a new batch is only due sooner if there's a free pot for it, and for
  each more urgent one that rule 13 keeps a pot for.
- A dish's new batches come due in the order that they're needed. One that's ahead of a slower batch
  with less time to spare is due a margin before that is. No new batch is called early while it
  could be eaten up before a late one is ready.
- Work only comes due sooner as far as its food will keep. That goes by how long the batch takes to
  eat from when it's needed.
- A wait for a step that's already under way isn't foreseen, so the margin has to cover it.
- Batches that are soaking or prepared stop new ones being called, but don't put back the time at
  which the dish is shown to run out. One that the kitchen could finish by that time is planned for
  then, if the next pot that's cooking will be too late. That pot counts after it.

### Sizes
- If the kitchen has the burners for only one size, a new batch is that size, however few volunteers
  there are. Otherwise it's a half if a full one wouldn't be eaten within the holding limit, if no
  more than a half would be served before closing, or if the kitchen only has the hands for a half.
  But it's full if only a full one can be made before closing. How long either size takes to eat is
  counted from when a full one would first be served.
- With a crowd booked within the hours, even one that has ended, that size gives way to the other if
  it would be late or out of turn, and the other wouldn't. It's out of turn if it would be due
  before a batch that's needed ahead of it was due or begun, or be eaten up before a late one is
  ready. There have to be the burners for the other size, and the volunteers too if there are enough
  for this one.

### When burners, pots or hands are short
- Work with the same time to spare goes in the menu's order.
- Less urgent work only goes ahead with what the waiting work won't need. Only a pot is kept for
  waiting work that has none, or for more urgent work that isn't due. Nothing is kept for a batch
  that's still soaking or being prepared, or for a step that the whole kitchen is too small for.
- Busy burners don't stop soaking or preparing, and nor does a lack of volunteers for a later step.
- If a batch's cooking takes more burners than the whole kitchen has, a step that's due waits, short
  of just the burners that the kitchen lacks. It keeps no free pot, burner or hands from other work.
  If there are the burners for the other size, it stops counting as supply at once.
- A batch that there are too few volunteers to finish waits at the step that doesn't fit. It stops
  counting as supply only while the other size can be made and be ready before closing.

### Refusals
Every report is refused first for a clock that went back. Then, in this order:
- A count is refused before opening.
- A stated finish time is refused for an unknown batch, a batch that isn't cooking, and a time
  before its cooking began or after the report.
- A pour is refused for either batch unknown, either not finished cooking, and a batch poured into
  itself or into another dish.
- A booking is refused if it has no guests or doesn't end after it starts, and a cancellation if its
  number was never given or is already cancelled.
