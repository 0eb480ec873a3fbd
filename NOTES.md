# Notes

## Open questions about the spec
- **May a new batch that's due be held back until its turn?** Here it isn't, as rule 8 outranks rule
  19. So it can take the place of a batch of the other size ahead of it, and one like it is then
  called. That's if the other has to wait, or if its own size can't give way, as with no crowd. A
  half behind a late full batch that will be eaten within the margin is called until the gap is
  filled.
- **May the size give way with no crowd, too?** The ticket says no, so rule 17 has two holes there.
  A full batch may not keep if it has to be begun ahead of a far slower half, one that's slower by
  more than the holding limit less two margins. And near closing, a count or an emptied pot that
  moves the estimates can change a batch's size to one that's already late.

## Rules that must always hold
1. The calls on the display, taken together, never need more burners, pots or hands than are free.
2. No food is offered once it has reached the holding limit, counted from when the cooks say that it
   finished, whichever pot it's in by then.
3. Of the batches of a dish that may be served, the oldest by that time is offered.
4. Of the work that's due, that with the least time to spare goes first. No call takes a pot that a
   more urgent batch needs, even if that isn't due yet, so long as the kitchen could begin it and
   has the burners to cook it.
5. Food that's already cooking counts toward supply, so nobody is told to cook it twice.
6. The cooks have the last word. What they start is recorded, whether or not it was called for.
7. A report that's refused changes nothing. One that's accepted records what it says, and changes
   no other batch's dish, recipe or stage.
8. Work that's due is called, or else shown as waiting for something that's really short.
9. Every call can be followed at once, and no two are for the same batch.
10. A late report never brings back food that was eaten.
11. No step is called for a batch that the kitchen has too few burners to cook.
12. No crowd is cooked for twice: guests who come as booked don't raise the pace.
13. Booking a crowd that's still to come never makes a dish seem to last longer.
14. Crowds change no answer in a kitchen that never books one.
15. Pouring makes no food: a dish never has more just after a pour than just before.
16. Pouring changes no answer in a kitchen that never pours.
17. With ample notice, burners, pots and volunteers, the true pace, and crowds that come as booked,
    cooks who follow every call don't run out, even if a half is much quicker than a full batch.
18. Throwing out an expired pot changes no run-out time, at once or after a count.
19. A batch that the cooks began when it was called isn't called for again, unless something else
    has changed.

## Other rules
The owner has settled these:
- The holding limit is for cooked food. Cooks judge soaked or prepared food, and report the pot
  empty to discard it.
- Time spent out doesn't move a dish up. It's only as late as it takes to make, so a kitchen that
  can't keep up may never cook its quickest dish, unless the cooks overrule.
- A dish is served from one pot at a time, and an emptied pot should be reported promptly.
- Queues for pots aren't foreseen.
- Less urgent work only goes ahead with what the waiting work won't need. Only a pot is kept for
  more urgent work that isn't due, and nothing for a batch that's still soaking or being prepared.
- Work is due when it has no more than the margin to spare. If batches would queue for burners or
  hands, it's due sooner, as far as the food will keep. But a new batch is only due sooner if
  there's a free pot for it, and for each more urgent one that rule 4 keeps a pot for.
- The hall has hours, which are part of the setup. A hall that never closes gives the largest time.
- A count may raise the estimate that a late report or a pour guessed.
- A crowd is 1 to 65,535 guests on top of the walk-ins, served evenly from its start up to its end.
  Its rate is in whole guests an hour, rounded up, and only applies within the current hours.
- Crowds add up, outlast a change of hours, and may be booked or cancelled even after they've ended.
  Neither report changes a batch or its estimate. Run-out times, calls and the pace ignore a
  cancelled crowd.
- Crowds are numbered from 1, apart from the batches, and no number is used twice. The advice lists
  those whose end is still to come, by number.
- After a clock that went back, a booking is refused if it has no guests or doesn't end after it
  starts, and a cancellation if its number was never given or is already cancelled.
- The planned rate is the pace, at least one an hour, plus the rates of the crowds that are due. A
  pot lasts to the last whole second by which guests at that rate have wanted no more than it holds,
  or until it expires. Pots don't share one second's guests.
- A count's guests are taken to have come in proportion to the planned rate, as it stood just before
  that count. Any guess at uncounted guests includes the crowds', and takes a pace of 0 as 0.
- The pace means walk-ins. From each count, the guests that the crowds now booked were due to bring
  in its time are taken off, keeping fractions, and even below zero. What's left is spread evenly
  over that time. The pace itself is never below zero. A fraction of a guest over a booking is a
  walk-in.
- A finished batch of either size may be poured into another of its dish, being served or not. It's
  then gone, and its pot is free. The other keeps its number and size, and has what both had left,
  even if that's more than a full batch, up to 65,535 servings.
- A mixed pot is as old as its older part, and is all thrown out if either had expired.
- A pot that's being served counts as what it had left, if a pour puts another ahead of it.
- A pour makes no pot count as full. If a pot ahead is emptied later, the one that was poured into
  counts as what the two would have counted as together, up to the same limit.
- A pour is refused for, in this order: a clock that went back, either batch unknown, either not
  finished cooking, and a batch poured into itself or into another dish.
- A soaked or prepared batch that the kitchen could finish by the time that its dish runs out is
  planned for then, if the next pot that's cooking will be too late. That pot counts after it.
- After the next count, the other pots have just what they'd have had if an expired pot that was
  thrown out had been kept.
- A new opening time guesses the uncounted guests as a late report does, by the new hours and the
  pace just before the change. That guess stands, and so does any earlier one. The next count is of
  those who came since the change. Changing only the closing time guesses nothing.

And the rest:
- A batch has one pot from its first step until it's reported empty or poured into another, even
  after it has expired.
- Soaking takes no hands, and ends by the clock. Preparing and cooking keep their hands and burners
  until they're reported finished, and one that has overrun is expected at any moment. A dish that
  has nothing else is shown as out until then.
- A stated finish time is refused for, in this order: a clock that went back, an unknown batch, a
  batch that isn't cooking, and a time before its cooking began or after the report.
- A pot that's reported late is full at the report, and frees its burners and hands then. Of two
  pots of the same age, the one that was started first is offered.
- A batch keeps its size. It may skip a step, but can't go back or be cooked again.
- The pace is averaged over `pace_minutes`, up to the last count. The expected pace stands in for
  the time before counting began, and a new opening time starts that over.
- Counts are refused before opening. Those who are counted after closing are all walk-ins.
- What a crowd was due to bring goes by its rounded rate. It's listed as it was booked, even if it's
  outside the hours.
- Guests who came before a late report or a pour ate from the pots as they had been reported. Their
  number is guessed until they're counted.
- Rule 15 is about the estimates, and a pour may still put a run-out time back slightly. One pot is
  rounded to a whole second where two were, and a guess takes a pace of 0 as 0.
- Guests who found a dish out aren't owed it later.
- A pot is offered until it's emptied or expires, even if the estimate says that nothing is left.
- Emptying the pot that's offered makes those behind it count as full. But one that was partly
  served when a late or poured pot went ahead of it counts as what it had left then.
- Batches that are soaking or prepared stop new ones being called, but don't put back the time at
  which the dish is shown to run out.
- A wait for a step that's already under way isn't foreseen, so the margin has to cover it.
- Work with the same time to spare goes in the menu's order.
- If the kitchen has the burners for only one size, a new batch is that size, however few volunteers
  there are. Otherwise it's a half if a full one wouldn't be eaten within the holding limit, if no
  more than a half would be served before closing, or if the kitchen only has the hands for a half.
  But it's full if only a full one can be made before closing. How long either size takes to eat is
  counted from when a full one would first be served.
- With a crowd booked within the hours, even one that has ended, that size gives way to the other if
  it would be late or out of turn, and the other wouldn't. It's out of turn if it would be due
  before a batch that's needed ahead of it was due or begun, or be eaten up before a late one is
  ready. There have to be the burners for the other size, and the volunteers too if there are enough
  for this one.
- A dish's new batches come due in the order that they're needed. One that's ahead of a slower batch
  with less time to spare is due a margin before that is, as far as it will keep. No new batch is
  called early while it could be eaten up before a late one is ready.
- How much sooner a batch can be made and still keep goes by how long it takes to eat from when it's
  needed.
- If a batch's cooking takes more burners than the whole kitchen has, a step that's due waits, short
  of just the burners that the kitchen lacks. It keeps no free pot, burner or hands from other work.
  If there are the burners for the other size, it stops counting as supply at once.
- Busy burners don't stop soaking or preparing, and nor does a lack of volunteers for a later step.
  A batch that there are too few volunteers to finish waits at the step that doesn't fit. It stops
  counting as supply only while the other size can be made and be ready before closing.
- Nothing is called that would be ready, or first needed, at or after closing.
- From the closing time on, the display says `closed` for every dish, in place of a run-out time.
