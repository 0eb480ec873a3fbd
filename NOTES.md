# Notes

## Open questions about the spec
- **When does the holding limit start?** Here, when the batch is reported finished. A pot that's
  reported late is therefore offered for longer than it should be.
- **May a less urgent dish go ahead while the most urgent one can't start?** Here, only with what
  the urgent one won't need, so that a two-burner dish isn't starved by one-burner dishes.

## Rules that must always hold
1. The calls on the display, taken together, never need more burners, pots or hands than are free.
2. No food is offered once it has reached the holding limit.
3. Of the batches of a dish that may be served, the oldest is offered.
4. The dish with the least time to spare goes first.
5. Food that's already on its way counts toward supply, so nobody is told to cook it twice.
6. The cooks have the last word. What they start is recorded, whether or not it was called for.
7. A report that's refused changes nothing.
