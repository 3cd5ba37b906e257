# Notes

## Open questions
SPEC.md is a short brief, so these were decided here.

- **What is an operation?** Opening a folder, reading one batch of its names, examining one entry, or
  one reference lookup. Lookups count against the ceiling too. Closing a file and printing don't.
- **What is the slowdown limit measured on?** The walker's own share: how much longer the average
  lookup takes while it works than while it pauses. Slowness that's there in the pauses too is
  someone else's, and doesn't count.
- **What happens when the deadline can't be met?** The walker says so, and finishes late. It doesn't
  stop, since a late inventory seemed more useful than part of one.

## Rules that always hold
1. The walker never does more operations in any one second than my ceiling, even after a pause.
2. When it has slowed my server by more than my limit, it slows down, whatever the deadline.
3. Every entry that stays in place is listed exactly once, whatever the pacing. If something can't be
   read, I'm told, and the inventory isn't called complete.
4. It doesn't take the blame for a slowdown that's just as bad while it pauses.
5. The account of its delays adds up to the time that the walk took.
6. It changes none of my files, and follows no link out of my folder.
