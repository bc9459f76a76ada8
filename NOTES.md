# Notes

## Open questions
- **What is "the risk of a collision in a batch", if a batch has no duplicates?** Taken literally
  it's always 0. We report the chance that so many strings would hold a duplicate if each were drawn
  on its own. That's also an upper bound for several batches that add up to so many.
- **What is a "run"?** It could be one symbol repeated (`777`), or symbols of one class in a row
  (`382`). Each has a limit of its own. Sequences such as `123` can be forbidden as fragments.

## Rules that must always hold
1. Every string that I get meets every rule that I stated.
2. Given fair bits, no valid string is likelier than another, and none is left out.
3. The number of possible strings is exact, however large it is.
4. A batch has as many strings as I asked for, and no two are the same.
5. If my rules allow nothing, or fewer strings than I asked for, I'm refused before any of my random
   bits are used.
6. The risk of a collision is right even when it's tiny, or the batch is huge.
