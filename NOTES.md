# Notes

## Open questions
- **What is "the risk of a collision in a batch", if a batch has no duplicates?** Taken literally
  it's always 0. We report the chance that so many strings would hold a duplicate if each were drawn
  on its own. That's also an upper bound for several batches that add up to so many.
- **What is a "run"?** It could be one symbol repeated (`777`), or symbols of one class in a row
  (`382`). Each has a limit of its own. Sequences such as `123` can be forbidden as fragments.
- **Should symbols that spell one text in two ways be accepted if the rules exclude that text?** We
  refuse them. So words mixed with the numbers 1 to 99 need a separator, because `1` + `11` reads as
  `11` + `1`, even if `max_run: 1` keeps numbers apart. Accepting them takes a search of pairs of
  states, which is slower and needs new proofs.
- **Should there be a limit on the work of counting?** There's none, so costly rules run out of time
  or memory, even some that allow nothing, such as no classes and a length of a billion. Near the
  largest length, 2^56, adding up the minimum counts can also panic. The alternative is a limit that
  the caller sets, with a refusal of its own.
- **Should texts that a reader takes as the same count as the same?** We compare bytes, so a composed
  é and an e with a combining accent are two symbols, and forbidding one doesn't forbid the other.
  `ignore_case` folds one character at a time, in no particular language, so ß doesn't match ss, nor
  ı match I. Callers have to list each form. The alternative is to normalize, and to fold in full.
- **Does the time that a draw takes have to be secret?** It depends on the string that's drawn, which
  matters if an attacker can time the drawing of a password.

## Rules that must always hold
1. Every string that I get meets every rule that I stated.
2. Given fair bits, no valid string is likelier than another, and none is left out.
3. The number of possible strings is exact, however large it is.
4. A batch has as many strings as I asked for, and no two are the same.
5. If my rules allow nothing, or fewer strings than I asked for, I'm refused before any of my random
   bits are used.
6. The risk of a collision is right even when it's tiny, or the batch is huge.

## Other rules
- A length of 0 is accepted, and allows just the empty string if no class has a minimum.
- The same rules and the same bytes give the same strings.
- If there's only one valid string, drawing it takes no bytes.
- A draw fails with `:stuck` after 128 unusable numbers in a row, which fair bytes give less than
  once in 2^128. A source that's unfair in any other way isn't noticed.
- A batch that fails partway returns nothing, though it has used some bytes.
- The risk is exactly 0 for fewer than two strings, and exactly 1 for more than the total. Otherwise
  it's right to about 11 digits. Below 10^-308 it's the nearest float, which has fewer, and may be 0.
