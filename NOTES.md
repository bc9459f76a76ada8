# Notes

## Open questions
None.

## Rules that must always hold
1. Every string that I get meets every rule that I stated.
2. Given fair bits, no valid string is likelier than another, and none is left out.
3. The number of possible strings is exact, however large it is.
4. A batch has as many strings as I asked for, and no two are the same.
5. If my rules allow nothing, or fewer strings than I asked for, I'm refused before any of my random
   bits are used.
6. The risk of a collision is right even when it's tiny, or the batch is huge.
7. A campaign never gives me a string that I listed or that it gave before. Given fair bits, every
   remaining string is equally likely, and so is every batch of them, in every order.
8. The number remaining is exact. I'm refused for too few exactly when I ask for more than that, and
   before any of my bits are used.
9. A text has a number exactly when it's a valid string, and that number gives the same text back.
10. Every string that I get begins with my prefix, and can be looked up just as I got it.
11. With no prefix, the same rules and the same bytes give the same strings as before there were
    prefixes.
12. The same rules and the same bytes give the same strings from one version to the next, and every
    string keeps its number.
13. Apart from the refusals that come first, I'm told that my prefix contains a forbidden fragment
    exactly when it does, and the fragment named is one of mine that's in it.
14. Rules are refused as allowing nothing only if that's so.

## Other rules
- A length of 0 is accepted, and allows just the prefix, which may be empty, if no class has a minimum.
- A prefix never reorders strings. If it completes a fragment in some, the rest are numbered from 0 in
  the order that they have without it.
- If there's only one valid string, drawing it takes no bytes.
- A draw fails with `:stuck` after 128 unusable numbers in a row, which fair bytes give less than
  once in 2^128. A source that's unfair in any other way isn't noticed.
- A batch that fails partway returns nothing, though it has used some bytes.
- The risk is exactly 0 for fewer than two strings, and exactly 1 for more than the total. Otherwise
  it's right to about 11 digits. Below 10^-308 it's the nearest float, which has fewer, and may be 0.
- The risk of a collision is that among so many independent draws from all valid strings.
- Runs of a class (`382`) and repeats of a symbol (`777`) each have their own limit.
- Symbols that spell a text in two ways are refused, even if another rule excludes that text.
- Texts are compared by bytes, so the two forms of é differ. Case is folded one character at a time.
- A text is looked up exactly. Nothing is trimmed, and `ignore_case` only concerns fragments.
- A campaign counts a repeated entry once. An entry that isn't a valid string takes nothing away, and
  is reported once, in the order first listed.
- Starting a campaign takes no bytes and can't fail. Nor can a batch of 0, and the last remaining
  string takes no bytes.
- A request that fails, even partway, leaves the campaign as it was.
- What a campaign draws depends only on the rules, the set of issued valid strings, the request and
  the bytes.
- Drawing doesn't slow down, get stuck or need more bytes because few strings remain.

### Limits
- A class's minimum that's more than the length is refused without counting. Otherwise counting has
  no limit on its work, and is slow for fragments that span words. Costly rules run out of time or
  memory, even some that allow nothing, and near a length of 2^56 they can panic.
- A draw needn't take constant time.
