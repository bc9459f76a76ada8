# Notes

## Rules that must always hold
1. Every string that I get begins with my prefix, and meets every other rule that I stated.
2. Given fair bits, every valid string is equally likely, or in a campaign every remaining one. So is
   every batch of them, in every order.
3. The number of possible strings is exact, however large it is, and so is the number remaining.
4. A batch has as many strings as I asked for, and no two are the same.
5. A campaign never gives me a string that I listed or that it gave before.
6. If my rules allow nothing, or I ask for more strings than they allow or than remain, I'm refused
   before any of my random bits are used. I'm only told that there are none, or too few, if that's so.
7. Apart from the refusals that come first, I'm told that my prefix contains a forbidden fragment
   exactly when it does, and the fragment named is one of mine that's in it.
8. The risk of a collision is right even when it's tiny, or the batch is huge.
9. A text has a number exactly when it's a valid string, and that number gives the same text back. So
   every string can be looked up just as I got it.
10. Every string keeps its number from one version to the next, since I may have stored it. The same
    rules and the same bytes also give the same strings.

## Other rules
- A length of 0 is accepted, and allows just the prefix, which may be empty, if no class has a minimum.
- Drawing the only valid string, or a campaign's last one, takes no bytes. A batch of 0 takes none
  either, and can't fail.
- A campaign's draw doesn't get stuck or need more bytes because few strings remain.
- What a campaign draws depends only on the rules, the set of issued valid strings, the request and
  the bytes.
- A draw fails with `:stuck` after 128 unusable numbers in a row, which fair bytes give less than
  once in 2^128. A source that's unfair in any other way isn't noticed.
- A batch that fails partway returns nothing, though it has used some bytes.
- A risk between 0 and 1 is right to about 11 digits. Below 10^-308 it's the nearest float, which has
  fewer, and may be 0.
- Costly rules can run out of time or memory even if they allow nothing, and near a length of 2^56
  they can panic.
