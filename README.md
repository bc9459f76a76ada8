# randomstrings
Draws codes and passphrases uniformly from all those that meet your rules. Forcing a required digit
into a code afterward makes some codes likelier than others. This package instead counts the valid
strings exactly, and uses your random bytes to pick one by its number.

Add it to a program with `stet add PATH/TO/THIS/FOLDER local/randomstrings`, and then:

```stet
import local/randomstrings { Campaign, Class, Generator, Rules, characters }

fn main() {
  vouchers = Generator(Rules {
    length: 8,
    classes: [
      Class { symbols: characters("ABCDEFGHJKLMNPQRSTUVWXYZ"), max_run: 3 },
      Class { symbols: characters("23456789"), min_count: 2 },
    ],
    prefix: "SPRING-",
    max_repeat: 2,
    forbidden: ["bad", "sex", "234"],
    ignore_case: true,
  })

  Console.print("{vouchers.total()}")  // 401867124088
  Console.print(vouchers.collision_risk(100_000).to_fixed(4))  // 0.0124
  var issued = vouchers.draw_batch(5, size => Random.bytes(size))

  // Months later, top up from all the codes that you've stored, and none is issued again.
  var campaign = Campaign(vouchers, issued)
  for entry in campaign.invalid_entries() { Console.print("not a voucher: {entry}") }
  issued += campaign.draw_batch(3, size => Random.bytes(size))
  Console.print("{campaign.remaining()}")  // 401867124080
  for code in issued { Console.print(code) }  // such as SPRING-7K2M9PQ4

  // A real passphrase needs a list of thousands.
  words = Class { symbols: ["acorn", "badger", "cedar", "dune"] }
  phrases = Generator(Rules { length: 6, classes: [words], separator: "-", max_repeat: 1 })
  Console.print(phrases.draw(size => Random.bytes(size)))
}
```

[demo/main.stet](demo/main.stet) is a longer program. Build it with `stet build demo/main.stet -o tmp/demo`.

## Rules
| Field | What it means |
|-|-|
| `length` | The number of symbols. A symbol is any text, such as a character or a word. |
| `classes` | Where the symbols come from. Classes may overlap: a shared symbol counts toward each, and is no likelier for it. |
| A class's `min_count` | The fewest of its symbols in a string. |
| A class's `max_run` | The most of its symbols in a row. With 0 they never appear, which is a way to drop look-alikes. |
| `max_repeat` | The most times in a row that any one symbol appears. |
| `prefix` | What every string begins with, exactly as you wrote it, with no separator after it. It's empty unless you give one. It isn't made of symbols, so it needn't be in any class, and doesn't count toward the length, a minimum, a run or a repeat. |
| `separator` | What goes between symbols. It doesn't count toward the length, or break a run. |
| `forbidden` | Fragments that appear nowhere in the text, even inside a word or the prefix, or across a separator or the prefix's end. |
| `ignore_case` | Forbids those fragments in any case, letter for letter, so ß doesn't match SS. Without it, they have to match exactly. |

Every call gives and takes the whole text, with its prefix, and so does a campaign. The prefix has to
match byte for byte, even with `ignore_case`. Only a refusal for spelling a text in two ways shows
that text without it.

**Forbidden fragments apply to the prefix too.** With `BAD` forbidden, the prefix `CLUB` is never
followed by `AD`, and rules with the prefix `BADGE-` are refused as allowing nothing. The strings
that are left are numbered from 0, in the order that they have without a prefix.

## Calls
| Call | What it returns |
|-|-|
| `Generator(rules)` | The counted strings. It fails with a `RulesError` if the rules allow nothing, if a symbol or a fragment is empty, or if the symbols spell one text in two ways, as `car` + `pets` and `carpet` + `s` do. |
| `total()` | The exact number of valid strings, as a `big.Nat`. |
| `draw(random_bytes)` | One string. |
| `draw_batch(count, random_bytes)` | So many different strings. It fails with `TooFewStrings` if there aren't enough. Separate batches may share strings, unless they come from a campaign. |
| `collision_risk(count)` | The chance that so many strings hold a duplicate if each is drawn on its own. For several batches, their combined size gives an upper bound. |
| `string_at(number)` | The string that has this number, from 0 up to the total, or none past the end. |
| `number_of(text)` | That string's number, or none if the text isn't a valid string. The match is exact, even with `ignore_case`, and nothing is trimmed. |

`random_bytes` is a closure that returns as many bytes as it's asked for. The package has no other
source of chance, so the strings are as hard to guess as those bytes. If the closure fails, its
failure reaches you, and if it misbehaves you get a `SourceError`. A draw doesn't take constant time.

## Campaigns
A campaign draws only the strings that haven't been issued. It saves nothing, so store each string
before you hand it out. After a restart, a campaign started from all of them goes on exactly as the
old one would have.

**Two campaigns running at once know nothing of each other,** and may issue the same string. That
includes a copy of a campaign, so pass yours around with `edit`. Nor does a generator know of its
campaigns, or they of its own draws.

| Call | What it returns |
|-|-|
| `Campaign(generator, issued)` | A campaign that starts from these texts, in any order. A repeated one counts once, and one that isn't a valid string takes nothing away. It can't fail. |
| `invalid_entries()` | The listed texts that aren't valid strings, each once, in the order first listed. |
| `remaining()` | The exact number of strings that remain, as a `big.Nat`. |
| `is_issued(text)` | Whether this is a valid string that was listed or drawn. |
| `draw(random_bytes)` | One remaining string, which then counts as issued. |
| `draw_batch(count, random_bytes)` | So many of them. |

If too few remain, either draw fails with `TooFewRemaining { remaining, requested }` before it calls
your source. A request that fails for any reason leaves the campaign as it was.

## Time and memory
Counting is done once, in `Generator(rules)`. With 500 forbidden fragments, it takes milliseconds for
voucher codes, or for passphrases from 7,776 words with a separator that no fragment contains. A
million such strings take 5 to 10 seconds.

It's far slower if fragments can span words. Those passphrases take about 3 seconds to count if
they're written as `AcornBadger` with `ignore_case`, and 15 seconds and 1.5 GB with `max_repeat` too.

The work grows with the combinations of minimum counts, runs and fragments, and the memory also grows
with the square of the length. A 20-character password with four classes, a minimum and a run limit
on each, and 500 fragments takes about 4 seconds to count. Dozens of classes with minimums won't fit
in memory. The package sets no limit, so bound any rules that come from strangers.

Starting a campaign from a million of the vouchers above, and then drawing 100,000 and 1,000 single
ones, takes about 4 seconds. A draw never retries for a string that's been issued. It searches the
issued ones, which takes some tens of microseconds among a million, however many or few remain. A
campaign owns its generator, so it gets a copy if you go on using yours.

## How far you can rely on it
The rules are turned into a graph, in which each walk spells one string, and a draw picks a walk by
its number. [core/validity.stet](core/validity.stet) says what "meets the rules" means below.

**Proved,** for rules of any size:
- **The total is exact.** Each number below it stands for a string that meets every rule. Each such
  string has a number, and no text has two ([core/proofs/numbering.stet](core/proofs/numbering.stet)).
  `string_at`, `draw` and `draw_batch` return the strings of the numbers that they're given or pick.
- **A draw is fair.** It returns the string for the first answer of your source that's in range.
  Every number below the total has equally many such answers, and at least one. More than half of all
  answers are in range ([proved.stet](proved.stet), [core/proofs/sampling.stet](core/proofs/sampling.stet)).
- **A batch is one shuffle.** It has the size that you asked for, and its numbers differ. Each pick
  is the source's next answer that's in range, taken among all the numbers that are left. No answer
  is passed over or used twice, and every batch in every order comes from exactly one list of picks.
- **Refusals are right.** Rules that allow nothing never give a generator, and rules are refused as
  allowing nothing only if no string meets them. An `ambiguous` text really has two readings. A batch
  is refused as too large exactly when it's larger than the total, and then your source isn't called.
- **A generator only blames your source** for an answer of the wrong size, or for 128 in a row that
  are out of range.
- **Your source's own failure reaches you** from a draw or a batch, and it isn't called again.
- **A text has a number exactly when it's a valid string,** and that number gives the same text back.
- **Every string begins with your prefix,** has a number just as you got it, and has no forbidden
  fragment anywhere in its whole text.
- **A campaign never repeats a string.** It starts with just the valid texts that you listed as issued.
  It draws different valid strings that aren't issued, and then just those are added. A request that
  fails changes nothing ([campaign.stet](campaign.stet)).
- **The number remaining is exact,** and a request is refused as too large exactly when it's larger.
  Then your source isn't called.
- **A campaign's batch is one shuffle** of the ranks of all the remaining strings, and each of those
  strings has a rank of its own ([core/proofs/issuing.stet](core/proofs/issuing.stet)). Its picks use
  your source's answers as a generator's do, and a single draw is a batch of one.
- The risk of a collision is 0 for fewer than two strings, and 1 for more than the total.

**Where the proofs stop:**
- They don't show that a call returns. It could still panic, run out of memory or take too long.
- They count answers and picks. That equal counts make equal chances, if the bytes are fair and
  independent, is the usual argument and isn't checked by the prover.
- They take Stet's `big` numbers and Unicode case folding as given.

**Also checked on every call,** where a bug would cause a panic:
- Each string meets every rule. That check is proved to pass exactly the strings that do.
- A generator's batch has no duplicates.

**Only tested:**
- That calls return. Small rules are compared with a model that tries every sequence, longer ones are
  drawn from, and a script runs rules of real size against known totals.
- That `ignore_case` and `characters` treat Unicode as you'd expect, on a few examples.
- That a prefix keeps the order of the strings, and that rules without one draw what they always have.
- That a restarted campaign draws what the old one would have, and the list of invalid entries.
- When a campaign blames your source.
- Every other risk of a collision, against the plain product and a calculation to 400 digits.

A program that imports the package proves some of these claims again, which takes about a minute the
first time. After you change a proof, run [slow/importer.sh](slow/importer.sh) to see that it still can.
