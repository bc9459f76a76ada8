# randomstrings
This Stet package draws random codes and passphrases that meet your rules, such as voucher codes that
must have two digits and mustn't spell a rude word. Every string that meets the rules is equally
likely. Forcing a required digit into a code afterward would make some codes likelier than others, so
the package instead counts the valid strings exactly, and uses your random bytes to pick among them.

## Draw a batch of codes
Add the package to your program with `stet add PATH/TO/THIS/FOLDER local/randomstrings`. This program
then prints five different codes. Each has eight characters, of which at least two are digits.

```stet
import local/randomstrings { Class, Generator, Rules, characters }

fn main() {
  letters = Class { symbols: characters("ABCDEFGHJKLMNPQRSTUVWXYZ") }
  digits = Class { symbols: characters("23456789"), min_count: 2 }
  generator = Generator(Rules { length: 8, classes: [letters, digits] })

  for code in generator.draw_batch(5, size => Random.bytes(size)) {
    Console.print(code)  // such as 7K2M9PQ4
  }
}
```

`Generator(rules)` does the counting, which is the slow step, so keep the generator for later draws.
The closure supplies the random bytes.

One batch never has a duplicate, but two batches may share a code. If you'll need more codes later,
use a [campaign](#campaigns).

## State your rules
These vouchers also have a prefix, limits on runs and repeats, and forbidden fragments. The generator
tells you how many there are, and how likely a duplicate would be if you drew 100,000 one at a time.

```stet
import local/randomstrings { Class, Generator, Rules, characters }

fn main() {
  vouchers = Generator(Rules {
    length: 8,
    classes: [
      Class { symbols: characters("ABCDEFGHJKLMNPQRSTUVWXYZ"), max_run: 3 },
      Class { symbols: characters("23456789"), min_count: 2 },
    ],
    prefix: "SPRING-",
    max_repeat: 2,
    forbidden: ["bad", "sex", "234"],
    ignore_case: true,
  })

  Console.print("{vouchers.total()}")  // prints 401867124088
  Console.print(vouchers.collision_risk(100_000).to_fixed(4))  // prints 0.0124
  Console.print(vouchers.draw(size => Random.bytes(size)))  // such as SPRING-7K2M9PQ4
}
```

A *symbol* can be any text, so a passphrase is a string whose symbols are words.

```stet
import local/randomstrings { Class, Generator, Rules }

fn main() {
  // A real passphrase needs a list of thousands.
  words = Class { symbols: ["acorn", "badger", "cedar", "dune"] }
  phrases = Generator(Rules { length: 4, classes: [words], separator: "-", max_repeat: 1 })
  Console.print(phrases.draw(size => Random.bytes(size)))  // such as dune-acorn-cedar-acorn
}
```

[demo/main.stet](demo/main.stet) is a longer program, which you can run in this folder with
`stet run demo/main.stet`.

Only `length` and `classes` are required.

| Field | What it means |
|-|-|
| `length` | Every string has this many symbols. |
| `classes` | Every symbol comes from one of these. Classes may overlap: a shared symbol counts toward each, and is no likelier for it. |
| A class's `min_count` | A string has at least this many of the class's symbols. |
| A class's `max_run` | A string has at most this many of the class's symbols in a row, so `382` is a run of three digits. With 0 they never appear, which is a way to drop look-alikes. |
| `max_repeat` | No one symbol appears more than this many times in a row, so `777` needs a limit of at least 3. |
| `prefix` | Every string begins with this, exactly as you wrote it, with no separator after it. It isn't made of symbols, so it needn't be in any class, and doesn't count toward the length, a minimum, a run or a repeat. |
| `separator` | This goes between symbols. It doesn't count toward the length, or break a run. |
| `forbidden` | These fragments appear nowhere in the text, even inside a word or the prefix, or across a separator or the prefix's end. |
| `ignore_case` | This forbids the fragments in any case, letter for letter, so ß doesn't match SS. Without it, they have to match exactly. |

Every call gives and takes the whole text, with its prefix, and so does a campaign. The prefix has to
match byte for byte, even with `ignore_case`. Only a refusal for spelling a text in two ways shows
that text without it.

**Forbidden fragments apply to the prefix too.** With `BAD` forbidden, the prefix `CLUB` is never
followed by `AD`. The strings that are left are numbered from 0, in the order that they have without
a prefix. A prefix that contains a fragment by itself, as `BADGE-` does, is refused.

`Generator(rules)` fails with a `RulesError` for the first of these reasons that applies:

| `RulesError` | Why the rules were refused |
|-|-|
| `:empty_symbol` | A symbol is empty. |
| `:empty_fragment` | A forbidden fragment is empty. |
| `:ambiguous(text)` | The symbols spell this text in two ways, as `car` + `pets` and `carpet` + `s` do. |
| `:fragment_in_prefix(fragment)` | The prefix by itself contains this fragment, which is given as you wrote it. If there are several, it's the first in your list. |
| `:nothing_allowed` | No string meets all of the rules. |

## What a generator does
| Call | What it does |
|-|-|
| `total()` | It returns the exact number of valid strings, as a `big.Nat`. |
| `draw(random_bytes)` | It returns one string. |
| `draw_batch(count, random_bytes)` | It returns `count` different strings, or fails with `TooFewStrings` if there aren't enough. |
| `collision_risk(count)` | It returns the chance that `count` strings hold a duplicate, if each is drawn on its own from all the valid ones. For several batches, their combined size gives an upper bound. |
| `string_at(number)` | It returns the string that has this number, or none past the end. The strings are numbered from 0. |
| `number_of(text)` | It returns that string's number, or none if the text isn't a valid string. The match is exact, even with `ignore_case`, and nothing is trimmed. |

`random_bytes` is a closure that returns as many bytes as it's asked for. The package has no other
source of chance, so the strings are as hard to guess as those bytes. If the closure fails, its
failure reaches you, and if it misbehaves you get a `SourceError`. A draw doesn't take constant time.

If your rules are fixed, you can keep the generator in a constant, as the next example does. Its
strings are then counted when your program is built.

## Campaigns
A campaign draws only the strings that haven't been issued. Start it from all the codes that you've
stored, and none of them is issued again.

```stet
import local/randomstrings { Campaign, Class, Generator, Rules, characters }

const pins = Generator(Rules { length: 4, classes: [Class { symbols: characters("0123456789") }] })

fn main() {
  // A real program would read these from where it stored them.
  var issued: List<Text> = ["0420", "7731", "9058"]

  var campaign = Campaign(pins, issued)
  for entry in campaign.invalid_entries() { Console.print("not a PIN: {entry}") }

  issued += campaign.draw_batch(2, size => Random.bytes(size))
  Console.print("{issued.size} issued, {campaign.remaining()} left")  // prints 5 issued, 9995 left
}
```

**A campaign saves nothing,** so store each string before you hand it out. After a restart, a campaign
started from all of them goes on exactly as the old one would have.

**Check `invalid_entries()`.** A code that you list without its prefix, or with a stray space, takes
nothing away, so the campaign can issue it again.

**Two campaigns running at once know nothing of each other,** and may issue the same string. That
includes a copy of a campaign, so pass yours around with `edit`. Nor does a generator know of its
campaigns, or they of its own draws.

| Call | What it does |
|-|-|
| `Campaign(generator, issued)` | It starts a campaign from these texts, in any order. A repeated one counts once, and one that isn't a valid string takes nothing away. It takes no random bytes, and can't fail. |
| `invalid_entries()` | It returns the listed texts that aren't valid strings, each once, in the order first listed. |
| `remaining()` | It returns the exact number of strings that remain, as a `big.Nat`. |
| `is_issued(text)` | It returns whether this is a valid string that was listed or drawn. |
| `draw(random_bytes)` | It returns one remaining string, which then counts as issued. |
| `draw_batch(count, random_bytes)` | It does the same for `count` different strings. |

If too few remain, either draw fails with `TooFewRemaining { remaining, requested }` before it calls
your source. A request that fails for any reason leaves the campaign as it was.

## Limits on time and memory
**The package sets no limit on counting, so bound any rules that come from strangers.**

Counting is done once, in `Generator(rules)`. With 500 forbidden fragments, it takes milliseconds for
voucher codes, or for passphrases from 7,776 words with a separator that no fragment contains. A
million such strings take 5 to 10 seconds.

Counting is far slower if fragments can span words. If six such words are written as `AcornBadger`,
with `ignore_case`, it takes about this long:

| | Counting | A batch of a million | A campaign from that batch |
|-|-|-|-|
| Run together | 3 seconds and 30 MB | 10 seconds | 15 seconds |
| With `max_repeat` too | 16 seconds and 1.9 GB | 15 seconds | 25 seconds |

Forbidding 100,000 old codes of ten digits takes about 6 seconds to count if some or all of them lack
the prefix, and 1 second if they all have it.

The work grows with the combinations of minimum counts, runs and fragments, and the memory also grows
with the square of the length. A 20-character password with four classes, a minimum and a run limit
on each, and 500 fragments takes about 4 seconds to count. Dozens of classes with minimums won't fit
in memory. But if any one class's `min_count` is more than the length, the rules are refused without
counting, however large the numbers.

Starting a campaign from a million of the vouchers above, and then drawing 100,000 and 1,000 single
ones, takes about 4 seconds. A draw never retries for a string that's been issued. It searches the
issued ones, which takes some tens of microseconds among a million, however many or few remain. A
campaign owns its generator, so it gets a copy if you go on using yours.

When you prove or release your own program, Stet proves some of the package's claims again. That takes
about a minute the first time.

## What is proved, and what is only tested
A draw turns your source's bytes into a number, and returns the string that has that number. Bytes
whose number is too large are *out of range*, and it asks again. A string is *valid* if it meets every
rule, as [core/validity.stet](core/validity.stet) defines that.

### What is proved
These hold for rules of any size.
- **Every string that you get is valid.** It begins with your prefix, has no forbidden fragment
  anywhere in its whole text, and can be looked up just as you got it.
- **The total is exact.** Each valid string has just one number below it, and each of those numbers
  has a valid string ([core/proofs/numbering.stet](core/proofs/numbering.stet)).
- **A text has a number exactly when it's a valid string,** and that number gives the same text back.
- **A draw is fair.** It uses the first bytes that are in range, as more than half of all possible
  bytes are. Every valid string comes from equally many of those, and from at least one
  ([proved.stet](proved.stet), [core/proofs/sampling.stet](core/proofs/sampling.stet)).
- **A batch is fair, and has no duplicates.** It has the size that you asked for. Each string is
  picked as in a draw, with bytes of its own, from all that are left. Every possible batch, in every
  order, comes from exactly one series of picks.
- **Rules are refused as allowing nothing only if that's so,** and rules that allow nothing never give
  a generator. A minimum that's more than the length is refused before counting begins.
- **A prefix is refused exactly when it contains a forbidden fragment,** unless an earlier reason
  applies. The fragment named is the first in your list that it contains.
- **A text that's refused as `ambiguous` really can be spelled in two ways.** It needn't be a valid
  string, so the refusal can come even if your other rules exclude that text.
- **A request is refused as too large exactly when it's larger** than the total, or than what remains
  in a campaign. Then your source isn't called.
- **A generator only gives a `SourceError`** for the wrong number of bytes, or for bytes that are out
  of range 128 times in a row.
- **Your source's own failure reaches you** from any draw or batch, which doesn't call it again.
- **A campaign never gives a string that you listed, or that it gave before.** Its count of those that
  remain is exact, and a request that fails changes nothing ([campaign.stet](campaign.stet)).
- **A campaign is as fair as a generator,** among all the strings that remain
  ([core/proofs/issuing.stet](core/proofs/issuing.stet)).
- The risk of a collision is 0 for fewer than two strings, and 1 for more than the total.

### Where the proofs stop
- Texts are the same only if their bytes are, apart from `ignore_case` for fragments. So a batch may
  hold codes that differ only in case, and forbidding `é` doesn't forbid `e` with a combining accent.
- A campaign knows only its own list and its own draws. It can issue a code again if you listed it
  without its prefix or with a stray space, so check `invalid_entries()`. It can also issue one that
  its generator, another campaign or a copy has drawn.
- The proofs don't show that a call returns. It could still panic, run out of memory or take too long.
- They count the ways to get each result. That equal counts make equal chances, if the bytes are fair
  and independent, is the usual argument and isn't checked by the prover.
- They take Stet's `big` numbers and Unicode case folding as given.

### What is also checked on every call
If either check failed, the call would panic.
- Each string is checked against every rule. That check is proved to pass exactly the valid strings.
- A generator's batch is checked for duplicates.

### What is only tested
- Only tests show that calls return. Small rules are compared with a model that tries every sequence,
  longer ones are drawn from, and a script runs rules of real size against known totals.
- Scripts time the calls, and tests show that an impossible minimum is refused quickly at any length.
- A few examples show that `ignore_case` and `characters` treat Unicode as you'd expect.
- Tests show that a prefix keeps the order of the strings. A few examples show that strings keep their
  numbers from one version to the next, and that the same bytes still draw the same strings.
- Tests show that a restarted campaign draws what the old one would have. They also cover its list of
  invalid entries, and when it gives a `SourceError`.
- A risk of a collision, apart from the two proved cases, is only tested, against the plain product
  and a calculation to 400 digits.

## For maintainers
[MAINTAINING.md](MAINTAINING.md) says where things are, how to check a change, and what the proofs
need. [NOTES.md](NOTES.md) has the rules that a change has to keep.
