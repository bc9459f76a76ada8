# Reviews

## 2027-01-07, of 20e1c7c
No wrong string, total, number or risk was found. There's one bug, of speed.

### Bug: a million run-together passphrases take minutes to draw, and minutes more at each restart
**Input.** These are the README's `AcornBadger` passphrases, a form that's also used for names in
links. With `word` from test/scale.stet:

```stet
fn capitalized(text: Str) -> Text { text[..1].upper_ascii() + text[1..] }

words = Class { symbols: List.filled_by(7776, n => capitalized(word(n, 5 + n % 4))) }
forbidden = List.filled_by(500, n => word(n, 3 + n % 4))
generator = Generator(Rules { length: 6, classes: [words], forbidden, ignore_case: true })
batch = generator.draw_batch(1_000_000, size => Random.bytes(size))
campaign = Campaign(generator, batch)
```

**Right answer.** Seconds for each call, as with a separator, since the strings are as many and as
long. README.md warns that such rules are "far slower", but its figures, like NOTES.md's limit, are
only for counting, which "is done once". Someone who accepts those 3 seconds isn't told of minutes
for each batch and each start of a campaign.

**What it did,** from `stet build`:

| | Count | Batch | Start of the campaign |
|-|-|-|-|
| The rules above | 3.3 s | **254 s** | **345 s** |
| The same, with `separator: "-"` | 0.01 s | 3.1 s | 1.5 s |

Words with English letter frequencies were no faster, at about 0.4 ms for each draw or lookup.

### For the owner to decide
The ticket, README.md or NOTES.md names each of these. Each was tried, and could hurt a user.
1. **Should forbidden fragments apply to the prefix?** With `["0", "O", "1", "I"]` forbidden as
   look-alikes, the prefix `SPRING-` is refused. So is `ESSEX-` with the README's vouchers. The message
   is "no string meets all of the rules", which names neither the prefix nor the fragment. Adding the
   prefix afterward used to work for both.
2. **Should a campaign start when some of its list isn't valid?** With the symbols A and B, length 1
   and the prefix `Go-`, a campaign started from `A` and `Go-B\r` issued `Go-B` and `Go-A`. So codes
   that were stored without their prefix, or read with a stray line ending, can be issued again. Only
   `invalid_entries()` tells, if the caller asks.
3. **Should a campaign be copyable?** A campaign and its copy both issued `Go-000` from the same bytes.
4. **Should texts that a reader takes as the same count as the same?** One batch held both forms of
   `é`, and another `A` and `a` with `ignore_case`, which are duplicates to a store that ignores case.
   Forbidding `café`, `scheiße` and `kız` in any case let through `café` with a combining accent,
   `SCHEISSE` and `KIZ`.
5. **Should symbols be refused for a text that the rules exclude?** `car`, `carpet`, `pets` and `s` are
   refused for `carpets` even when `max_run: 0` drops `s`. So are words with the numbers 1 to 99, for
   `111`, even when `max_run: 1` keeps the numbers apart.
6. **Should counting have a limit?** A length of 2^55 with a larger minimum allows nothing, but ran
   until it was killed. A length of 2^56 - 1 with 200 classes that have minimums panics on an overflow.

### What was tried, and was right
- 30,000 small random rules against a separate model that tries every sequence. They mixed prefixes,
  overlapping classes, separators inside words, fragments across every boundary, unusual case and
  control characters. Totals, refusals, order, whole batches, lookups and top-ups to the last string
  all agreed.
- The same rules without a prefix, against the package before prefixes (d0b64f6). The same bytes gave
  the same strings. Large batches and campaigns were as fast.
- 3,750 risks against a calculation to many more digits, with totals of up to 40^220 and batches of up
  to 2^56 - 1. The worst was off by 3 parts in 10^12.
- All 2,890 pairs of single letters that differ in case, as symbol and fragment. Only `ı` and `I`
  don't match.
- Sources that fail partway, are stuck or give the wrong size, and a restart before each of 998 draws.
- 200,000 words, 20,000 fragments, 20,000 digits, a prefix of a megabyte, passwords of 128 characters,
  and a million vouchers on top of a million. No call took over 7 seconds.
- The demo, slow/importer.sh, and a release of the README's example in a project of its own.

## 2027-01-07, a second review, of 593e3fd
No wrong answer was found. There are two more bugs. The code hasn't changed since the review above,
so its bug and its questions still stand.

### Bug: a program that keeps its generator in a constant can't be released
**Input.** In a project from `stet new app tool empty`, add the package as README.md says, and run
`stet release` with this as src/main.stet:

```stet
import local/randomstrings { Class, Generator, Rules, characters }

const pins = Generator(Rules { length: 4, classes: [Class { symbols: characters("0123456789") }] })

fn main() { Console.print(pins.draw(size => Random.bytes(size))) }
```

**Right answer.** A release, since this is "a package that other programs import", and the program has
no claim of its own. `Generator.new` says to keep its result for later draws, and a constant is the
plain way to do that for fixed rules. README.md only warns that an importer's proofs take a minute.

**What it did.** `stet check` passes and `stet run` prints a PIN, so the trouble only shows at the end:

```
release: FAILED: the claim at deps/local.randomstrings/core/alphabet.stet:253 isn't proved.
```

It failed on every try, in three projects that had such a constant. `stet prove --fresh` and
`stet prove --thorough` fail there too, and running `stet prove deps` first doesn't help, though that
passes. The release passes if the generator is made at run time, even from constant `Rules`.

### Bug: counting takes minutes if some forbidden codes have the prefix and some don't
**Input.** The README's vouchers, as `rules`, with 100,000 old codes forbidden too. Half were stored
with their prefix and half without. It's an unusual use, but a campaign ignores codes that lack the
prefix, while `forbidden` takes both forms.

```stet
codes = Generator(rules).draw_batch(100_000, size => Random.bytes(size))
var forbidden = copy rules.forbidden
for at, code in codes { forbidden.push(if at % 2 == 0 { code } else { code[7..] }) }
generator = Generator(Rules { ..rules, forbidden })
```

**Right answer.** Seconds. NOTES.md allows costly rules to be slow, but these allow exactly the same
strings as with every code in either one form, and that takes seconds.

**What it did,** from `stet build`. Each row's three totals were equal, and right.

| Codes | All with the prefix | All without | Half and half |
|-|-|-|-|
| 25,000 | 0.5 s | 1.6 s | 14 s |
| 50,000 | 1.0 s | 3.5 s | 48 s |
| 100,000 | 2.3 s | 8.5 s | **191 s** |

### What was tried, and was right
- Releases of importers that only count, only look up, or have a claim of their own about a campaign.
- Eight tasks that emptied one campaign through a shared port, and a campaign kept in a Map. Sources
  that wait, fail, panic, or draw from the package themselves.
- 20,000 small rules against a new model, many of them degenerate: no classes, empty ones, limits of 0
  and 2^56 - 1, NUL and emoji, and fragments that run from the prefix across several symbols. Totals,
  whole batches, lookups and the order with and without the prefix agreed, and nothing panicked.
- Counting with English words as symbols and fragments, forbidden phrases that hold the separator, a
  dictionary of 10,000 fragments, 3,500 Chinese characters, syllables and a million numbers. None took
  over 15 seconds, and the README's figures for passwords and run-together words held.
- A million single draws from one campaign (10 s), a batch of ten million (33 s) and a campaign from
  it (22 s). Lists of codes in sequence, of a million invalid entries, and with an entry of 100 MB.
- Not tried: a build for JavaScript or a web page.
