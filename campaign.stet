// Campaigns, which never issue a string twice.

part of randomstrings

// A campaign refused a request, since only `remaining` strings haven't been issued.
pub data TooFewRemaining { remaining: Nat, requested: Size }

TooFewRemaining is Shown {
  fn text(self) -> Text {
    "too few strings remain in the campaign: {@remaining} remaining, {@requested} requested"
  }
}

// A generator's strings, less those that have been issued. Each campaign knows only its own, and a
// copy of a campaign is another campaign.
pub type Campaign { generator: Generator, numbers: Remaining, invalid: Set<Text> }

// Starts a campaign from the texts that were issued before, in any order and with any repeats. One
// that isn't a valid string takes nothing away, and is kept for `invalid_entries`.
pub fn Campaign.new(take generator: Generator, issued: [Text]) -> Campaign {
  var taken = Set<Nat>(), invalid = Set<Text>()
  for text in issued {
    if generator.number_of(text) is some(number) { taken.add(number) } else { invalid.add(text) }
  }

  var numbers = Remaining.new(generator.total())
  numbers.remove(taken.keys())
  Campaign { generator, numbers, invalid }
}

// Returns the exact number of valid strings that haven't been issued.
pub fn Campaign.remaining(self) -> Nat { @numbers.size() }

// Returns whether `text` is a valid string that was listed at the start, or has been drawn since.
pub fn Campaign.is_issued(self, text: Str) -> Bool {
  @generator.number_of(text) is some(number) and @numbers.is_taken(number)
}

// Returns the listed texts that aren't valid strings, each once, in the order first listed.
pub fn Campaign.invalid_entries(self) -> List<Text> { @invalid.keys() }

// Issues one of the remaining strings, as a batch of one does.
pub fn Campaign.draw<E>(edit self, random_bytes: fn(Size) -> List<u8> fails E) -> Text
    fails TooFewRemaining | SourceError | E {
  @draw_batch(1, random_bytes)[0]
}

// Issues `count` of the remaining strings. If the bytes are fair, every such batch is equally
// likely, in every order. `random_bytes` is as for `Generator.draw`. A failure issues nothing.
pub fn Campaign.draw_batch<E>(
  edit self,
  count: Size,
  random_bytes: fn(Size) -> List<u8> fails E,
) -> List<Text> fails TooFewRemaining | SourceError | E {
  remaining = @remaining()
  if remaining.compare(Nat.from_u64(u64(count))) < 0 {
    fail TooFewRemaining { remaining, requested: count }
  }

  @issue(sampling.distinct_below(remaining, count, random_bytes))
}

// Issues the strings that have these ranks among the remaining ones.
fn Campaign.issue(edit self, ranks: [Nat]) -> List<Text> {
  numbers = ranks.map(rank => @numbers.at(rank))
  batch = numbers.map(number => @generator.spell(number))
  @numbers.remove(numbers)
  batch
}
