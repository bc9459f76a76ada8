// Campaigns, which never issue a string twice.

part of randomstrings

// A generator's strings, less those that have been issued. Each campaign knows only its own, and a
// copy of a campaign is another campaign.
pub type Campaign { generator: Generator, numbers: Remaining, invalid: Set<Text> }

// Starts a campaign from the texts that were issued before, in any order and with any repeats. One
// that isn't a valid string takes nothing away, and is kept for `invalid_entries`.
pub fn Campaign.new(take generator: Generator, issued: [Text]) -> Campaign {
  var taken = Set<Nat>(), invalid = Set<Text>()
  for text in issued {
    if generator.number_of(text) is some(number) { taken.add(number) } else { invalid.add(text) }
  }

  var numbers = Remaining.new(generator.total())
  numbers.remove(taken.keys())
  Campaign { generator, numbers, invalid }
}

// Returns the exact number of valid strings that haven't been issued.
pub fn Campaign.remaining(self) -> Nat { @numbers.size() }

// Returns whether `text` is a valid string that was listed at the start, or has been drawn since.
pub fn Campaign.is_issued(self, text: Str) -> Bool {
  @generator.number_of(text) is some(number) and @numbers.is_taken(number)
}

// Returns the listed texts that aren't valid strings, each once, in the order first listed.
pub fn Campaign.invalid_entries(self) -> List<Text> { @invalid.keys() }
