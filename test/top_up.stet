// Tops up campaigns at the sizes of real use.

import big { Nat }
import randomstrings { Campaign, Generator, Rules }
import /tests/samples

fn top_up_vouchers() {
  vouchers = Generator(Rules { ..samples.vouchers(), prefix: "" })
  var issued = vouchers.draw_batch(1_000_000, size => Random.bytes(size))
  start = Clock.monotonic()
  var campaign = Campaign(vouchers, issued)
  issued += campaign.draw_batch(100_000, size => Random.bytes(size))
  for _ in 0..1000 { issued.push(campaign.draw(size => Random.bytes(size))) }
  report("101,000 vouchers on top of a million", start)

  if Set.of(issued).size != 1_101_000 { panic("a voucher was issued twice") }
  if campaign.remaining().add(Nat.from_u64(1_101_000)) != vouchers.total() {
    panic("{campaign.remaining()} vouchers remain")
  }
}

fn draw_last_pins(pins: Generator) {
  left: List<Text> = ["000000", "314159", "999999"]
  issued = all_pins().filter(pin => not left.has(pin))
  start = Clock.monotonic()
  var campaign = Campaign(pins, issued), used = 0
  if campaign.remaining() != Nat.from_u64(3) { panic("{campaign.remaining()} PINs remain") }

  batch = campaign.draw_batch(3, size => {
    used += size
    List.filled(size, 0)
  })

  report("the last three PINs", start)
  if batch.sorted() != left or used > 2 { panic("drew {batch} from {used} bytes") }
}

// Zero bytes always pick the lowest number, and fair ones pick all over the range.
fn use_up_pins(pins: Generator, name: Str, random_bytes: fn(Size) -> List<u8>) {
  issued = all_pins().filter(pin => not pin.ends_with("7"))
  start = Clock.monotonic()
  var campaign = Campaign(pins, issued), drawn = List<Text>()
  while not campaign.remaining().is_zero() { drawn.push(campaign.draw(random_bytes)) }
  report("the last 100,000 PINs, one at a time, from {name} bytes", start)
  if (issued + drawn).sorted() != all_pins() { panic("a PIN was left out, or issued twice") }
}

fn all_pins() -> List<Text> { List.filled_by(1_000_000, n => n.zero_pad(6)) }

fn report(job: Str, start: MonotonicTime) {
  elapsed = Clock.monotonic() - start
  Console.print("{job} in {elapsed}")
  if elapsed >= 2m { panic("that should take seconds, not minutes") }
}

fn main() {
  top_up_vouchers()

  pins = samples.pins(6)
  draw_last_pins(pins)
  use_up_pins(pins, "zero", size => List.filled(size, 0))
  use_up_pins(pins, "fair", size => Random.bytes(size))
}
