// Laws about the caller's source of random bytes. No code imports this file.
//
// A function can't name the calls of a closure that it's given. So these pass one that calls a
// port, and then their claims see every use of the source, wherever in the package it's made.

import ./randomstrings { Generator }

// Any source at all, since nothing is assumed of its answers.
pub port Source {
  bytes(size: Size) -> List<u8>
}

pub fn batch_from_source(generator: Generator, count: Size) -> List<Text> {
  // A batch that's too large is refused before the source is asked for anything.
  claim if count > generator.count() { fails and Source.bytes never called }

  generator.draw_batch(count, size => Source.bytes(size))
}
