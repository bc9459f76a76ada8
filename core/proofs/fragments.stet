// Why a matcher's contexts are the summaries of the text that it has read.

part of fragments

// Facts about texts.

// Whether some fragment starts with the text.
spec fn opens(fragments: [Text], text: [u8]) -> Bool {
  any fragment in fragments { fragment.bytes.starts_with(text) }
}

// Whether the text starts with some fragment.
spec fn begins(fragments: [Text], text: [u8]) -> Bool {
  any fragment in fragments { text.starts_with(fragment.bytes) }
}

// The longest ending of the text that some fragment starts with.
spec fn open_ending(fragments: [Text], text: [u8]) -> List<u8> {
  claim result.size <= text.size

  if text.size == 0 or opens(fragments, text) { text } else { open_ending(fragments, text[1..]) }
}

// A text can be read in pieces, keeping only its summary between them.
pub proof fn summary_is_enough(fragments: [Text], text: [u8], more: [u8]) {
  claim extended(fragments, summary(fragments, text), more) == summary(fragments, text + more)

  if has_fragment(fragments, text) {
    // Nothing that's added can take a fragment away.
    fragment_stays(fragments, text, more)
  } else {
    skip_to_open_ending(fragments, text, more)
  }
}

proof fn extend_in_pieces(fragments: [Text], before: List<u8>?, a: [u8], b: [u8]) {
  claim extended(fragments, extended(fragments, before, a), b) == extended(fragments, before, a + b)

  if before is some(ending) { summary_is_enough(fragments, ending + a, b) }
}

proof fn skip_to_open_ending(fragments: [Text], text: [u8], more: [u8]) {
  require not has_fragment(fragments, text)

  claim summary(fragments, open_ending(fragments, text) + more) == summary(fragments, text + more)

  if text.size > 0 and not opens(fragments, text) {
    first_byte_or_later(fragments, text + more)
    skip_to_open_ending(fragments, text[1..], more)
  }
}

proof fn first_byte_or_later(fragments: [Text], text: [u8]) {
  claim has_fragment(fragments, text)
    == (begins(fragments, text) or (text.size > 0 and has_fragment(fragments, text[1..])))
}

proof fn fragment_stays(fragments: [Text], text: [u8], more: [u8]) {
  require has_fragment(fragments, text)

  claim has_fragment(fragments, text + more)

  if not begins(fragments, text) { fragment_stays(fragments, text[1..], more) }
}

// The tree of prefixes.

spec fn Matcher.is_prefix(self, context: Int) -> Bool {
  0 <= context < @prefixes.size and context != spoiled
}

spec fn Matcher.text_of(self, prefix: Int) -> List<u8> {
  if 0 <= prefix < @texts.size { @texts[prefix] } else { [] }
}

spec fn Matcher.bytes_of(self, prefix: Int) -> [u8] {
  if 0 <= prefix < @prefixes.size { @prefixes[prefix].bytes } else { [] }
}

spec fn Matcher.children_of(self, prefix: Int) -> [Context] {
  if 0 <= prefix < @prefixes.size { @prefixes[prefix].children } else { [] }
}

spec fn Matcher.fallback_of(self, prefix: Int) -> Int {
  if 0 <= prefix < @prefixes.size { @prefixes[prefix].fallback } else { clear }
}

// Each prefix is the start of a fragment, and each of its children is one byte longer.
spec fn Matcher.is_tree(self) -> Bool {
  @texts.size == @prefixes.size
    and @prefixes.size >= 2
    and @texts[clear].size == 0
    and @texts[spoiled].size == 0
    and (every text in @texts { not begins(@fragments, text) })
    and (every prefix in 2..@texts.size {
      @texts[prefix].size > 0 and opens(@fragments, @texts[prefix])
    })
    and every parent, prefix in @prefixes {
      prefix.bytes.size == prefix.children.size and every at, child in prefix.children {
        if child == spoiled {
          has_fragment(@fragments, @texts[parent] + [prefix.bytes[at]])
        } else {
          child < @texts.size and @texts[child] == @texts[parent] + [prefix.bytes[at]]
        }
      }
    }
}

// What holds while fragments are being inserted.
spec fn Matcher.is_unlinked_tree(self) -> Bool {
  @is_tree()
    and @linked == [clear]
    and (every text in @texts { @has_path(text) })
    and (every a in 2..@texts.size {
      every b in 2..a { @texts[a] != @texts[b] }
    })
    and every parent, prefix in @prefixes {
      every at, child in prefix.children {
        if child == spoiled { begins(@fragments, @texts[parent] + [prefix.bytes[at]]) }
      }
    }
}

// Whether each prefix that `text` goes past has a child for the next byte of it.
spec fn Matcher.has_path(self, text: [u8]) -> Bool {
  every prefix, start in @texts {
    if prefix != spoiled and start.size < text.size and text.starts_with(start) {
      @bytes_of(prefix).has(text[start.size])
    }
  }
}

// No child is missing.
spec fn Matcher.is_complete(self) -> Bool {
  every prefix, text in @texts {
    every byte: u8 {
      if prefix != spoiled and opens(@fragments, text + [byte]) { @bytes_of(prefix).has(byte) }
    }
  }
}

proof fn child_keeps_tree(
  before: Matcher,
  after: Matcher,
  parent: Context,
  byte: u8,
  child: Context,
) {
  spec text = before.text_of(parent) + [byte]

  require before.is_unlinked_tree(), before.is_prefix(parent), not before.bytes_of(parent).has(byte)
  require opens(before.fragments, text), after.has_added(before, parent, byte, child)

  claim after.is_unlinked_tree()
  claim every other in before.fragments {
    if before.has_path(other.bytes) { after.has_path(other.bytes) }
  }

  // The new text wasn't there, or its parent would have had the byte.
  prove every known in before.texts { known != text } by { prove before.has_path(known) }

  // The paths that there were are still whole.
  prove every known in before.texts { after.has_path(known) } by {
    path_stays(before, after, parent, byte, child, known)
  }

  prove every other in before.fragments {
    if before.has_path(other.bytes) { after.has_path(other.bytes) }
  } by {
    path_stays(before, after, parent, byte, child, other.bytes)
  }

  // The new text's path is its parent's, and then the new child.
  prove after.has_path(text) by { prove after.has_path(before.text_of(parent)) }

  // A text that starts with a fragment has one.
  prove after.is_tree() by { first_byte_or_later(before.fragments, text) }
}

// Whether the only change since `before` is one more child of `parent`.
spec fn Matcher.has_added(self, before: Matcher, parent: Int, byte: u8, child: Context) -> Bool {
  text = before.text_of(parent) + [byte]
  @fragments == before.fragments
    and @linked == before.linked
    and @prefixes.size == @texts.size
    and (if begins(@fragments, text) {
      child == spoiled and @texts == before.texts
    } else {
      child == before.texts.size and @texts == before.texts + [text]
    })
    and every at, prefix in @prefixes {
      if at == parent {
        prefix.bytes == before.bytes_of(at) + [byte]
          and prefix.children == before.children_of(at) + [child]
      } else {
        prefix.bytes == before.bytes_of(at) and prefix.children == before.children_of(at)
      }
    }
}

proof fn path_stays(
  before: Matcher,
  after: Matcher,
  parent: Context,
  byte: u8,
  child: Context,
  text: [u8],
) {
  require before.texts.size == before.prefixes.size,
    before.is_prefix(parent),
    not before.bytes_of(parent).has(byte)
  require after.has_added(before, parent, byte, child), before.has_path(text)

  claim after.has_path(text)

  // The text doesn't go past the new child, which it would have needed.
  prove not text.starts_with(before.text_of(parent) + [byte])
}

proof fn new_prefix_is_needed(matcher: Matcher, parent: Context, fragment: [u8]) {
  require matcher.is_tree(), matcher.is_prefix(parent)
  require matcher.text_of(parent).size + 1 < fragment.size,
    fragment.starts_with(matcher.text_of(parent))
  require every other in matcher.fragments {
    if fragment.starts_with(other.bytes) and other.size < fragment.size {
      matcher.has_path(other.bytes)
    }
  }

  claim matcher.bytes_of(parent).has(fragment[matcher.text_of(parent).size])
    or not begins(matcher.fragments, fragment[..matcher.text_of(parent).size + 1])
}

// No prefix goes past a whole fragment.
proof fn path_ends(matcher: Matcher, parent: Context, fragment: [u8]) {
  require matcher.is_unlinked_tree(), matcher.is_prefix(parent)
  require matcher.text_of(parent).size < fragment.size,
    fragment.starts_with(matcher.text_of(parent))
  require matcher.bytes_of(parent).has(fragment[matcher.text_of(parent).size])
  require begins(matcher.fragments, fragment[..matcher.text_of(parent).size + 1])

  claim matcher.has_path(fragment)
}

// The links.

// Each linked prefix is free of fragments, and falls back to the summary of all but its first byte.
spec fn Matcher.has_fallbacks(self) -> Bool {
  @linked.has(clear) and every prefix in @linked {
    @is_prefix(prefix)
      and not has_fragment(@fragments, @text_of(prefix))
      and (prefix == clear
        or (@text_of(prefix).size > 0
          and @knows(@fallback_of(prefix))
          and @meaning(@fallback_of(prefix)) == summary(@fragments, @text_of(prefix)[1..])))
  }
}

// Whether each child has been linked or cut off.
spec fn Matcher.is_cut(self, prefix: Int) -> Bool {
  every child in @children_of(prefix) { @knows(child) }
}

// The first `done` linked prefixes are cut. They're in order of size, and those that are left
// differ by a byte at most.
spec fn Matcher.is_linked_up_to(self, done: Int) -> Bool {
  every i, prefix in @linked {
    (i >= done or @is_cut(prefix)) and every j in 0..i {
      @text_of(@linked[j]).size <= @text_of(prefix).size
        and (j < done or @text_of(prefix).size <= @text_of(@linked[j]).size + 1)
    }
  }
}

// Whether the matcher can be used from prefixes of up to `size` bytes.
spec fn Matcher.is_ready_to(self, size: Int) -> Bool {
  @is_tree()
    and @is_complete()
    and @has_fallbacks()
    and every prefix in @linked { @text_of(prefix).size > size or @is_cut(prefix) }
}

// A byte leads to the child that has it. Without one, the fallback gives the same summary.
proof fn follow_byte(matcher: Matcher, prefix: Context, byte: u8) {
  require matcher.is_tree(), matcher.is_complete(), matcher.has_fallbacks()
  require matcher.linked.has(prefix), matcher.is_cut(prefix)

  spec reached = summary(matcher.fragments, matcher.text_of(prefix) + [byte])
  spec fallback = matcher.fallback_of(prefix)

  claim if matcher.bytes_of(prefix).find(byte) is some(at) {
    matcher.children_of(prefix).get(at) is some(child)
      and matcher.knows(child)
      and matcher.meaning(child) == reached
  } else if prefix == clear {
    matcher.meaning(clear) == reached
  } else {
    matcher.knows(fallback)
      and fallback != spoiled
      and matcher.text_of(fallback).size < matcher.text_of(prefix).size
      and summary(matcher.fragments, matcher.text_of(fallback) + [byte]) == reached
  }

  text = matcher.text_of(prefix)
  if not matcher.bytes_of(prefix).has(byte) {
    first_byte_or_later(matcher.fragments, text + [byte])
    if prefix != clear { skip_to_open_ending(matcher.fragments, text[1..], [byte]) }
  }
}

pub proof fn starts_clear(matcher: Matcher) {
  require matcher.is_ready()

  claim matcher.knows(clear) and matcher.meaning(clear) == some([])
  claim summary(matcher.fragments, []) == some([])
}
