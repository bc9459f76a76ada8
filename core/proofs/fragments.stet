// Why a matcher's contexts are the summaries of the text that it has read.

part of fragments

// Facts about texts.

// Whether some fragment starts with the text.
spec fn opens(fragments: [Text], text: [u8]) -> Bool {
  any fragment in fragments { fragment.bytes.starts_with(text) }
}

// Whether the text starts with some fragment.
spec fn begins(fragments: [Text], text: [u8]) -> Bool {
  any fragment in fragments { text.starts_with(fragment.bytes) }
}

// The longest ending of the text that some fragment starts with.
spec fn open_ending(fragments: [Text], text: [u8]) -> List<u8> {
  claim result.size <= text.size

  if text.size == 0 or opens(fragments, text) { text } else { open_ending(fragments, text[1..]) }
}

// A text can be read in pieces, keeping only its summary between them.
pub proof fn summary_is_enough(fragments: [Text], text: [u8], more: [u8]) {
  claim extended(fragments, summary(fragments, text), more) == summary(fragments, text + more)

  if has_fragment(fragments, text) {
    // Nothing that's added can take a fragment away.
    fragment_stays(fragments, text, more)
  } else {
    skip_to_open_ending(fragments, text, more)
  }
}

proof fn extend_in_pieces(fragments: [Text], before: List<u8>?, a: [u8], b: [u8]) {
  claim extended(fragments, extended(fragments, before, a), b) == extended(fragments, before, a + b)

  if before is some(ending) { summary_is_enough(fragments, ending + a, b) }
}

proof fn skip_to_open_ending(fragments: [Text], text: [u8], more: [u8]) {
  require not has_fragment(fragments, text)

  claim summary(fragments, open_ending(fragments, text) + more) == summary(fragments, text + more)

  if text.size > 0 and not opens(fragments, text) {
    first_byte_or_later(fragments, text + more)
    skip_to_open_ending(fragments, text[1..], more)
  }
}

proof fn first_byte_or_later(fragments: [Text], text: [u8]) {
  claim has_fragment(fragments, text)
    == (begins(fragments, text) or (text.size > 0 and has_fragment(fragments, text[1..])))
}

proof fn fragment_stays(fragments: [Text], text: [u8], more: [u8]) {
  require has_fragment(fragments, text)

  claim has_fragment(fragments, text + more)

  if not begins(fragments, text) { fragment_stays(fragments, text[1..], more) }
}

// The tree of fragments.

spec fn Matcher.is_node(self, context: Int) -> Bool {
  0 <= context < @nodes.size and context != spoiled
}

spec fn Matcher.text_of(self, node: Int) -> List<u8> {
  if 0 <= node < @texts.size { @texts[node] } else { [] }
}

spec fn Matcher.bytes_of(self, node: Int) -> [u8] {
  if 0 <= node < @nodes.size { @nodes[node].bytes } else { [] }
}

spec fn Matcher.children_of(self, node: Int) -> [Context] {
  if 0 <= node < @nodes.size { @nodes[node].children } else { [] }
}

spec fn Matcher.fallback_of(self, node: Int) -> Int {
  if 0 <= node < @nodes.size { @nodes[node].fallback } else { clear }
}

// Each node's text is the start of a fragment, and each child's text is one byte longer.
spec fn Matcher.is_tree(self) -> Bool {
  @texts.size == @nodes.size
    and @nodes.size >= 2
    and @texts[clear].size == 0
    and @texts[spoiled].size == 0
    and (every text in @texts { not begins(@fragments, text) })
    and (every node in 2..@texts.size { @texts[node].size > 0 and opens(@fragments, @texts[node]) })
    and every parent, node in @nodes {
      node.bytes.size == node.children.size and every at, child in node.children {
        if child == spoiled {
          has_fragment(@fragments, @texts[parent] + [node.bytes[at]])
        } else {
          child < @texts.size and @texts[child] == @texts[parent] + [node.bytes[at]]
        }
      }
    }
}

// What holds while fragments are being inserted.
spec fn Matcher.is_unlinked_tree(self) -> Bool {
  @is_tree()
    and @linked == [clear]
    and (every text in @texts { @has_path(text) })
    and (every a in 2..@texts.size {
      every b in 2..a { @texts[a] != @texts[b] }
    })
    and every parent, node in @nodes {
      every at, child in node.children {
        if child == spoiled { begins(@fragments, @texts[parent] + [node.bytes[at]]) }
      }
    }
}

// Whether each node that `text` goes past has a child for the next byte of it.
spec fn Matcher.has_path(self, text: [u8]) -> Bool {
  every node, start in @texts {
    if node != spoiled and start.size < text.size and text.starts_with(start) {
      @bytes_of(node).has(text[start.size])
    }
  }
}

// No child is missing.
spec fn Matcher.is_complete(self) -> Bool {
  every node, text in @texts {
    every byte: u8 {
      if node != spoiled and opens(@fragments, text + [byte]) { @bytes_of(node).has(byte) }
    }
  }
}

proof fn child_keeps_tree(
  before: Matcher,
  after: Matcher,
  parent: Context,
  byte: u8,
  child: Context,
) {
  spec text = before.text_of(parent) + [byte]

  require before.is_unlinked_tree(), before.is_node(parent), not before.bytes_of(parent).has(byte)
  require opens(before.fragments, text), after.has_added(before, parent, byte, child)

  claim after.is_unlinked_tree()
  claim every other in before.fragments {
    if before.has_path(other.bytes) { after.has_path(other.bytes) }
  }

  // The new text wasn't there, or its parent would have had the byte.
  prove every known in before.texts { known != text } by { prove before.has_path(known) }

  // The paths that there were are still whole.
  prove every known in before.texts { after.has_path(known) } by {
    path_stays(before, after, parent, byte, child, known)
  }

  prove every other in before.fragments {
    if before.has_path(other.bytes) { after.has_path(other.bytes) }
  } by {
    path_stays(before, after, parent, byte, child, other.bytes)
  }

  // The new text's path is its parent's, and then the new child.
  prove after.has_path(text) by { prove after.has_path(before.text_of(parent)) }

  // A text that starts with a fragment has one.
  prove after.is_tree() by { first_byte_or_later(before.fragments, text) }
}

// Whether the only change since `before` is one more child of `parent`.
spec fn Matcher.has_added(self, before: Matcher, parent: Int, byte: u8, child: Context) -> Bool {
  text = before.text_of(parent) + [byte]
  @fragments == before.fragments
    and @linked == before.linked
    and @nodes.size == @texts.size
    and (if begins(@fragments, text) {
      child == spoiled and @texts == before.texts
    } else {
      child == before.texts.size and @texts == before.texts + [text]
    })
    and every at, node in @nodes {
      if at == parent {
        node.bytes == before.bytes_of(at) + [byte]
          and node.children == before.children_of(at) + [child]
      } else {
        node.bytes == before.bytes_of(at) and node.children == before.children_of(at)
      }
    }
}

proof fn path_stays(
  before: Matcher,
  after: Matcher,
  parent: Context,
  byte: u8,
  child: Context,
  text: [u8],
) {
  require before.texts.size == before.nodes.size,
    before.is_node(parent),
    not before.bytes_of(parent).has(byte)
  require after.has_added(before, parent, byte, child), before.has_path(text)

  claim after.has_path(text)

  // The text doesn't go past the new child, which it would have needed.
  prove not text.starts_with(before.text_of(parent) + [byte])
}

proof fn new_node_is_needed(matcher: Matcher, parent: Context, fragment: [u8]) {
  require matcher.is_tree(), matcher.is_node(parent)
  require matcher.text_of(parent).size + 1 < fragment.size,
    fragment.starts_with(matcher.text_of(parent))
  require every other in matcher.fragments {
    if fragment.starts_with(other.bytes) and other.size < fragment.size {
      matcher.has_path(other.bytes)
    }
  }

  claim matcher.bytes_of(parent).has(fragment[matcher.text_of(parent).size])
    or not begins(matcher.fragments, fragment[..matcher.text_of(parent).size + 1])
}

// No node goes past a whole fragment.
proof fn path_ends(matcher: Matcher, parent: Context, fragment: [u8]) {
  require matcher.is_unlinked_tree(), matcher.is_node(parent)
  require matcher.text_of(parent).size < fragment.size,
    fragment.starts_with(matcher.text_of(parent))
  require matcher.bytes_of(parent).has(fragment[matcher.text_of(parent).size])
  require begins(matcher.fragments, fragment[..matcher.text_of(parent).size + 1])

  claim matcher.has_path(fragment)
}

// The links.

// Each linked node is free of fragments, and falls back to the summary of all but its first byte.
spec fn Matcher.has_fallbacks(self) -> Bool {
  @linked.has(clear) and every node in @linked {
    @is_node(node)
      and not has_fragment(@fragments, @text_of(node))
      and (node == clear
        or (@text_of(node).size > 0
          and @knows(@fallback_of(node))
          and @meaning(@fallback_of(node)) == summary(@fragments, @text_of(node)[1..])))
  }
}

// Whether each child has been linked or cut off.
spec fn Matcher.is_cut(self, node: Int) -> Bool {
  every child in @children_of(node) { @knows(child) }
}

// The first `done` linked nodes are cut. They're in order of size, and those that are left
// differ by a byte at most.
spec fn Matcher.is_linked_up_to(self, done: Int) -> Bool {
  every i, node in @linked {
    (i >= done or @is_cut(node)) and every j in 0..i {
      @text_of(@linked[j]).size <= @text_of(node).size
        and (j < done or @text_of(node).size <= @text_of(@linked[j]).size + 1)
    }
  }
}

// Whether the matcher can be used from nodes whose texts have up to `size` bytes.
spec fn Matcher.is_ready_to(self, size: Int) -> Bool {
  @is_tree()
    and @is_complete()
    and @has_fallbacks()
    and every node in @linked { @text_of(node).size > size or @is_cut(node) }
}

// A byte leads to the child that has it. Without one, the fallback gives the same summary.
proof fn follow_byte(matcher: Matcher, node: Context, byte: u8) {
  require matcher.is_tree(), matcher.is_complete(), matcher.has_fallbacks()
  require matcher.linked.has(node), matcher.is_cut(node)

  spec reached = summary(matcher.fragments, matcher.text_of(node) + [byte])
  spec fallback = matcher.fallback_of(node)

  claim if matcher.bytes_of(node).find(byte) is some(at) {
    matcher.children_of(node).get(at) is some(child)
      and matcher.knows(child)
      and matcher.meaning(child) == reached
  } else if node == clear {
    matcher.meaning(clear) == reached
  } else {
    matcher.knows(fallback)
      and fallback != spoiled
      and matcher.text_of(fallback).size < matcher.text_of(node).size
      and summary(matcher.fragments, matcher.text_of(fallback) + [byte]) == reached
  }

  text = matcher.text_of(node)
  if not matcher.bytes_of(node).has(byte) {
    first_byte_or_later(matcher.fragments, text + [byte])
    if node != clear { skip_to_open_ending(matcher.fragments, text[1..], [byte]) }
  }
}

pub proof fn starts_clear(matcher: Matcher) {
  require matcher.is_ready()

  claim matcher.knows(clear) and matcher.meaning(clear) == some([])
  claim summary(matcher.fragments, []) == some([])
}
