// Watches for forbidden fragments as a text grows, with an Aho-Corasick automaton. The library's
// own searchers won't do here, since counting needs to see the automaton's states.

part proofs/fragments

// What matters about the text so far: its longest ending that's the start of some fragment.
pub type Context = Size

// No ending of the text starts a fragment.
pub const clear: Context = 0

// The text has a fragment, and so does every text that starts with it.
pub const spoiled: Context = 1

// A node of the tree of fragments, which stands for a text that some fragment starts with.
// `bytes[i]` leads to `children[i]`. For any other byte, try again from `fallback`, which is the
// next longest ending.
data Node { bytes: List<u8> = [], children: List<Context> = [], fallback: Context = clear }

pub type Matcher {
  nodes: List<Node>,
  pub readonly fragments: ProofOnly<List<Text>>,
  // The text of each node.
  texts: ProofOnly<List<List<u8>>> = proof_only([[], []]),
  // The nodes whose fallbacks have been set, in that order.
  linked: ProofOnly<List<Context>> = proof_only([clear]),
}

pub fn Matcher.new(fragments: [Text]) -> Matcher {
  proved require every fragment in fragments { fragment.size > 0 }

  claim result.fragments == fragments and result.is_ready()

  var matcher = Matcher { nodes: [Node {}, Node {}], fragments: proof_only(fragments) }

  // In this order, a fragment comes after those that it starts with, which make it redundant.
  sorted = fragments.sorted()
  for at, fragment in sorted {
    invariant every done in sorted[..at] { matcher.has_path(done.bytes) }

    prove every other in fragments {
      if fragment.starts_with(other) and other.size < fragment.size {
        matcher.has_path(other.bytes)
      }
    } by {
      less_past(other.bytes, fragment.bytes, other.size)
    }

    matcher.insert(fragment.bytes)
  }

  matcher.link()
  matcher
}

// Returns the context once `text` has been added.
pub fn Matcher.after(self, context: Context, text: Str) -> Context {
  claim if @is_ready() and @knows(context) {
    @knows(result) and @meaning(result) == extended(@fragments, @meaning(context), text.bytes)
  }

  var reached = context
  for at, byte in text.bytes {
    invariant if @is_ready() and @knows(context) {
      @knows(reached)
        and @meaning(reached) == extended(@fragments, @meaning(context), text.bytes[..at])
    }

    proof extend_in_pieces(@fragments, @meaning(context), text.bytes[..at], [byte])
    reached = @after_byte(reached, byte)
  }

  reached
}

fn Matcher.after_byte(self, context: Context, byte: u8) -> Context {
  spec is_usable = @is_ready_to(@text_of(context).size) and @knows(context)

  claim if is_usable {
    @knows(result) and @meaning(result) == extended(@fragments, @meaning(context), [byte])
  }

  if context == spoiled { return spoiled }

  var ending = context
  loop {
    invariant if is_usable {
      @linked.has(ending)
        and @text_of(ending).size <= @text_of(context).size
        and summary(@fragments, @text_of(ending) + [byte])
          == summary(@fragments, @text_of(context) + [byte])
    }

    proof if is_usable { follow_byte(self, ending, byte) }
    if @child(ending, byte) is some(child) { return child }
    if ending == clear { return clear }
    ending = @nodes[ending].fallback
  }
}

fn Matcher.child(self, parent: Context, byte: u8) -> Context? {
  @nodes[parent].children[try @nodes[parent].bytes.find(byte)]
}

fn Matcher.insert(edit self, fragment: [u8]) {
  proved require @is_unlinked_tree(), fragment.size > 0
  proved require any listed in @fragments { listed.bytes == fragment }
  proved require every other in @fragments {
    if fragment.starts_with(other) and other.size < fragment.size { @has_path(other.bytes) }
  }

  claim @fragments == old @fragments and @is_unlinked_tree() and @has_path(fragment)
  claim every other in @fragments {
    if (old self).has_path(other.bytes) { @has_path(other.bytes) }
  }

  var context = clear
  for at, byte in fragment {
    invariant @fragments == old @fragments and @is_unlinked_tree()
    invariant @is_node(context) and @text_of(context) == fragment[..at]
    invariant every other in @fragments {
      if (old self).has_path(other.bytes) { @has_path(other.bytes) }
    }

    prove fragment[..at + 1] == fragment[..at] + [byte]
    prove opens(@fragments, fragment[..at + 1])
    prove if at == fragment.size - 1 { begins(@fragments, fragment[..at + 1]) }
    proof if at < fragment.size - 1 { new_node_is_needed(self, context, fragment) }
    spec parent = context
    context = @child(context, byte) else @add_child(context, byte, at == fragment.size - 1)
    proof if context == spoiled { path_ends(self, parent, fragment) }
    if context == spoiled { return }
  }
}

fn Matcher.add_child(edit self, parent: Context, byte: u8, ends_fragment: Bool) -> Context {
  spec text = (old @text_of(parent)) + [byte]

  proved require @is_unlinked_tree(), @is_node(parent), not @bytes_of(parent).has(byte)
  proved require opens(@fragments, text), ends_fragment == begins(@fragments, text)

  claim @fragments == old @fragments and @is_unlinked_tree()
  claim @is_node(parent) and @text_of(parent) + [byte] == text and @bytes_of(parent).has(byte)
  claim if ends_fragment {
    result == spoiled
  } else {
    @is_node(result) and @text_of(result) == text
  }

  claim every other in @fragments {
    if (old self).has_path(other.bytes) { @has_path(other.bytes) }
  }

  child = if ends_fragment { spoiled } else { @nodes.size }
  if not ends_fragment {
    @texts = proof_only(@texts + [text])
    @nodes.push(Node {})
  }

  @nodes[parent].bytes.push(byte)
  @nodes[parent].children.push(child)

  // This shortens the proof (MAINTAINING.md, "Importers").
  proof child_keeps_tree(old self, self, parent, byte, child)
  child
}

// Sets each fallback, nearest the root first, and cuts off each node whose text ends with a whole
// fragment.
fn Matcher.link(edit self) {
  proved require @is_unlinked_tree(), every fragment in @fragments { @has_path(fragment.bytes) }

  claim @fragments == old @fragments and @is_ready()

  var queue = Deque<Context>()
  queue.push_back(clear)
  while queue.pop_front() is some(parent) {
    invariant @fragments == old @fragments and @is_tree() and @is_complete() and @has_fallbacks()
    invariant queue.size <= @linked.size and queue.items() == @linked[@linked.size - queue.size..]
    invariant @is_linked_up_to(@linked.size - queue.size)

    spec position = @linked.size - queue.size - 1
    for at in 0..@nodes[parent].children.size {
      // `after_byte` relies on this, since it uses the matcher while that's still being linked.
      invariant @fragments == old @fragments and @is_tree() and @is_complete() and @has_fallbacks()
      invariant 0 <= position < @linked.size and @linked[position] == parent
      invariant queue.items() == @linked[position + 1..] and @is_linked_up_to(position)
      invariant every child in @children_of(parent)[..at] { @knows(child) }

      if @link_child(parent, at) is some(child) { queue.push_back(child) }
    }
  }
}

// Returns the child, unless it's cut off.
fn Matcher.link_child(edit self, parent: Context, at: Size) -> Context? {
  proved require @is_ready_to(@text_of(parent).size - 1), @linked.has(parent)
  proved require at < @children_of(parent).size

  claim @fragments == old @fragments and @texts == old @texts
  claim @is_tree() and @is_complete() and @has_fallbacks()
  claim if result is some(child) {
    @linked == old @linked + [child] and @text_of(child).size == @text_of(parent).size + 1
  } else {
    @linked == old @linked
  }

  claim @children_of(parent) == (old self).children_of(parent).with_item_at(at, result else spoiled)
  claim every node in old @linked {
    if (old self).is_cut(node) { @is_cut(node) }
  }

  child = @nodes[parent].children[at]
  byte = @nodes[parent].bytes[at]
  prove if parent != clear { @is_ready_to(@text_of(@fallback_of(parent)).size) }
  fallback = if parent == clear { clear } else { @after_byte(@nodes[parent].fallback, byte) }
  spec text = @text_of(parent) + [byte]
  prove @knows(fallback) and @meaning(fallback) == summary(@fragments, text[1..]) by {
    if parent != clear {
      skip_to_open_ending(@fragments, @text_of(parent)[1..], [byte])
    }
  }

  proof first_byte_or_later(@fragments, text)
  if child == spoiled or fallback == spoiled {
    @nodes[parent].children[at] = spoiled
    return none
  }

  @nodes[child].fallback = fallback
  @linked = proof_only(@linked + [child])
  child
}

// What the contexts mean.

pub spec fn has_fragment(fragments: [Text], text: [u8]) -> Bool {
  opaque
  any fragment in fragments { text.contains(fragment.bytes) }
}

// All that matters about a text for what follows it. It's none if the text has a fragment.
pub spec fn summary(fragments: [Text], text: [u8]) -> List<u8>? {
  if has_fragment(fragments, text) { none } else { open_ending(fragments, text) }
}

// The summary of a text that had the summary `before`, once `more` has been added.
pub spec fn extended(fragments: [Text], before: List<u8>?, more: [u8]) -> List<u8>? {
  if before is some(ending) { summary(fragments, ending + more) } else { none }
}

// The summary that a context stands for.
pub spec fn Matcher.meaning(self, context: Int) -> List<u8>? {
  if context == spoiled { none } else { @text_of(context) }
}

// Whether the context is one that the matcher can return.
pub spec fn Matcher.knows(self, context: Int) -> Bool {
  context == spoiled or any node in @linked { node == context }
}

// Whether the matcher is fully built.
pub spec fn Matcher.is_ready(self) -> Bool {
  opaque
  @is_tree() and @is_complete() and @has_fallbacks() and every node in @linked { @is_cut(node) }
}
