// Watches for forbidden fragments as a text grows, with an Aho-Corasick automaton. The library's
// own searchers won't do here, since counting needs to see the automaton's states.

// What matters about the text so far: its longest ending that's the start of some fragment.
pub type Context = Size

// No ending of the text starts a fragment.
pub const clear: Context = 0

// The text has a fragment, and so does every text that starts with it.
pub const spoiled: Context = 1

// A node of the tree of fragments. `bytes[i]` leads to `children[i]`. For any other byte, try again
// from `fallback`, which is the next longest ending.
data Prefix { bytes: List<u8> = [], children: List<Context> = [], fallback: Context = clear }

pub type Matcher { prefixes: List<Prefix> }

// No fragment may be empty.
pub fn Matcher.new(fragments: [Text]) -> Matcher {
  var matcher = Matcher { prefixes: [Prefix {}, Prefix {}] }

  // In this order, a fragment comes after those that it starts with, which make it redundant.
  for fragment in fragments.sorted() { matcher.insert(fragment.bytes) }
  matcher.link()
  matcher
}

// Returns the context once `text` has been added.
pub fn Matcher.after(self, context: Context, text: Str) -> Context {
  var reached = context
  for byte in text.bytes { reached = @after_byte(reached, byte) }
  reached
}

fn Matcher.after_byte(self, context: Context, byte: u8) -> Context {
  if context == spoiled { return spoiled }

  var ending = context
  loop {
    if @child(ending, byte) is some(child) { return child }
    if ending == clear { return clear }
    ending = @prefixes[ending].fallback
  }
}

fn Matcher.child(self, parent: Context, byte: u8) -> Context? {
  @prefixes[parent].children[try @prefixes[parent].bytes.find(byte)]
}

fn Matcher.insert(edit self, fragment: [u8]) {
  var context = clear
  for at, byte in fragment {
    context = @child(context, byte) else @add_child(context, byte, at == fragment.size - 1)
    if context == spoiled { return }
  }
}

fn Matcher.add_child(edit self, parent: Context, byte: u8, ends_fragment: Bool) -> Context {
  child = if ends_fragment { spoiled } else { @prefixes.size }
  if not ends_fragment { @prefixes.push(Prefix {}) }
  @prefixes[parent].bytes.push(byte)
  @prefixes[parent].children.push(child)
  child
}

// Sets each fallback, shortest prefixes first, and cuts off those that end with a whole fragment.
fn Matcher.link(edit self) {
  var queue = Deque<Context>()
  queue.push_back(clear)
  while queue.pop_front() is some(parent) {
    for at in 0..@prefixes[parent].children.size {
      child = @prefixes[parent].children[at]
      byte = @prefixes[parent].bytes[at]
      fallback = if parent == clear { clear } else { @after_byte(@prefixes[parent].fallback, byte) }
      if child == spoiled or fallback == spoiled {
        @prefixes[parent].children[at] = spoiled
      } else {
        @prefixes[child].fallback = fallback
        queue.push_back(child)
      }
    }
  }
}
