// What it means to meet the rules. This is only for claims, and shares nothing with the code.

part proofs/validity

import unicode
import ./rules { Class, Rules }

// Whether `text` is the prefix and then `symbols`, and meets every rule.
pub spec fn is_valid_spelling(rules: Rules, symbols: [Text], text: Str) -> Bool {
  meets_rules(rules, symbols) and text.bytes == text_of(rules, symbols)
}

pub spec fn text_of(rules: Rules, symbols: [Text]) -> List<u8> {
  rules.prefix.bytes + symbols.join(rules.separator)
}

pub spec fn meets_rules(rules: Rules, symbols: [Text]) -> Bool {
  symbols.size == rules.length
    and (every symbol in symbols {
      any class in rules.classes { class.symbols.has(symbol) }
    })
    and (every class in rules.classes { meets_class(class, symbols) })
    and (if rules.max_repeat is some(limit) {
      every start in 0..symbols.size - limit { not is_repeat(symbols, start, start + limit + 1) }
    } else {
      true
    })
    and (every fragment in rules.forbidden {
      not rules.form_of(text_of(rules, symbols)).contains(rules.form_of(fragment.bytes))
    })
}

// Whether `text` contains this forbidden fragment, and none that's listed before it.
pub spec fn is_first_fragment_in(rules: Rules, text: [u8], fragment: Text) -> Bool {
  any at, listed in rules.forbidden {
    listed == fragment
      and rules.form_of(text).contains(rules.form_of(fragment.bytes))
      and every earlier in rules.forbidden[..at] {
        not rules.form_of(text).contains(rules.form_of(earlier.bytes))
      }
  }
}

pub spec fn meets_class(class: Class, symbols: [Text]) -> Bool {
  symbols.count(symbol => class.symbols.has(symbol)) >= class.min_count
    and (if class.max_run is some(limit) {
      every start in 0..symbols.size - limit {
        not is_run(class, symbols, start, start + limit + 1)
      }
    } else {
      true
    })
}

// Whether the symbols from `start` up to `end` are all in the class.
pub spec fn is_run(class: Class, symbols: [Text], start: Int, end: Int) -> Bool {
  0 <= start and end <= symbols.size and every at in start..end { class.symbols.has(symbols[at]) }
}

// Whether the symbols from `start` up to `end` are all the same.
pub spec fn is_repeat(symbols: [Text], start: Int, end: Int) -> Bool {
  0 <= start
    and end <= symbols.size
    and every at in start + 1..end { symbols[at] == symbols[at - 1] }
}
