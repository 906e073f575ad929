// Recognizes a table's column descriptions. In `>{$}c<{$}`, the two `$` can't make a formula, since
// each is in its own group, but they're sound: LaTeX puts them around each cell.

import ./findings { Fault }
import ./groups { depth_change }
import ./running_text { is_delimiter }
import ./tokens { Kind, Token }

// Braces, an environment or a display that's open. Its indexes are those of tokens.
data Scope {
  // This is none if it didn't open in this paragraph.
  start: Size? = none,
  // How many broken inline delimiters came before it.
  broken_before: Int = 0,
  // The latest one that stands directly in it.
  latest_broken: Size? = none,
  // The only one of its latest `>` group, until its next `>` or `<` group ends.
  waiting: Size? = none,
}

// Takes back the faults of the delimiters that pair in a description. `tokens` and `faults` are
// those of a whole paragraph, in order.
pub fn excuse_pairs(edit faults: List<Fault>, text: [u8], tokens: [Token]) {
  proved require every token in tokens { token.end <= text.size }
  claim every fault in old faults {
    faults.has(fault) or (tokens.has(fault.token) and is_in_a_pair(text, tokens, fault.token))
  }

  if faults.size < 2 { return }  // This saves a sound paragraph from being read again.
  paired = find_pairs(text, tokens, faults)
  faults.retain(fault => not paired.has(fault.token))
}

// A description may have a display beside it or around it, so this can't use the groups that were
// balanced for pairing, which stop at each display.
fn find_pairs(text: [u8], tokens: [Token], faults: [Fault]) -> Set<Token> {
  proved require every token in tokens { token.end <= text.size }
  claim never panics
  claim every token in result { is_in_a_pair(text, tokens, token) }

  var paired = Set<Token>(), scope = Scope {}, outer_scopes = List<Scope>()
  var faults_passed = 0
  var broken = 0  // How many inline delimiters so far have no partner.
  for at, token in tokens {
    invariant -2 * at <= broken <= at
    invariant scope.is_open_at(text, tokens, at, level_at(tokens, at))
    invariant every i, outer in outer_scopes {
      outer.is_open_at(text, tokens, at, level_at(tokens, at) - outer_scopes.size + i)
        and outer.waits_before(scope)
        and every j in i + 1..outer_scopes.size { outer.waits_before(outer_scopes[j]) }
    }

    if faults.get(faults_passed) is some(fault) and fault.token.start == token.start {
      faults_passed += 1
      if is_delimiter(token.kind) and fault.token.kind is not :double_dollar {
        broken += 1
        scope.latest_broken = at
      }
    }

    if token.kind is :paragraph_break {
      outer_scopes.clear()
      scope = Scope {}
    } else if level_change(token.kind) > 0 {
      outer_scopes.push(replace(edit scope, Scope { start: at, broken_before: broken }))
    } else if level_change(token.kind) < 0 {
      ended = replace(edit scope, outer_scopes.pop() else Scope {})
      start = ended.start else continue
      has_only_one = token.kind is :close(:braces) and broken == ended.broken_before + 1
      only = if has_only_one { ended.latest_broken } else { none }
      if comes_after(text, '>', tokens[start]) {
        scope.waiting = only
      } else if comes_after(text, '<', tokens[start]) {
        open = scope.waiting.take() else continue
        close = only else continue
        if not are_partners(tokens[open].kind, tokens[close].kind) { continue }
        prove is_pair(text, tokens, open, close)
        paired.extend([tokens[open], tokens[close]])
        broken -= 2
      }
    }
  }

  paired
}

// How many more scopes are open after such a token than before it.
fn level_change(kind: Kind) -> Int {
  match kind {
    :open(pair) if pair.is_display() => 1
    :close(pair) if pair.is_display() => -1
    else => depth_change(kind)
  }
}

// Whether this token is a `{` that comes straight after `mark`. Commands such as `\>` don't count.
fn comes_after(text: [u8], mark: u8, token: Token) -> Bool {
  if token.kind is not :open(:braces) or text.get(token.start - 1) != mark { return false }
  before = text[..token.start - 1]
  (before.size - before.trim_end_chars("\\").size) % 2 == 0
}

table are_partners(open: Kind, close: Kind) -> Bool {
  :dollar             | :dollar              => true
  :open(:parentheses) | :close(:parentheses) => true
  _                   | _                    => false
}

pub spec fn is_in_a_pair(text: [u8], tokens: [Token], token: Token) -> Bool {
  opaque

  claim if result { tokens.has(token) }

  any close in 0..tokens.size {
    any open in 0..close {
      is_pair(text, tokens, open, close) and (token == tokens[open] or token == tokens[close])
    }
  }
}

// Whether these are a `$` or `\(` that stands directly in a `>` group, and its closer, which stands
// directly in a later `<` group that's nested as deeply.
spec fn is_pair(text: [u8], tokens: [Token], open: Int, close: Int) -> Bool {
  0 <= open < close < tokens.size
    and tokens[open].kind is :dollar | :open(:parentheses)
    and tokens[close].closes(tokens[open])
    and stands_in_a_group(text, tokens, '>', open)
    and stands_in_a_group(text, tokens, '<', close)
    and level_at(tokens, open) == level_at(tokens, close)
}

spec fn stands_in_a_group(text: [u8], tokens: [Token], mark: u8, at: Int) -> Bool {
  at < tokens.size and any start in 0..at {
    tokens[start].kind is :open(:braces)
      and text.get(tokens[start].start - 1) == mark
      and stays_open(tokens, start, at)
      and level_at(tokens, at) == level_at(tokens, start + 1)
  }
}

spec fn stays_open(tokens: [Token], start: Int, until: Int) -> Bool {
  every at in start + 1..=until { level_at(tokens, at) >= level_at(tokens, start + 1) }
}

// How many more scopes have opened than ended before the index `at`.
spec fn level_at(tokens: [Token], at: Int) -> Int {
  if not (0 < at <= tokens.size) { return 0 }
  level_at(tokens, at - 1) + level_change(tokens[at - 1].kind)
}

spec fn Scope.is_open_at(self, text: [u8], tokens: [Token], at: Int, level: Int) -> Bool {
  -2 * at <= @broken_before <= at
    and (if @start is some(start) {
      start < at and level_at(tokens, start + 1) == level and stays_open(tokens, start, at)
    })
    and (if @latest_broken is some(latest) {
      (@start else -1) < latest < at and level_at(tokens, latest) == level
    })
    and if @waiting is some(open) {
      open < at
        and level_at(tokens, open) == level + 1
        and stands_in_a_group(text, tokens, '>', open)
    }
}

spec fn Scope.waits_before(self, inner: Scope) -> Bool {
  if @waiting is some(open) and inner.start is some(start) { open < start }
}
