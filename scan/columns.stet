// Recognizes a table's column descriptions. In `>{$}c<{$}`, the two `$` can't make a formula, since
// each is in its own group, but they're sound: LaTeX puts them around each cell.

import ./findings { Fault }
import ./groups { depth_change }
import ./running_text { is_delimiter }
import ./tokens { Kind, Token }

// Braces, an environment or a display that's open. Its indexes are those of tokens.
data Scope {
  // This is none if it didn't open in this paragraph.
  start: Size? = none,
  // How many broken inline delimiters came before it.
  broken_before: Int = 0,
  // The latest one that stands directly in it.
  latest_broken: Size? = none,
  // The only one of its latest `>` group, until its next `>` or `<` group ends.
  waiting: Size? = none,
}

// Takes back the faults of the delimiters that pair in a description. `tokens` and `faults` are
// those of a whole paragraph, in order.
pub fn excuse_pairs(edit faults: List<Fault>, text: [u8], tokens: [Token]) {
  if faults.size < 2 { return }
  paired = find_pairs(text, tokens, faults)
  faults.retain(fault => not paired.has(fault.token))
}

// A description may have a display beside it or around it, so this can't use the groups that were
// balanced for pairing, which stop at each display.
fn find_pairs(text: [u8], tokens: [Token], faults: [Fault]) -> Set<Token> {
  var paired = Set<Token>(), scope = Scope {}, outer_scopes = List<Scope>()
  var faults_passed = 0
  var broken = 0  // How many inline delimiters so far have no partner.
  for at, token in tokens {
    if faults.get(faults_passed) is some(fault) and fault.token.start == token.start {
      faults_passed += 1
      if is_delimiter(token.kind) and fault.token.kind is not :double_dollar {
        broken += 1
        scope.latest_broken = at
      }
    }

    if token.kind is :paragraph_break {
      outer_scopes.clear()
      scope = Scope {}
    } else if level_change(token.kind) > 0 {
      outer_scopes.push(replace(edit scope, Scope { start: at, broken_before: broken }))
    } else if level_change(token.kind) < 0 {
      ended = replace(edit scope, outer_scopes.pop() else Scope {})
      start = ended.start else continue
      has_only_one = token.kind is :close(:braces) and broken == ended.broken_before + 1
      only = if has_only_one { ended.latest_broken } else { none }
      if comes_after(text, '>', tokens[start]) {
        scope.waiting = only
      } else if comes_after(text, '<', tokens[start]) {
        open = scope.waiting.take() else continue
        close = only else continue
        if not are_partners(tokens[open].kind, tokens[close].kind) { continue }
        paired.extend([tokens[open], tokens[close]])
        broken -= 2
      }
    }
  }

  paired
}

// How many more scopes are open after such a token than before it.
fn level_change(kind: Kind) -> Int {
  match kind {
    :open(pair) if pair.is_display() => 1
    :close(pair) if pair.is_display() => -1
    else => depth_change(kind)
  }
}

// Whether this token is a `{` that comes straight after `mark`. Commands such as `\>` don't count.
fn comes_after(text: [u8], mark: u8, token: Token) -> Bool {
  if token.kind is not :open(:braces) or text.get(token.start - 1) != mark { return false }
  before = text[..token.start - 1]
  (before.size - before.trim_end_chars("\\").size) % 2 == 0
}

table are_partners(open: Kind, close: Kind) -> Bool {
  :dollar             | :dollar              => true
  :open(:parentheses) | :close(:parentheses) => true
  _                   | _                    => false
}
