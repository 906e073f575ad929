// Recognizes a table's column descriptions. In `>{$}c<{$}`, the two `$` can't make a formula, since
// each is in its own group, but they're sound: LaTeX puts them around each cell.

import ./findings { Fault }
import ./groups { depth_change }
import ./tokens { Kind, Token, is_inline_delimiter }

// What a scope holds by way of broken inline delimiters. Every index here is that of a token.
type Broken =
  | nothing
  | only(Size)  // Just one, which stands directly in it.
  | unpairable  // Several, or one that's in a nested scope.

// Braces, an environment or a display that's open.
data Scope {
  // This is none if it didn't open in this paragraph.
  start: Size? = none,
  // This leaves out the one that's waiting, which may yet turn out to be sound.
  broken: Broken = :nothing,
  // The only broken delimiter of its latest `>` group, until its next `>` or `<` group ends.
  waiting: Size? = none,
}

// The scopes that are open. `outer` starts with the outermost.
data Scopes { innermost: Scope = Scope {}, outer: List<Scope> = [] }

// A scope that has ended. `mark` is the `>` or `<` that makes it a column group, if it has one.
data Ended { mark: u8?, broken: Broken }

// The faults that a walk through the tokens hasn't reached yet.
data FaultsAhead { rest: [Fault] }

// Takes back the faults of the delimiters that pair in a description. `tokens` and `faults` are
// those of a whole paragraph, in order.
pub fn excuse_pairs(edit faults: List<Fault>, text: [u8], tokens: [Token]) {
  proved require every token in tokens { token.end <= text.size }
  claim every fault in old faults {
    faults.has(fault) or (tokens.has(fault.token) and is_in_a_pair(text, tokens, fault.token))
  }

  if faults.size < 2 { return }  // This saves a sound paragraph from being read again.
  paired = find_pairs(text, tokens, faults)
  faults.retain(fault => not paired.has(fault.token))
}

// A description may have a display beside it or around it, so this can't use the groups that were
// balanced for pairing, which stop at each display.
fn find_pairs(text: [u8], tokens: [Token], faults: [Fault]) -> Set<Token> {
  proved require every token in tokens { token.end <= text.size }
  claim never panics
  claim every token in result { is_in_a_pair(text, tokens, token) }

  var paired = Set<Token>(), scopes = Scopes {}, ahead = FaultsAhead { rest: faults }
  for at, token in tokens {
    invariant scopes.are_open_at(text, tokens, at)

    if ahead.take_at(token) is some(fault) and is_inline_delimiter(fault.token.kind) {
      scopes.innermost.add_broken(at)
    }

    ended = scopes.follow(text, tokens, at) else continue
    if scopes.innermost.absorb(ended, tokens) is some((open, close)) {
      prove is_pair(text, tokens, open, close)
      paired.extend([tokens[open], tokens[close]])
    }
  }

  paired
}

// The fault that starts at this token, if one does. Each token has to be passed, in order.
fn FaultsAhead.take_at(edit self, token: Token) -> read Fault? {
  fault = try @rest.first()
  if fault.token.start != token.start { return none }
  @rest = @rest[1..]
  fault
}

// Opens or ends a scope, as the token at `at` asks. Returns the one that ended, if it opened in
// this paragraph.
//
// Any end closes the innermost scope, whatever opened it. In sound source that's its own partner,
// so only the depth has to be kept. In broken source, a loose opener and a loose end of another
// kind cancel out, which can change the reports, but never a formula or a number.
fn Scopes.follow(edit self, text: [u8], tokens: [Token], at: Size) -> Ended? {
  kind = tokens[at].kind
  if kind is :paragraph_break {
    @outer.clear()
    @innermost = Scope {}
  } else if level_change(kind) > 0 {
    @outer.push(replace(edit @innermost, Scope { start: at }))
  } else if level_change(kind) < 0 {
    scope = replace(edit @innermost, @outer.pop() else Scope {})
    start = try scope.start
    return Ended { mark: mark_before(text, tokens[start]), broken: scope.broken_at_end(kind) }
  }

  none
}

fn Scope.add_broken(edit self, at: Size) {
  @broken = if @broken is :nothing { :only(at) } else { :unpairable }
}

// A delimiter that's still waiting is broken after all, and only a `}` can end a column group.
fn Scope.broken_at_end(self, end: Kind) -> Broken {
  if @waiting is not none { return :unpairable }
  if @broken is :only(_) and end is not :close(:braces) { :unpairable } else { @broken }
}

// Takes in a scope that has ended directly inside this one. Returns the pair that it completes.
fn Scope.absorb(edit self, inner: Ended, tokens: [Token]) -> (Size, Size)? {
  if inner.mark is not none and @waiting.take() is some(open) {
    if inner.partner_of(open, tokens) is some(close) { return (open, close) }
    @broken = :unpairable
  }

  if inner.mark == '>' and inner.broken is :only(open) {
    @waiting = open
  } else if inner.broken is not :nothing {
    @broken = :unpairable
  }

  none
}

// The delimiter that closes the one at `open`, if this is a `<` group that holds just that.
fn Ended.partner_of(self, open: Size, tokens: [Token]) -> Size? {
  :only(close) = @broken else return none
  if @mark == '<' and are_partners(tokens[open].kind, tokens[close].kind) { close } else { none }
}

// How many more scopes are open after such a token than before it.
fn level_change(kind: Kind) -> Int {
  match kind {
    :open(pair) if pair.is_display() => 1
    :close(pair) if pair.is_display() => -1
    else => depth_change(kind)
  }
}

// The `>` or `<` that comes straight before a `{`. Commands such as `\>` don't count.
fn mark_before(text: [u8], token: Token) -> u8? {
  if token.kind is not :open(:braces) { return none }
  mark = try text.get(token.start - 1)
  if mark is not '>' | '<' { return none }

  before = text[..token.start - 1]
  backslashes = before.size - before.trim_end_chars("\\").size
  if backslashes % 2 == 0 { mark } else { none }
}

table are_partners(open: Kind, close: Kind) -> Bool {
  :dollar             | :dollar              => true
  :open(:parentheses) | :close(:parentheses) => true
  _                   | _                    => false
}

pub spec fn is_in_a_pair(text: [u8], tokens: [Token], token: Token) -> Bool {
  opaque

  claim if result { tokens.has(token) }

  any close in 0..tokens.size {
    any open in 0..close {
      is_pair(text, tokens, open, close) and (token == tokens[open] or token == tokens[close])
    }
  }
}

// Whether these are a `$` or `\(` that stands directly in a `>` group, and its closer, which stands
// directly in a later `<` group that's nested as deeply.
spec fn is_pair(text: [u8], tokens: [Token], open: Int, close: Int) -> Bool {
  0 <= open < close < tokens.size
    and tokens[open].kind is :dollar | :open(:parentheses)
    and tokens[close].closes(tokens[open])
    and stands_in_a_group(text, tokens, '>', open)
    and stands_in_a_group(text, tokens, '<', close)
    and level_at(tokens, open) == level_at(tokens, close)
}

spec fn stands_in_a_group(text: [u8], tokens: [Token], mark: u8, at: Int) -> Bool {
  at < tokens.size and any start in 0..at {
    tokens[start].kind is :open(:braces)
      and text.get(tokens[start].start - 1) == mark
      and stays_open(tokens, start, at)
      and level_at(tokens, at) == level_at(tokens, start + 1)
  }
}

spec fn stays_open(tokens: [Token], start: Int, until: Int) -> Bool {
  every at in start + 1..=until { level_at(tokens, at) >= level_at(tokens, start + 1) }
}

// How many more scopes have opened than ended before the index `at`.
spec fn level_at(tokens: [Token], at: Int) -> Int {
  if not (0 < at <= tokens.size) { return 0 }
  level_at(tokens, at - 1) + level_change(tokens[at - 1].kind)
}

spec fn Scopes.are_open_at(self, text: [u8], tokens: [Token], at: Int) -> Bool {
  level = level_at(tokens, at)
  @innermost.is_open_at(text, tokens, at, level) and every i, scope in @outer {
    scope.is_open_at(text, tokens, at, level - @outer.size + i)
      and scope.waits_before(@innermost)
      and every j in i + 1..@outer.size { scope.waits_before(@outer[j]) }
  }
}

spec fn Scope.is_open_at(self, text: [u8], tokens: [Token], at: Int, level: Int) -> Bool {
  (if @start is some(start) {
    start < at and level_at(tokens, start + 1) == level and stays_open(tokens, start, at)
  })
    and (if @broken is :only(only) {
      (@start else -1) < only < at and level_at(tokens, only) == level
    })
    and if @waiting is some(open) {
      open < at
        and level_at(tokens, open) == level + 1
        and stands_in_a_group(text, tokens, '>', open)
    }
}

spec fn Scope.waits_before(self, inner: Scope) -> Bool {
  if @waiting is some(open) and inner.start is some(start) { open < start }
}
