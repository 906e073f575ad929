// Pairs the delimiters that may stand in running text: `$`, `$$`, `\(` and the `math` environment.

import ./findings { Fault, RowSpan, Span, unmatched }
import ./groups { is_group }
import ./tokens { Token, starts_a_token }

// Returns the outermost formulas in order, and adds the broken delimiters to `faults`. The
// groups in `tokens` have to be balanced.
//
// A formula has to close in the group that opened it. Each group inside it starts afresh, which is
// how `$a \text{ if $b$}$` is one formula, whichever macro it is that holds the prose.
pub fn find_spans(tokens: [Token], edit faults: List<Fault>) -> List<Span> {
  claim every span in result { starts_a_token(tokens, span.open.start) }
  claim every span in result { is_unnumbered(span) }

  var spans = List<Span>(), at = 0
  var opener: Token? = none           // The formula that's open in the innermost group.
  var outer_openers = List<Token?>()  // The same for each group around that one.
  while at < tokens.size {
    invariant if opener is some(open) { starts_a_token(tokens, open.start) and is_delimiter(open) }
    invariant every outer in outer_openers {
      if outer is some(open) { starts_a_token(tokens, open.start) and is_delimiter(open) }
    }

    token = read_token(tokens, at, opener)
    at += if token.kind is :double_dollar { 2 } else { 1 }

    if is_group(token.kind) and token.kind is :open(_) {
      outer_openers.push(opener.take())
    } else if is_group(token.kind) {
      abandon(edit opener, edit faults)
      opener = outer_openers.pop() else panic("balanced groups close only after they open")
    } else if opener is some(open) and token.closes(open) {
      add_outermost(edit spans, open, token)
      opener = none
    } else if is_delimiter(token) {
      // Formulas only nest by way of a group, so any other delimiter shows that this one is broken.
      abandon(edit opener, edit faults)
      if token.kind is :close(_) { faults.push(unmatched(token)) } else { opener = token }
    }
  }

  abandon(edit opener, edit faults)
  spans
}

// Two dollar signs that touch are read as one token, unless the first one closes a formula.
fn read_token(tokens: [Token], at: Size, opener: Token?) -> Token {
  require at < tokens.size

  token = tokens[at]
  if token.kind is not :dollar or opener?.kind == :dollar { return token }
  next = tokens.get(at + 1) else return token
  if next.kind is not :dollar or next.start != token.end { return token }
  Token { kind: :double_dollar, start: token.start, end: next.end }
}

fn is_delimiter(token: Token) -> Bool {
  match token.kind {
    :dollar | :double_dollar | :open(:parentheses) | :close(:parentheses) => true
    :open(:math(environment)) | :close(:math(environment)) => not environment.family.is_display
    else => false
  }
}

fn abandon(edit opener: Token?, edit faults: List<Fault>) {
  if opener.take() is some(token) { faults.push(unmatched(token)) }
}

// Adds a formula, in place of any that turn out to be nested in it.
fn add_outermost(edit spans: List<Span>, open: Token, close: Token) {
  while spans.last() is some(inner) and inner.open.start > open.start { _ = spans.pop() }
  if open.kind is :double_dollar {
    row = RowSpan { start: open.end, end: close.start, is_numbered: false }
    spans.push(Span { open, close, style: :display, rows: [row] })
  } else {
    spans.push(Span { open, close, style: :inline })
  }
}

pub spec fn is_unnumbered(span: Span) -> Bool {
  is_delimiter(span.open) and every row in span.rows { not row.is_numbered }
}
