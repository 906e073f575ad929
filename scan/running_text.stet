// Pairs the running-text delimiters: `$`, `$$`, `\(` and the `math` environment.

import ./findings { Fault, RowSpan, Span, is_in_a_formula, is_reported, unmatched }
import ./groups { depth_after, is_balanced, is_group }
import ./tokens { Kind, Token, is_as_read, is_running_text_delimiter, starts_a_token }

// Returns the outermost formulas in order, and adds the broken delimiters to `faults`. The
// groups in `tokens` have to be balanced.
//
// A formula has to close in the group that opened it, before that group's next section or barrier.
// Each group inside it starts afresh, which is how `$a \text{ if $b$}$` is one formula, whichever
// macro it is that holds the prose.
pub fn find_spans(tokens: [Token], edit faults: List<Fault>) -> List<Span> {
  proved require is_as_read(tokens) and is_balanced(tokens)
  claim every span in result { starts_a_token(tokens, span.open.start) }
  claim every span in result { is_unnumbered(span) }

  // No delimiter is dropped in silence.
  claim every fault in old faults { faults.has(fault) }
  claim every token in tokens {
    if is_running_text_delimiter(token.kind) {
      is_in_a_formula(result, token) or is_reported(faults, token)
    }
  }

  // Nor is a plain formula taken for a broken one.
  claim every token in tokens {
    if is_closed_at_once(tokens, token) { is_in_a_formula(result, token) }
  }

  // A formula holds no section or barrier, such as an item, except in a group of its own.
  claim every span in result { stops_at_barriers(tokens, span) }

  var spans = List<Span>(), at = 0
  var opener: Token? = none           // The formula that's open in the innermost group.
  var outer_openers = List<Token?>()  // The same for each group around that one.
  while at < tokens.size {
    invariant if opener is some(open) { is_earlier_delimiter(tokens, at, open) }
    invariant every outer in outer_openers {
      if outer is some(open) { is_earlier_delimiter(tokens, at, open) }
    }

    invariant every i in 0..at {
      if is_running_text_delimiter(tokens[i].kind) {
        is_in_a_formula(spans, tokens[i])
          or is_reported(faults, tokens[i])
          or is_part_of(opener, tokens[i])
          or any outer in outer_openers { is_part_of(outer, tokens[i]) }
      }
    }

    invariant outer_openers.size == depth_after(tokens[..at])
    invariant every i in 0..at {
      if is_closed_at_once(tokens, tokens[i]) {
        is_in_a_formula(spans, tokens[i]) or (i == at - 1 and opener == tokens[i])
      }
    }

    invariant every span in spans { at > 0 and span.close.end <= tokens[at - 1].end }

    invariant if opener is some(open) { passes_no_barrier(tokens, open, at, outer_openers.size) }
    invariant every depth, outer in outer_openers {
      if outer is some(open) { passes_no_barrier(tokens, open, at, depth) }
    }

    token = read_token(tokens, at, opener)

    prove if token.kind is :double_dollar {
      not is_closed_at_once(tokens, tokens[at]) and not is_closed_at_once(tokens, tokens[at + 1])
    }

    at += if token.kind is :double_dollar { 2 } else { 1 }

    if is_group(token.kind) and token.kind is :open(_) {
      outer_openers.push(opener.take())
    } else if is_group(token.kind) {
      abandon(edit opener, edit faults)
      opener = outer_openers.pop() else panic("balanced groups close only after they open")
    } else if opener is some(open) and token.closes(open) {
      add_outermost(edit spans, open, token)
      opener = none
    } else if is_running_text_delimiter(token.kind) {
      // Formulas only nest by way of a group, so any other delimiter shows that this one is broken.
      abandon(edit opener, edit faults)
      if token.kind is :close(_) { faults.push(unmatched(token)) } else { opener = token }
    } else if token.kind is :section | :barrier {
      abandon(edit opener, edit faults)
    }
  }

  abandon(edit opener, edit faults)
  spans
}

// Two dollar signs that touch are read as one token, unless the first one closes a formula.
fn read_token(tokens: [Token], at: Size, opener: Token?) -> Token {
  require at < tokens.size

  token = tokens[at]
  if token.kind is not :dollar or opener?.kind == :dollar { return token }
  next = tokens.get(at + 1) else return token
  if next.kind is not :dollar or next.start != token.end { return token }
  Token { kind: :double_dollar, start: token.start, end: next.end }
}

fn abandon(edit opener: Token?, edit faults: List<Fault>) {
  if opener.take() is some(token) { faults.push(unmatched(token)) }
}

// Adds a formula, in place of any that turn out to be nested in it.
fn add_outermost(edit spans: List<Span>, open: Token, close: Token) {
  proved require every span in spans { span.close.end <= close.end }
  claim spans.last() is some(added)
    and added.open == open
    and added.close == close
    and every row in added.rows { not row.is_numbered }
  claim every i in 0..spans.size - 1 { (old spans).get(i) == spans[i] }
  claim every token: Token {
    if is_in_a_formula(old spans, token) { is_in_a_formula(spans, token) }
  }

  while spans.last() is some(inner) and inner.open.start > open.start { _ = spans.pop() }
  if open.kind is :double_dollar {
    row = RowSpan { start: 0, end: close.start - open.end, is_numbered: false }
    spans.push(Span { open, close, style: :display, rows: [row] })
  } else {
    spans.push(Span { open, close, style: :inline })
  }
}

pub spec fn is_unnumbered(span: Span) -> Bool {
  is_running_text_delimiter(span.open.kind) and every row in span.rows { not row.is_numbered }
}

spec fn is_part_of(opener: Token?, token: Token) -> Bool {
  opener is some(open) and open.start <= token.start and token.end <= open.end
}

// Whether the next token closes this one, with some text between them, as in `$a + \pi$` or
// `\(a\)`, and no dollar sign comes straight before it.
pub spec fn is_closed_at_once(tokens: [Token], open: Token) -> Bool {
  is_running_text_delimiter(open.kind)
    and (every other in tokens { other.kind is not :dollar or other.end != open.start })
    and any close in tokens {
      close.closes(open)
        and open.end < close.start
        and every other in tokens { not (open.start < other.start < close.start) }
    }
}

spec fn is_earlier_delimiter(tokens: [Token], at: Int, open: Token) -> Bool {
  starts_a_token(tokens, open.start)
    and is_running_text_delimiter(open.kind)
    and tokens.get(at - 1) is some(latest)
    and open.end <= latest.end
}

spec fn stops_at_barriers(tokens: [Token], span: Span) -> Bool {
  any close in 0..tokens.size {
    tokens[close].start == span.close.start and any open in 0..close {
      tokens[open].start == span.open.start
        and has_no_barrier(tokens, open, close, depth_after(tokens[..open]))
    }
  }
}

// Whether `opener` is at this depth, and no section or barrier has stood beside it before the index
// `at`.
spec fn passes_no_barrier(tokens: [Token], opener: Token, at: Int, depth: Int) -> Bool {
  at <= tokens.size and any open in 0..at {
    tokens[open].start == opener.start
      and depth_after(tokens[..open]) == depth
      and has_no_barrier(tokens, open, at, depth)
  }
}

// Whether each section or barrier among the indexes `start..end` is deeper than `depth`.
spec fn has_no_barrier(tokens: [Token], start: Int, end: Int, depth: Int) -> Bool {
  require 0 <= start and end <= tokens.size

  every at in start..end {
    if tokens[at].kind is :section | :barrier { depth_after(tokens[..at]) > depth }
  }
}
