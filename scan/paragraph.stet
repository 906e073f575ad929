// Finds the formulas and the broken delimiters of one paragraph.

import ./cues { Cue, add_commands, add_equations }
import ./findings {
  Fault, Span, is_in_a_formula, is_reported, numbered_rows, span_around, unmatched,
}
import ./groups { balance }
import ./rows { find_rows, has_mark, numbers_its_rows }
import ./running_text { is_closed_at_once }
import ./spec/containment
import ./spec/event_order { commands_in, equation_count, events_in, events_of }
import ./tokens { Kind, Token, is_as_read, is_running_text_delimiter, move_origin, starts_a_token }

// Each list is in the order of the text.
pub data Findings { spans: List<Span> = [], faults: List<Fault> = [], cues: List<Cue> = [] }

// Displays are paired first, with no regard for the dollar signs and braces around them. Otherwise
// an unclosed inline formula could swallow an equation, and shift every number after it.
pub fn scan(text: Str, tokens: [Token]) -> Findings {
  require (tokens.last()?.end else 0) <= text.size
  proved require is_as_read(tokens) and every token in tokens { token.end <= text.size }
  claim never panics
  claim every span in result.spans { starts_a_token(tokens, span.open.start) }

  // Just the marked rows go without a number.
  claim every span in result.spans { skips_just_the_marked(span, tokens) }

  // Each delimiter in running text is part of a formula or is reported, and a plain formula is
  // found.
  claim every token in tokens { result.accounts_for(token, tokens) }

  // Each display that's closed is found, whatever running-text delimiters are in it or around it.
  // Any other delimiter of a display is reported.
  claim every close in 0..tokens.size {
    every open in 0..close {
      if is_closed_display(tokens, open, close) {
        found_at(result.spans, tokens[open], tokens[close])
      }
    }
  }

  claim every token in tokens { result.pairs_or_reports(token) }

  // How many numbers the paragraph uses doesn't depend on its running-text delimiters.
  claim numbered_rows(result.spans) == containment.numbers_used(text.bytes, tokens)

  // Nor does the order of its equations, sections and sets.
  claim events_of(result.cues) == events_in(text.bytes, tokens).all
  claim equation_count(events_of(result.cues)) == numbered_rows(result.spans)

  var found = Findings {}
  var done = 0              // The tokens before this one have been dealt with.
  var opener: Size? = none  // The index of the display that's open.
  for at, token in tokens {
    // The prover can find this one, but the search is then much longer.
    invariant every span in found.spans { skips_just_the_marked(span, tokens) }
    invariant every i in 0..done { found.accounts_for(tokens[i], tokens) }
    invariant done <= at
      and if opener is some(open) {
        done <= open < at and tokens[open].kind is :open(pair) and pair.is_display()
      }

    invariant every open in 0..at { is_open_display(tokens, open, at) == (opener == open) }

    invariant every i in 0..at { opener == i or found.pairs_or_reports(tokens[i]) }

    // A display uses its numbers when it closes, so they're up to date even if the prose isn't.
    invariant numbered_rows(found.spans) == containment.numbers_used(text.bytes, tokens[..at])
    invariant containment.open_display(tokens[..at]) == opener
    invariant events_of(found.cues) + commands_in(tokens[done..at])
      == events_in(text.bytes, tokens[..at]).all
    invariant if opener is some(open) {
      events_of(found.cues) + commands_in(tokens[done..open])
        == events_in(text.bytes, tokens[..at]).before_display
    }

    invariant equation_count(events_of(found.cues)) == numbered_rows(found.spans)

    proof containment.one_more_token(text.bytes, tokens, at)
    if opener is some(open) and token.closes(tokens[open]) {
      found.add_prose(text, tokens[done..open])
      display = read_display(text, tokens[open], tokens[open + 1..at], token, edit found.faults)
      add_equations(edit found.cues, display)
      found.spans.push(display)
      opener = none
      done = at + 1
    } else if token.kind is :close(pair) and pair.is_display() {
      found.faults.push(unmatched(token))
    } else if token.kind is :open(pair) and pair.is_display() {
      if opener is some(open) { found.faults.push(unmatched(tokens[open])) }
      opener = at
    } else if token.kind is :unclosed_fence {
      found.faults.push(unmatched(token))
    } else if token.kind is :paragraph_break | :unfinished_block(_) {
      if opener.take() is some(open) { found.faults.push(unmatched(tokens[open])) }
      found.add_prose(text, tokens[done..at])
      done = at + 1
    }
  }

  if opener is some(open) { found.faults.push(unmatched(tokens[open])) }
  found.add_prose(text, tokens[done..])
  found.faults.sort_by(fault => fault.token.start)
  found
}

fn Findings.add_prose(edit self, text: Str, tokens: [Token]) {
  proved require is_as_read(tokens)
  claim every span in @spans {
    (old @spans).has(span)
      or (starts_a_token(tokens, span.open.start) and running_text.is_unnumbered(span))
  }

  claim numbered_rows(@spans) == numbered_rows(old @spans)
  claim events_of(@cues) == events_of(old @cues) + commands_in(tokens)
  claim every span in old @spans { @spans.has(span) }
  claim every fault in old @faults { @faults.has(fault) }
  claim every token in tokens { @accounts_for(token, tokens) }

  balanced = balance(tokens)
  spans = running_text.find_spans(balanced.tokens, edit @faults)

  // A group in prose may span paragraphs, so a loose end is only a fault inside a formula.
  for token in balanced.loose {
    if span_around(spans, token) is not none { @faults.push(unmatched(token)) }
  }

  add_commands(edit @cues, text, tokens, spans)
  @spans.append(spans)
}

fn read_display(
  text: Str,
  open: Token,
  body: [Token],
  close: Token,
  edit faults: List<Fault>,
) -> Span {
  proved require is_as_read(body) and open.end <= close.start <= text.size
  proved require every token in body { open.end <= token.start and token.end <= close.start }
  claim result.open == open and result.close == close
  claim every row in result.rows { open.end + row.end <= close.start }
  claim skips_just_the_marked(result, body)
  claim every fault in old faults { faults.has(fault) }
  claim result.rows.count(row => row.is_numbered)
    == containment.numbers_of(text.bytes, open, body, close)

  spec has_partner = groups.partners_of(groups.groups_in(body))
  proof containment.balancing_follows_the_outline(body, has_partner)
  proof containment.balancing_ignores_positions(body, has_partner, open.end)
  var balanced = balance(body)

  // The formulas in a display's nested prose belong to it, so only their faults are of use.
  _ = running_text.find_spans(balanced.tokens, edit faults)
  faults.append(balanced.loose.map(unmatched))

  proof rows.marks_move_with_the_origin(body, balanced.tokens, open.end)
  move_origin(edit balanced.tokens, open.end)
  row_spans = find_rows(open.kind, text.bytes[open.end..close.start], balanced.tokens)
  Span { open, close, style: :display, rows: row_spans }
}

pub spec fn skips_just_the_marked(span: Span, tokens: [Token]) -> Bool {
  every row in span.rows {
    row.is_numbered
      == (numbers_its_rows(span.open.kind)
        and not has_mark(tokens, span.open.end + row.start, span.open.end + row.end))
  }
}

pub spec fn Findings.accounts_for(self, token: Token, tokens: [Token]) -> Bool {
  not is_running_text_delimiter(token.kind)
    or is_in_a_formula(@spans, token)
    or (is_reported(@faults, token) and not is_closed_at_once(tokens, token))
}

spec fn Findings.pairs_or_reports(self, token: Token) -> Bool {
  not delimits_a_display(token.kind)
    or (any span in @spans {
      span.open.end <= span.close.start and (span.open == token or span.close == token)
    })
    or @faults.has(unmatched(token))
}

spec fn found_at(spans: [Span], open: Token, close: Token) -> Bool {
  any span in spans { span.open == open and span.close == close }
}

spec fn is_closed_display(tokens: [Token], open: Int, close: Int) -> Bool {
  require 0 <= open < close < tokens.size

  is_open_display(tokens, open, close) and tokens[close].closes(tokens[open])
}

// Whether a display starts at the index `open`, and nothing before the index `at` has ended it.
spec fn is_open_display(tokens: [Token], open: Int, at: Int) -> Bool {
  require 0 <= open < at <= tokens.size

  tokens[open].kind is :open(pair) and pair.is_display() and every i in open + 1..at {
    not tokens[i].closes(tokens[open]) and not cuts_off_a_display(tokens[i].kind)
  }
}

spec fn delimits_a_display(kind: Kind) -> Bool {
  match kind {
    :open(pair) | :close(pair) => pair.is_display()
    else => false
  }
}

pub spec fn cuts_off_a_display(kind: Kind) -> Bool {
  kind is :paragraph_break | :unfinished_block(_) or (kind is :open(pair) and pair.is_display())
}
