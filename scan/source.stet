// Takes a paragraph from its source to its findings. Its claims are about the source itself, and
// so join those of the tokenizer to those of the scan.

import ./annotations { annotate }
import ./columns { excuse_pairs, is_in_a_pair }
import ./findings { Fault, numbered_rows }
import ./literal
import ./paragraph { Findings, scan, skips_just_the_marked }
import ./spec/containment { numbers_used }
import ./spec/event_order { equation_count, events_in, events_of }
import ./spec/reading { is_live, sign_at }
import ./tokens { Token, is_escaped, tokenize }

pub data Scanned {
  found: Findings,
  // The `\begin` of a verbatim block that outlasts the paragraph.
  unfinished_block: Token?,
}

// Scans what follows the verbatim block that's open, if one is. Returns none if that block goes on
// past this paragraph.
pub fn scan_source(text: Str, open_block: Str?) -> Scanned? {
  claim terminates
  claim never panics

  spec first = first_live(text.bytes, open_block)
  claim (result is none) == (first is none)

  // A delimiter counts if, and only if, it isn't escaped, in a comment or in literal text.
  claim if result is some(answer) and first is some(start) {
    opens_only_where_live(answer.found, text.bytes, start)
      and tokens_after(text, open_block) is some(tokens)
      and misses_no_delimiter(answer, text.bytes, start, tokens)
      and finds_plain_formulas(answer, text.bytes, start)
  }

  // Just the marked rows go without a number, and running-text delimiters don't affect how many get
  // one, or what those print.
  claim if result is some(answer) {
    tokens_after(text, open_block) is some(tokens)
      and (every span in answer.found.spans { skips_just_the_marked(span, tokens) })
      and numbered_rows(answer.found.spans) == numbers_used(text.bytes, tokens)
      and events_of(answer.found.cues) == events_in(text.bytes, tokens).all
      and equation_count(events_of(answer.found.cues)) == numbered_rows(answer.found.spans)
      and answer.unfinished_block == unfinished_block(tokens)
  }

  tokens = try tokens_after(text, open_block)
  var scanned = Scanned { found: scan(text, tokens), unfinished_block: unfinished_block(tokens) }

  // The search for this is much shorter before the spans are edited.
  prove first is some(start) and finds_plain_formulas(scanned, text.bytes, start)
  annotate(edit scanned.found.spans, text, tokens)

  // So far each delimiter outside a formula is reported, and only those of pairs lose that.
  spec faults = scanned.found.faults
  prove first is some(start) and reports_all_outside_formulas(scanned, text.bytes, start)
  excuse_pairs(edit scanned.found.faults, text.bytes, tokens)
  prove every at in 0..text.size {
    if has_fault_at(faults, at) {
      has_fault_at(scanned.found.faults, at) or has_pair_at(text.bytes, tokens, at)
    }
  }

  scanned
}

pub fn tokens_after(text: Str, open_block: Str?) -> List<Token>? {
  start = if open_block is some(name) { try literal.block_end(text, 0, name) } else { 0 }
  tokenize(text, start)
}

pub fn unfinished_block(tokens: [Token]) -> Token? {
  last = try tokens.last()
  if last.kind is :unfinished_block(_) { last } else { none }
}

spec fn first_live(text: [u8], open_block: Str?) -> Int? {
  if open_block is some(name) { reading.ending_of(text, 0, name.bytes) } else { 0 }
}

// No formula opens at a character that's escaped, in a comment or in literal text.
spec fn opens_only_where_live(found: Findings, text: [u8], start: Int) -> Bool {
  every span in found.spans {
    not is_escaped(text, span.open.start) and is_live(text, start, span.open.start)
  }
}

// Every other `$`, `\(`, `\)`, `\[` and `\]` is part of a formula, is reported, or has its partner
// in a column description.
spec fn misses_no_delimiter(scanned: Scanned, text: [u8], start: Int, tokens: [Token]) -> Bool {
  every at in 0..text.size {
    if has_delimiter_at(scanned, text, start, at) {
      has_formula_at(scanned.found, at)
        or has_fault_at(scanned.found.faults, at)
        or has_pair_at(text, tokens, at)
    }
  }
}

// The same, before the pairs have been excused.
spec fn reports_all_outside_formulas(scanned: Scanned, text: [u8], start: Int) -> Bool {
  every at in 0..text.size {
    if has_delimiter_at(scanned, text, start, at) {
      has_formula_at(scanned.found, at) or has_fault_at(scanned.found.faults, at)
    }
  }
}

// A formula such as `$a + b$` is never left as prose, whatever is broken around it.
spec fn finds_plain_formulas(scanned: Scanned, text: [u8], start: Int) -> Bool {
  every close in 0..text.size {
    every open in 0..close - 1 {
      if is_read(scanned, text, start, open)
          and is_read(scanned, text, start, close)
          and is_plain_formula(text, open, close) {
        has_formula_at(scanned.found, open)
      }
    }
  }
}

spec fn is_plain_formula(text: [u8], open: Int, close: Int) -> Bool {
  require 0 <= open < close < text.size

  text.get(open - 1) != '$'
    and text[open] == '$'
    and text[close] == '$'
    and every at in open + 1..close { text[at] is not '$' | '\\' | '{' | '}' }
}

spec fn is_read(scanned: Scanned, text: [u8], start: Int, at: Int) -> Bool {
  is_live(text, start, at) and if scanned.unfinished_block is some(block) { at < block.end }
}

spec fn has_delimiter_at(scanned: Scanned, text: [u8], start: Int, at: Int) -> Bool {
  is_read(scanned, text, start, at) and sign_at(text, at) is some(:dollar | :open(_) | :close(_))
}

spec fn has_formula_at(found: Findings, at: Int) -> Bool {
  any span in found.spans { span.open.start <= at < span.close.end }
}

spec fn has_fault_at(faults: [Fault], at: Int) -> Bool {
  any fault in faults { fault.token.start <= at < fault.token.end }
}

spec fn has_pair_at(text: [u8], tokens: [Token], at: Int) -> Bool {
  any token in tokens {
    token.start <= at < token.end and is_in_a_pair(text, tokens, token)
  }
}
