// Reads what an author attaches to a display's rows: tags and labels.

import ./findings { LabelSpan, PrintedNumber, RowSpan, Span, numbered_rows }
import ./tokens { Token, skip_blanks }

const max_tag_size = 200  // In bytes, between the braces.

// Gives each row its tag and its labels. `spans` and `tokens` are those of a whole paragraph.
pub fn annotate(edit spans: [Span], text: Str, tokens: [Token]) {
  proved require start_at_ascii(tokens, text)
  claim every i, span in spans { is_same_formula(span, (old spans)[i]) }
  claim every span in old spans {
    any kept in spans { is_same_formula(kept, span) }
  }

  claim numbered_rows(spans) == numbered_rows(old spans)

  var rest = tokens
  for edit span in spans {
    if span.rows.is_empty() { continue }
    (span_tokens, later) = split_at(rest, span.close.start)
    annotate_rows(edit span.rows, span.open.end, text, span_tokens)
    rest = later
  }
}

// `origin` is where the display's body starts.
fn annotate_rows(edit rows: [RowSpan], origin: Size, text: Str, tokens: [Token]) {
  proved require start_at_ascii(tokens, text)
  claim are_same_rows(rows, old rows)

  last = rows.size - 1
  var rest = split_at(tokens, origin).1, waiting = List<LabelSpan>()
  for index, edit row in rows {
    (row_tokens, later) = split_at(rest, origin + row.end)
    rest = later
    row.tag = first_tag(text, row_tokens)
    waiting.append(row_tokens.filter_map(token => read_label(text, token)))

    // A row that prints no number passes its labels on, unless it's the last.
    if row.is_numbered or row.tag is not none or index == last {
      row.labels = replace(edit waiting, [])
    }
  }
}

// The tokens that start before `position`, and the others.
fn split_at(tokens: [Token], position: Int) -> ([Token], [Token]) {
  count = tokens.find_where(token => token.start >= position) else tokens.size
  (tokens[..count], tokens[count..])
}

// What the first `\tag` among a row's tokens prints.
fn first_tag(text: Str, tokens: [Token]) -> PrintedNumber? {
  proved require start_at_ascii(tokens, text)

  command = try tokens.first_where(token => token.kind is :tag)
  next = skip_blanks(text.bytes, command.end)
  is_bare = text.get(next) == '*'
  brace = if is_bare { skip_blanks(text.bytes, next + 1) } else { next }
  if text.get(brace) != '{' { return none }

  start = brace + 1
  var depth = 1
  for token in tokens {
    if token.start < start { continue }
    if token.start - start > max_tag_size { break }
    if token.kind is :open(:braces) { depth += 1 }
    if token.kind is :close(:braces) { depth -= 1 }
    if depth == 0 {
      return PrintedNumber { text: text[start..token.start], is_bare }
    }
  }

  none
}

// The label that this token starts, if it's a `\label` with a well-formed key.
pub fn read_label(text: Str, token: Token) -> LabelSpan? {
  if token.kind is not :label { return none }
  brace = skip_blanks(text.bytes, token.end)
  if text.get(brace) != '{' { return none }

  var depth = 1
  for at in brace + 1..text.size {
    match text[at] {
      '{' => depth += 1
      '}' => depth -= 1
      '\\' | '$' | '%' | '\n' => return none
      else => {}
    }

    if depth == 0 {
      return LabelSpan { key: text[brace + 1..at], start: token.start, end: at + 1 }
    }
  }

  none
}

spec fn start_at_ascii(tokens: [Token], text: Str) -> Bool {
  every token in tokens { text.get(token.start) is some(0..=127) }
}

// Whether two spans differ only in their tags and labels.
pub spec fn is_same_formula(a: Span, b: Span) -> Bool {
  a.open == b.open and a.close == b.close and a.style == b.style and are_same_rows(a.rows, b.rows)
}

spec fn are_same_rows(a: [RowSpan], b: [RowSpan]) -> Bool {
  a.size == b.size
    and a.count(row => row.is_numbered) == b.count(row => row.is_numbered)
    and every i, row in a {
      row.start == b[i].start and row.end == b[i].end and row.is_numbered == b[i].is_numbered
    }
}
