// Reads what an author attaches to a display's rows: tags and labels.

import ./findings { LabelSpan, PrintedNumber, Span }
import ./tokens { Token, skip_blanks }

const max_tag_size = 200  // In bytes, between the braces.

// Gives each row its tag and its labels. `tokens` are those of the whole paragraph.
pub fn annotate(edit span: Span, text: Str, tokens: [Token]) {
  origin = span.open.end
  last = span.rows.size - 1
  var waiting = List<LabelSpan>()
  for index, edit row in span.rows {
    row_tokens = starting_in(tokens, origin + row.start, origin + row.end)
    row.tag = first_tag(text, row_tokens)
    waiting.append(row_tokens.filter_map(token => read_label(text, token)))

    // A row that prints no number passes its labels on, unless it's the last.
    if row.is_numbered or row.tag is not none or index == last {
      row.labels = replace(edit waiting, [])
    }
  }
}

fn starting_in(tokens: [Token], start: Int, end: Int) -> [Token] {
  rest = tokens[tokens.partition_point(token => token.start < start)..]

  // The end is usually near, so a binary search for it would be slower.
  rest[..rest.find_where(token => token.start >= end) else rest.size]
}

// What the first `\tag` among a row's tokens prints.
fn first_tag(text: Str, tokens: [Token]) -> PrintedNumber? {
  command = try tokens.first_where(token => token.kind is :tag)
  next = skip_blanks(text.bytes, command.end)
  is_bare = text.get(next) == '*'
  brace = if is_bare { skip_blanks(text.bytes, next + 1) } else { next }
  if text.get(brace) != '{' { return none }

  start = brace + 1
  var depth = 1
  for token in starting_in(tokens, start, start + max_tag_size + 1) {
    if token.kind is :open(:braces) { depth += 1 }
    if token.kind is :close(:braces) { depth -= 1 }
    if depth == 0 {
      return PrintedNumber { text: text[start..token.start], is_bare }
    }
  }

  none
}

// The label that this token starts, if it's a `\label` with a well-formed key.
pub fn read_label(text: Str, token: Token) -> LabelSpan? {
  if token.kind is not :label { return none }
  brace = skip_blanks(text.bytes, token.end)
  if text.get(brace) != '{' { return none }

  var depth = 1
  for at in brace + 1..text.size {
    match text[at] {
      '{' => depth += 1
      '}' => depth -= 1
      '\\' | '$' | '%' | '\n' => return none
      else => {}
    }

    if depth == 0 {
      return LabelSpan { key: text[brace + 1..at], start: token.start, end: at + 1 }
    }
  }

  none
}
