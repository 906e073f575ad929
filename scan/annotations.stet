// Reads what an author attaches to a display's rows.

import ./findings { PrintedNumber, Span }
import ./tokens { Token, skip_blanks }

const max_tag_size = 200  // In bytes, between the braces.

// Gives each row its tag. `tokens` are those of the whole paragraph.
pub fn annotate(edit span: Span, text: Str, tokens: [Token]) {
  origin = span.open.end
  for edit row in span.rows {
    row.tag = first_tag(text, starting_in(tokens, origin + row.start, origin + row.end))
  }
}

fn starting_in(tokens: [Token], start: Int, end: Int) -> [Token] {
  rest = tokens[tokens.partition_point(token => token.start < start)..]
  rest[..rest.partition_point(token => token.start < end)]
}

// What the first `\tag` among a row's tokens prints.
fn first_tag(text: Str, tokens: [Token]) -> PrintedNumber? {
  command = try tokens.first_where(token => token.kind is :tag)
  next = skip_blanks(text.bytes, command.end)
  is_bare = text.get(next) == '*'
  brace = if is_bare { skip_blanks(text.bytes, next + 1) } else { next }
  if text.get(brace) != '{' { return none }

  start = brace + 1
  var depth = 1
  for token in starting_in(tokens, start, start + max_tag_size + 1) {
    if token.kind is :open(:braces) { depth += 1 }
    if token.kind is :close(:braces) { depth -= 1 }
    if depth == 0 {
      return PrintedNumber { text: text[start..token.start], is_bare }
    }
  }

  none
}
