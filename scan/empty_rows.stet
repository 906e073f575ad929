// Decides whether a row of a display is still empty.

import ./groups { depth_change }
import ./tokens { Kind, Token, are_tokens_of, is_in_order, letters, skip_blanks }

// For each token, whether it's an `\intertext` that ends a row, which it does outside any group
// unless the row is still empty. The groups have to be balanced.
pub fn prose_that_ends_rows(opener: Kind, text: [u8], tokens: [Token]) -> List<Bool> {
  proved require are_tokens_of(text, tokens)
  claim result.size == tokens.size

  var ends_a_row = List.filled(tokens.size, false), depth = 0

  // A row is always empty up to its latest `\intertext`, so only what follows that has to be read.
  var after_previous = 0  // The index after the latest `\\` or `\intertext`.
  for at, token in tokens {
    depth += depth_change(token.kind)
    if not (token.kind is :row_break | :intertext and depth == 0) { continue }

    (command, command_end) = if tokens.get(after_previous - 1) is some(previous) {
      (previous.kind, previous.end)
    } else {
      (opener, 0)
    }

    ends_a_row[at] = token.kind is :intertext
      and not is_empty_after(text[..token.start], command, command_end, tokens[after_previous..at])
    after_previous = at + 1
  }

  ends_a_row
}

// Whether `text` has nothing from `start` on but the arguments of the command that ends there,
// white space, comments and `\noalign{…}`. `tokens` are the ones in that stretch, and their groups
// have to be balanced.
fn is_empty_after(text: [u8], command: Kind, start: Size, tokens: [Token]) -> Bool {
  proved require is_in_order(tokens)

  arguments_end = match command {
    :row_break => spacing_end(text, tokens, start)
    :intertext => braces_end(tokens, skip_blanks(text, start)) else start
    :open(:math(environment)) if environment.family.layout is :column_count => {
      column_count_end(text, tokens, skip_blanks(text, start)) else start
    }
    else => start
  }

  var at = skip_blanks(text, arguments_end)
  while noalign_end(text, tokens, at) is some(end) {
    decreases text.size - at

    at = skip_blanks(text, end)
  }

  at == text.size
}

// The position after the `\noalign{…}` at `start`.
fn noalign_end(text: [u8], tokens: [Token], start: Size) -> Size? {
  claim if is_in_order(tokens) and result is some(end) { start < text.size and start < end }

  command = `\noalign`
  if text.slice(start, start + command.size) != command.bytes { return none }
  braces_end(tokens, skip_blanks(text, start + command.size))
}

// Passes over any `*` and `[…]` straight after a `\\`. After a space, they're mathematics.
fn spacing_end(text: [u8], tokens: [Token], start: Size) -> Size {
  at = if text.get(start) == '*' { start + 1 } else { start }
  brackets_end(text, tokens, at) else at
}

// As in TeX, a count that's one digit or one command needs no braces.
fn column_count_end(text: [u8], tokens: [Token], start: Size) -> Size? {
  match try text.get(start) {
    '0'..='9' => start + 1
    '\\' => text.skip(start + 1, letters)
    else => braces_end(tokens, start)
  }
}

// The position after the `{…}` at `start`.
fn braces_end(tokens: [Token], start: Size) -> Size? {
  rest = tokens[tokens.partition_point(token => token.start < start)..]
  first = try rest.first()
  if first.kind is not :open(:braces) or first.start != start { return none }

  var depth = 0
  for token in rest {
    depth += depth_change(token.kind)
    if depth == 0 { return token.end }
  }

  none
}

// The position after the `[…]` at `start`. A `]` that's escaped, in a group or in a comment doesn't
// close it.
fn brackets_end(text: [u8], tokens: [Token], start: Size) -> Size? {
  if text.get(start) != '[' { return none }

  var at = start, depth = 0, tokens_passed = 0
  while at < text.size {
    while tokens.get(tokens_passed) is some(token) and token.start < at {
      depth += depth_change(token.kind)
      tokens_passed += 1
    }

    if text[at] == ']' and depth == 0 { return at + 1 }
    at = skip_blanks(text, if text[at] == '\\' { at + 2 } else { at + 1 })
  }

  none
}
