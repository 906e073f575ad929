// Decides whether a row of a display is still empty.

import ./groups { depth_change }
import ./tokens { Kind, Token, letters, skip_blanks }

// Whether `text` has nothing from `start` on but white space, comments and the arguments of the
// command that ends there. `tokens` are the ones in that stretch, and their groups have to be
// balanced.
pub fn is_empty_after(text: [u8], command: Kind, start: Size, tokens: [Token]) -> Bool {
  arguments_end = match command {
    :row_break => spacing_end(text, tokens, start)
    :intertext => braces_end(tokens, skip_blanks(text, start)) else start
    :open(:math(environment)) if environment.family.has_column_count => {
      column_count_end(text, tokens, skip_blanks(text, start)) else start
    }
    else => start
  }

  skip_blanks(text, arguments_end) == text.size
}

// Passes over any `*` and `[…]` straight after a `\\`. After a space, they're mathematics.
fn spacing_end(text: [u8], tokens: [Token], start: Size) -> Size {
  at = if text.get(start) == '*' { start + 1 } else { start }
  brackets_end(text, tokens, at) else at
}

// As in TeX, a count that's one digit or one command needs no braces.
fn column_count_end(text: [u8], tokens: [Token], start: Size) -> Size? {
  match try text.get(start) {
    '0'..='9' => start + 1
    '\\' => text.skip(start + 1, letters)
    else => braces_end(tokens, start)
  }
}

// The position after the `{…}` at `start`, which would be the first of `tokens`.
fn braces_end(tokens: [Token], start: Size) -> Size? {
  first = try tokens.first()
  if first.kind is not :open(:braces) or first.start != start { return none }

  var depth = 0
  for token in tokens {
    depth += depth_change(token.kind)
    if depth == 0 { return token.end }
  }

  none
}

// The position after the `[…]` at `start`. A `]` that's escaped, in a group or in a comment doesn't
// close it.
fn brackets_end(text: [u8], tokens: [Token], start: Size) -> Size? {
  if text.get(start) != '[' { return none }

  var at = start, depth = 0, tokens_passed = 0
  while at < text.size {
    while tokens.get(tokens_passed) is some(token) and token.start < at {
      depth += depth_change(token.kind)
      tokens_passed += 1
    }

    if text[at] == ']' and depth == 0 { return at + 1 }
    at = skip_blanks(text, if text[at] == '\\' { at + 2 } else { at + 1 })
  }

  none
}
