// Splits a display into its equations, and decides which of them get an automatic number.

import ./empty_rows { is_empty_after }
import ./findings { RowSpan }
import ./groups { depth_change }
import ./tokens { Token }

// The groups in `body`, which is the tokens between `open` and `close`, have to be balanced.
pub fn find_rows(text: Str, open: Token, body: [Token], close: Token) -> List<RowSpan> {
  (is_numbered, has_rows) = match open.kind {
    :open(:math(environment)) => (environment.is_numbered(), environment.family.has_rows)
    else => (false, false)
  }

  var rows = List<RowSpan>(), start = open.end, is_exempt = false, depth = 0

  // A row is always empty up to its latest `\intertext`, so only what follows that has to be read.
  var after_mark = 0  // The index after the latest `\\` or `\intertext`.
  for at, token in body {
    depth += depth_change(token)
    if token.kind is :no_number { is_exempt = true }

    // A break inside a group belongs to that group, such as a matrix or a `\substack`.
    if not (token.kind is :row_break | :intertext and has_rows and depth == 0) { continue }

    mark = if after_mark == 0 { open } else { body[after_mark - 1] }
    if token.kind is :row_break
        or not is_empty_after(text[..token.start], mark, body[after_mark..at]) {
      rows.push(RowSpan { start, end: token.start, is_numbered: is_numbered and not is_exempt })
      start = if token.kind is :row_break { token.end } else { token.start }
      is_exempt = false
    }

    after_mark = at + 1
  }

  rows.push(RowSpan { start, end: close.start, is_numbered: is_numbered and not is_exempt })
  rows
}
