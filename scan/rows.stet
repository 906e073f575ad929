// Splits a display into its equations, and decides which of them get an automatic number.

import ./findings { RowSpan }
import ./groups { is_group }
import ./tokens { Token }

// The groups in `body`, which is the tokens between `open` and `close`, have to be balanced.
pub fn find_rows(open: Token, body: [Token], close: Token) -> List<RowSpan> {
  (is_numbered, has_rows) = match open.kind {
    :open(:math(environment)) => (environment.is_numbered(), environment.family.has_rows)
    else => (false, false)
  }

  var rows = List<RowSpan>(), start = open.end, is_exempt = false, depth = 0
  for token in body {
    if is_group(token) {
      depth += if token.kind is :open(_) { 1 } else { -1 }
    } else if token.kind is :no_number {
      is_exempt = true
    } else if token.kind is :row_break and has_rows and depth == 0 {
      // A break inside a group belongs to that group, such as a matrix or a `\substack`.
      rows.push(RowSpan { start, end: token.start, is_numbered: is_numbered and not is_exempt })
      start = token.end
      is_exempt = false
    }
  }

  rows.push(RowSpan { start, end: close.start, is_numbered: is_numbered and not is_exempt })
  rows
}
