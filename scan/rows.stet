// Splits a display into its equations, and decides which of them get an automatic number.

import ./empty_rows { is_empty_after }
import ./findings { RowSpan }
import ./groups { depth_change }
import ./tokens { Token, is_in_order }

// The groups in `body`, which is the tokens between `open` and `close`, have to be balanced.
pub fn find_rows(text: Str, open: Token, body: [Token], close: Token) -> List<RowSpan> {
  proved require is_in_order(body)
  proved require every token in body { open.end <= token.start and token.end <= close.start }

  // The rows cover the whole body, apart from each `\\` between them.
  claim result.first()?.start == open.end and result.last()?.end == close.start
  claim every i in 1..result.size { is_boundary(body, result[i - 1].end, result[i].start) }
  claim every row in result { open.end <= row.start and row.end <= close.start }

  claim every row in result { row.is_numbered == needs_number(row, open, body) }

  (is_numbered, has_rows) = match open.kind {
    :open(:math(environment)) => (environment.is_numbered(), environment.family.has_rows)
    else => (false, false)
  }

  var rows = List<RowSpan>(), start = open.end, is_exempt = false, depth = 0

  // A row is always empty up to its latest `\intertext`, so only what follows that has to be read.
  var after_previous = 0  // The index after the latest `\\` or `\intertext`.
  for at, token in body {
    invariant every i in at..body.size { start <= body[i].start }
    invariant is_exempt == any i in 0..at { body[i].kind is :no_number and start <= body[i].start }
    invariant every row in rows {
      row.is_numbered == (is_numbered and not has_mark(body, row.start, row.end))
    }

    depth += depth_change(token.kind)
    if token.kind is :no_number { is_exempt = true }

    // A break inside a group belongs to that group, such as a matrix or a `\substack`.
    if not (token.kind is :row_break | :intertext and has_rows and depth == 0) { continue }

    previous = if after_previous == 0 { open } else { body[after_previous - 1] }
    if token.kind is :row_break
        or not is_empty_after(text[..token.start], previous, body[after_previous..at]) {
      rows.push(RowSpan { start, end: token.start, is_numbered: is_numbered and not is_exempt })
      start = if token.kind is :row_break { token.end } else { token.start }
      is_exempt = false
    }

    after_previous = at + 1
  }

  rows.push(RowSpan { start, end: close.start, is_numbered: is_numbered and not is_exempt })
  rows
}

// Whether one row may stop at `end` and the next begin at `start`.
spec fn is_boundary(tokens: [Token], end: Int, start: Int) -> Bool {
  any token in tokens {
    end == token.start and match token.kind {
      :row_break => start == token.end
      :intertext => start == token.start
      else => false
    }
  }
}

// A numbered environment skips just the rows that a mark stands in.
pub spec fn needs_number(row: RowSpan, open: Token, tokens: [Token]) -> Bool {
  open.kind is :open(:math(math))
    and math.family is not :math | :displaymath
    and not math.is_starred
    and not has_mark(tokens, row.start, row.end)
}

spec fn has_mark(tokens: [Token], start: Int, end: Int) -> Bool {
  any token in tokens { token.kind is :no_number and start <= token.start < end }
}
