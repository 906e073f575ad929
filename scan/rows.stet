// Splits a display into its equations, and decides which of them get an automatic number.

import ./bare_display { strip_display }
import ./empty_rows { prose_that_ends_rows }
import ./findings { RowSpan }
import ./groups { depth_change }
import ./spec/containment {
  RowCount, bare_form, count_rows, numbers_in_display, outline, unmarked_rows,
}
import ./tokens { Kind, Token, are_tokens_of, is_running_text_delimiter, relative_to }

// `tokens` are those of `body`, with positions from its start, and their groups have to be
// balanced. So nothing outside a display can affect its rows.
pub fn find_rows(opener: Kind, body: [u8], tokens: [Token]) -> List<RowSpan> {
  proved require are_tokens_of(body, tokens)

  // The rows cover the whole body, apart from each `\\` between them.
  claim result.first()?.start == 0 and result.last()?.end == body.size
  claim every i in 1..result.size { is_boundary(tokens, result[i - 1].end, result[i].start) }
  claim every row in result { row.start <= row.end <= body.size }

  // A numbered environment skips just the rows that a mark stands in.
  claim every row in result {
    row.is_numbered == (numbers_its_rows(opener) and not has_mark(tokens, row.start, row.end))
  }

  // Every `\\` outside a group counts, and no running-text delimiter does.
  claim result.count(row => row.is_numbered)
    == if outline(tokens).has(:intertext) {
      numbers_in_display(bare_form(opener, body, tokens))
    } else {
      unmarked_rows(opener, outline(tokens), [])
    }

  (is_numbered, has_rows) = match opener {
    :open(:math(environment)) => (environment.is_numbered(), environment.family.layout != :single)
    else => (false, false)
  }

  // Rows are judged without their running-text delimiters. Otherwise an unclosed formula could fill
  // an empty row, and shift every number after it.
  var prose_ends_row = List<Bool>()
  if tokens.any(token => token.kind is :intertext) {
    bare = strip_display(body, tokens)
    prose_ends_row = prose_that_ends_rows(opener, bare.text, bare.tokens)
  }

  var rows = List<RowSpan>(), start = 0, is_exempt = false, depth = 0
  var bare_count = 0  // How many of the tokens so far aren't running-text delimiters.
  for at, token in tokens {
    // The open row starts before every token that's left.
    invariant start <= body.size and every i in at..tokens.size { start <= tokens[i].start }
    invariant bare_count == outline(tokens[..at]).size
    invariant is_exempt == any i in 0..at {
      tokens[i].kind is :no_number | :tag and start <= tokens[i].start
    }

    invariant if is_numbered {
      count_rows(opener, outline(tokens[..at]), prose_ends_row)
        == RowCount { unmarked: rows.count(row => row.is_numbered), is_marked: is_exempt, depth }
    }

    if is_running_text_delimiter(token.kind) { continue }
    bare_count += 1
    depth += depth_change(token.kind)
    if token.kind is :no_number | :tag { is_exempt = true }

    // A break inside a group belongs to that group, such as a matrix or a `\substack`.
    is_break =
      token.kind is :row_break or (token.kind is :intertext and prose_ends_row[bare_count - 1])
    if is_break and has_rows and depth == 0 {
      rows.push(RowSpan { start, end: token.start, is_numbered: is_numbered and not is_exempt })
      start = if token.kind is :row_break { token.end } else { token.start }
      is_exempt = false
    }
  }

  rows.push(RowSpan { start, end: body.size, is_numbered: is_numbered and not is_exempt })
  rows
}

// Whether one row may stop at `end` and the next begin at `start`.
spec fn is_boundary(tokens: [Token], end: Int, start: Int) -> Bool {
  any token in tokens {
    end == token.start and match token.kind {
      :row_break => start == token.end
      :intertext => start == token.start
      else => false
    }
  }
}

pub spec fn numbers_its_rows(opener: Kind) -> Bool {
  opener is :open(:math(math))
    and math.family is not :math | :displaymath | :xxalignat
    and not math.is_starred
}

pub spec fn has_mark(tokens: [Token], start: Int, end: Int) -> Bool {
  any token in tokens {
    token.kind is :no_number | :tag and start <= token.start < end
  }
}

pub proof fn marks_move_with_the_origin(tokens: [Token], kept: [Token], origin: Size) {
  require every token in kept { tokens.has(token) and origin <= token.start }
  require every token in tokens { token.kind is not :no_number | :tag or kept.has(token) }
  claim every row: RowSpan {
    has_mark(relative_to(kept, origin), row.start, row.end)
      == has_mark(tokens, origin + row.start, origin + row.end)
  }
}
