// Hands out an article's equation numbers.

import /scan/findings { RowSpan }

// One equation of a display.
pub data Row {
  // The row is the bytes `start..end` of the formula's body, which leave out any `\\` after it.
  // An `\intertext` and its prose are part of the row that they lead into.
  start: Size,
  end: Size,
  // Its automatic number, unless it's marked as unnumbered or has a `\tag` of its own.
  number: Int?,
}

pub type Counter { pub readonly last_number: Size = 0 }

pub fn Counter.new() -> Counter { Counter {} }

// Numbers the rows of the next formula.
pub fn Counter.number(edit self, spans: [RowSpan]) -> List<Row> {
  // The numbers carry on from the last one, with no gap or repeat.
  claim @last_number == old @last_number + spans.count(span => span.is_numbered)
  claim result.filter_map(row => row.number) == range_list(old @last_number + 1, @last_number + 1)

  // They go to just the rows that should have one.
  claim result.size == spans.size
  claim every at in 0..spans.size { (result[at].number is not none) == spans[at].is_numbered }

  var rows = List<Row>()
  for span in spans {
    if span.is_numbered { @last_number += 1 }
    number: Int? = if span.is_numbered { @last_number } else { none }
    rows.push(Row { start: span.start, end: span.end, number })
  }

  rows
}
