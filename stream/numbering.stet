// Hands out an article's equation numbers.

import /scan/findings { PrintedNumber, RowSpan }
import ./printing { Serial }
import ./sequence { Number }
import ./spelling

// One equation of a display.
pub data Row {
  // The row is the bytes `start..end` of the formula's body, which leave out any `\\` after it.
  // An `\intertext` and its prose are part of the row that they lead into.
  start: Size,
  end: Size,
  // Its automatic number, unless it's marked as unnumbered or has a `\tag` of its own.
  number: Int?,
  // What to print beside it. A row has this if it has an automatic number or a well-formed `\tag`.
  printed: PrintedNumber?,
  // The keys of the labels that stand for that printed number, in the order of the source.
  keys: List<Text>,
}

pub type Counter { pub readonly last_number: Size = 0 }

pub fn Counter.new() -> Counter { Counter {} }

// Numbers the rows of the next formula. `serials` has what the next automatic numbers print as.
pub fn Counter.number(edit self, spans: [RowSpan], serials: [Serial]) -> List<Row> {
  // The numbers carry on from the last one, with no gap or repeat.
  claim @last_number == old @last_number + spans.count(span => span.is_numbered)
  claim result.filter_map(row => row.number) == range_list(old @last_number + 1, @last_number + 1)

  // They go to just the rows that should have one.
  claim result.size == spans.size
  claim every at in 0..spans.size { (result[at].number is not none) == spans[at].is_numbered }
  claim are_numbered_after(old @last_number, result, spans)
  claim every row in result {
    if row.number is some(number) {
      serials.get(number - old @last_number - 1) is some(serial) and row.prints(serial.parts())
    }
  }

  first_number = @last_number + 1
  var rows = List<Row>()
  for span in spans {
    if span.is_numbered { @last_number += 1 }
    number: Int? = if span.is_numbered { @last_number } else { none }
    printed = if span.is_numbered {
      some(PrintedNumber { text: serials[@last_number - first_number].spelled() })
    } else {
      span.tag
    }

    keys: List<Text> = if printed is none { [] } else { span.labels.map(label => label.key) }
    rows.push(Row { start: span.start, end: span.end, number, printed, keys })
  }

  rows
}

// Whether these are the spans' rows, with numbers that carry on from `last_number`.
pub spec fn are_numbered_after(last_number: Int, rows: [Row], spans: [RowSpan]) -> Bool {
  rows.size == spans.size and every at, span in spans {
    rows[at].start == span.start
      and rows[at].end == span.end
      and rows[at].has_tag_and_keys_of(span)
      and match rows[at].number {
        some(number) => span.is_numbered
          and number == last_number + spans[..at].count(earlier => earlier.is_numbered) + 1
        none => not span.is_numbered
      }
  }
}

pub spec fn Row.has_tag_and_keys_of(self, span: RowSpan) -> Bool {
  (if span.is_numbered { @printed is not none } else { @printed == span.tag })
    and if span.is_numbered or span.tag is not none {
      @keys == span.labels.map(label => label.key)
    } else {
      @keys.is_empty()
    }
}

pub spec fn Row.prints(self, number: Number) -> Bool {
  @printed is some(printed)
    and not printed.is_bare
    and printed.text.bytes == spelling.text_of(number)
}

// Whether the row with the automatic number 1 prints the first of `given`, and so on.
pub spec fn are_printed_as(rows: [Row], given: [Number]) -> Bool {
  every row in rows {
    if row.number is some(number) { 1 <= number <= given.size and row.prints(given[number - 1]) }
  }
}
