// Says what an equation's numbers are, and hands them out to a paragraph's rows.

import /scan/findings { PrintedNumber, RowSpan }
import ./spec/sequence { Number }
import ./spec/spelling

// How an article's printed numbers run.
pub type Numbering =
  // 1, 2, 3.
  | straight_through
  // 1.1, 1.2, 2.1, and A.1 in an appendix.
  | by_section

pub data Section { is_appendix: Bool = false, ordinal: Size = 0 }

// The parts of a printed number. It has no section if numbers run straight through, and its
// letter counts from 1 in a set, and is otherwise 0.
pub data Serial { section: Section?, ordinal: Size = 0, letter: Size = 0 }

pub fn Serial.spelled(self) -> Text {
  claim result.bytes == spelling.text_of(@parts())

  number = "{@ordinal}{in_letters(@letter, 'a')}"
  section = @section else return number
  name = if section.is_appendix { in_letters(section.ordinal, 'A') } else { "{section.ordinal}" }
  "{name}.{number}"
}

// Counts a, b, … z, aa, ab, in the alphabet that starts with `first`. Zero has no letters.
fn in_letters(ordinal: Size, first: u8) -> Text {
  require first is 'a' | 'A'
  claim result.bytes == spelling.letters_of(ordinal, first)

  if ordinal == 0 { return "" }
  var letters = in_letters((ordinal - 1) / 26, first)
  letters.push(first + u8((ordinal - 1) % 26))
  letters
}

// One equation of a display.
pub data Row {
  // The row is the bytes `start..end` of the formula's body, which leave out any `\\` after it.
  // An `\intertext` and its prose are part of the row that they lead into.
  start: Size,
  end: Size,
  // Its automatic number, unless it's marked as unnumbered or has a `\tag` of its own.
  number: Int?,
  // What to print beside it. A row has this if it has an automatic number or a well-formed `\tag`.
  printed: PrintedNumber?,
  // The keys of the labels that stand for that printed number, in the order of the source.
  keys: List<Text>,
}

// The numbers that are waiting for one paragraph's rows. A scan makes one `:equation` cue for each
// automatically numbered row, in the same order, and each of those cues gives one serial. So each
// such row just takes the next.
pub type NumberQueue {
  pub readonly serials: [Serial],
  // The last automatic number of the earlier paragraphs.
  pub readonly number_before: Size,
  pub readonly taken: Size = 0,
}

pub fn NumberQueue.new(serials: [Serial], number_before: Size) -> NumberQueue {
  NumberQueue { serials, number_before }
}

// Uses up the next automatic number, and returns what it prints as.
fn NumberQueue.take_next(edit self) -> PrintedNumber {
  proved require @taken < @serials.size

  serial = @serials[@taken]
  @taken += 1
  PrintedNumber { text: serial.spelled() }
}

// Numbers the rows of the next formula.
pub fn NumberQueue.number_rows(edit self, spans: [RowSpan]) -> List<Row> {
  spec needed = spans.count(span => span.is_numbered)
  proved require @taken + needed <= @serials.size

  // The numbers carry on from the last one, with no gap or repeat.
  claim @taken == old @taken + needed
  claim @serials == old @serials and @number_before == old @number_before
  claim result.filter_map(row => row.number)
    == range_list((old self).last_number() + 1, @last_number() + 1)

  // They go to just the rows that should have one.
  claim result.size == spans.size
  claim every at in 0..spans.size { (result[at].number is not none) == spans[at].is_numbered }
  claim are_numbered_after((old self).last_number(), result, spans)
  claim print_the_serials(result, @serials, @number_before)

  var rows = List<Row>()
  for span in spans {
    printed = if span.is_numbered { some(@take_next()) } else { span.tag }
    number: Int? = if span.is_numbered { @number_before + @taken } else { none }
    keys: List<Text> = if printed is none { [] } else { span.labels.map(label => label.key) }
    rows.push(Row { start: span.start, end: span.end, number, printed, keys })
  }

  rows
}

pub spec fn Serial.parts(self) -> Number {
  section = @section else Section {}
  Number {
    has_section: @section is not none,
    is_appendix: section.is_appendix,
    section: section.ordinal,
    ordinal: @ordinal,
    letter: @letter,
  }
}

pub spec fn NumberQueue.last_number(self) -> Int { @number_before + @taken }

// Whether the row with the automatic number after `number_before` prints the first serial, and so
// on.
pub spec fn print_the_serials(rows: [Row], serials: [Serial], number_before: Int) -> Bool {
  every row in rows {
    if row.number is some(number) {
      serials.get(number - number_before - 1) is some(serial) and row.prints(serial.parts())
    }
  }
}

// Whether these are the spans' rows, with numbers that carry on from `last_number`.
pub spec fn are_numbered_after(last_number: Int, rows: [Row], spans: [RowSpan]) -> Bool {
  rows.size == spans.size and every at, span in spans {
    rows[at].start == span.start
      and rows[at].end == span.end
      and rows[at].has_tag_and_keys_of(span)
      and match rows[at].number {
        some(number) => span.is_numbered
          and number == last_number + spans[..at].count(earlier => earlier.is_numbered) + 1
        none => not span.is_numbered
      }
  }
}

pub spec fn Row.has_tag_and_keys_of(self, span: RowSpan) -> Bool {
  (if span.is_numbered { @printed is not none } else { @printed == span.tag })
    and if span.is_numbered or span.tag is not none {
      @keys == span.labels.map(label => label.key)
    } else {
      @keys.is_empty()
    }
}

pub spec fn Row.prints(self, number: Number) -> Bool {
  @printed is some(printed)
    and not printed.is_bare
    and printed.text.bytes == spelling.text_of(number)
}

// Whether the row with the automatic number 1 prints the first of `given`, and so on.
pub spec fn are_printed_as(rows: [Row], given: [Number]) -> Bool {
  every row in rows {
    if row.number is some(number) { 1 <= number <= given.size and row.prints(given[number - 1]) }
  }
}
