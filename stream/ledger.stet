// Keeps what isn't settled until the article ends: its labels, broken sets, repeated sections and
// ignored commands.

import /scan/cues { Cue }
import /scan/findings { LabelSpan, PrintedNumber, Span }
import /separator { Formula, Label, Problem }
import ./locations { Location, Locator }
import ./numbering { Row, Serial }
import ./printing { Printer }

pub type Ledger {
  // A paragraph's labels in prose are added before those in its displays.
  entries: List<Entry> = [],
  // The number of each set so far, if it has taken one.
  set_numbers: List<Serial?> = [],
  // What to report if the last of those isn't closed, for as long as it's open.
  open_set: Problem? = none,
  // What to report at this section's first equation, if its count carries on from earlier ones.
  repeated_section: Problem? = none,
  // The broken sets, repeated sections and ignored commands so far.
  problems: List<Problem> = [],
}

// A label. `source` is all of it, as it was written.
data Entry { key: Text, source: Text, location: Location, referent: Referent }

// What a label stands for. A set is known by its index, since it may take its number later.
type Referent = row(PrintedNumber?) | set(Size) | other

pub fn Ledger.new() -> Ledger { Ledger {} }

// `printer` has just followed this cue. `text` and `locator` are those of the cue's paragraph.
pub fn Ledger.follow(edit self, cue: Cue, printer: Printer, text: Str, edit locator: Locator) {
  claim @row_labels() == (old self).row_labels()

  source = text[cue.start..cue.end]
  match cue.event {
    :set_start => {
      @abandon_set()
      @set_numbers.push(none)
      location = locator.locate(cue.start)
      @open_set = Problem { flaw: :unclosed, delimiter: source, location }
    }
    :set_end => if @open_set.take() is none {
      location = locator.locate(cue.start)
      @problems.push(Problem { flaw: :unopened, delimiter: source, location })
    }
    :equation => {
      if @repeated_section.take() is some(problem) { @problems.push(problem) }
      if @open_set is not none {
        @set_numbers[@set_numbers.size - 1] = Serial { ..printer.last, letter: 0 }
      }
    }
    :label(key) => {
      referent: Referent = if @open_set is none { :other } else { :set(@set_numbers.size - 1) }
      @entries.push(Entry { key, source, location: locator.locate(cue.start), referent })
    }
    :section => {
      @abandon_set()
      @repeated_section = if printer.carries_on() {
        Problem { flaw: :repeated, delimiter: source, location: locator.locate(cue.start) }
      } else {
        none
      }
    }
    :section_counter(value) => if printer.ignores(value) {
      location = locator.locate(cue.start)
      @problems.push(Problem { flaw: :ignored, delimiter: source, location })
    }
    :appendix => {}
  }
}

fn Ledger.abandon_set(edit self) {
  if @open_set.take() is some(problem) { @problems.push(problem) }
}

// Adds the labels of a span's rows, with the numbers that the renderer is given in `formula`.
pub fn Ledger.add_rows(edit self, span: Span, formula: Formula) {
  require formula.rows.size == span.rows.size
  claim (old self).row_labels().is_prefix_of(@row_labels())
  claim if every i, row in formula.rows { row.has_tag_and_keys_of(span.rows[i]) } {
    lists_the_keys(@row_labels(), formula.rows)
  }

  var locator = Locator.new(formula.source, formula.location)
  for index, row in formula.rows {
    // The rows so far have all their labels listed.
    invariant every i in 0..index {
      lists_all(@row_labels(), span.rows[i].labels, formula.rows[i])
    }

    spec earlier = @row_labels()
    for at, label in span.rows[index].labels {
      invariant earlier.is_prefix_of(@row_labels())
      invariant lists_all(@row_labels(), span.rows[index].labels[..at], row)

      start = label.start - span.open.start
      @entries.push(Entry {
        key: label.key,
        source: formula.source[start..label.end - span.open.start],
        location: locator.locate(start),
        referent: :row(row.printed),
      })
    }
  }
}

// Ends the article, and returns its table and its problems. Both are in the order of the source.
pub fn Ledger.close(take self) -> (List<Label>, List<Problem>) {
  claim every label in (old self).row_labels() { result.0.has(label) }

  @abandon_set()
  var entries = take @entries
  entries.sort_by(entry => entry.location.offset)

  var labels = List<Label>(), problems = take @problems, keys = Set<Text>()
  for at, entry in entries {
    invariant every seen in entries[..at] {
      if seen.row_label() is some(label) { labels.has(label) }
    }

    Entry { key, source, location, referent } = entry
    printed: PrintedNumber? = match referent {
      :row(number) => number
      :set(index) => @set_numbers[index].map(serial => PrintedNumber { text: serial.spelled() })
      :other => none
    }

    if printed is some(number) {
      labels.push(Label { key, printed: number, location })
    } else if referent is not :other {
      problems.push(Problem { flaw: :unnumbered, delimiter: source, location })
    }

    is_new = keys.add(key)
    if not is_new {
      problems.push(Problem { flaw: :repeated, delimiter: source, location })
    }
  }

  problems.sort_by(problem => problem.location.offset)
  (labels, problems)
}

// The labels so far of the rows that print a number.
pub spec fn Ledger.row_labels(self) -> [Label] { @entries.filter_map(entry => entry.row_label()) }

spec fn Entry.row_label(self) -> Label? {
  :row(some(printed)) = @referent else return none
  Label { key: @key, printed, location: @location }
}

// Whether `labels` has each of the rows' keys, with what its row prints.
pub spec fn lists_the_keys(labels: [Label], rows: [Row]) -> Bool {
  every row in rows {
    every key in row.keys { lists(labels, key, row) }
  }
}

spec fn lists(labels: [Label], key: Str, row: Row) -> Bool {
  any label in labels { label.key == key and row.printed == label.printed }
}

spec fn lists_all(labels: [Label], found: [LabelSpan], row: Row) -> Bool {
  row.printed is none or every label in found { lists(labels, label.key, row) }
}
