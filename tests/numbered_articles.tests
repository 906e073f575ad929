// Writes articles with sections, sets, tags and labels from generated outlines. A slow model works
// out each answer from README.md's rules, by looking back and forth through the outline.

import /separator { Numbering }
import ./helpers { expand, publish, show }

type LabelKey = a | b | c | d | e

table Mark | source: Str          | shown: Str? {
  unmarked | "x"                  | none
  notag    | `\notag `            | none
  tag      | `\tag{$*_{1}$}`      | `($*_{1}$)`
  bare     | `{\tag *{H}}\tag{I}` | "H"
  unbraced | `\tag 1\tag{J}`      | none
}

table Unnumbered | open: Str | close: Str {
  dollars        | "$$"      | "$$"
  brackets       | `\[\section{A}\appendix\begin{appendix}\end{appendix}«»` | `\]`
}

table Prose  | source: Str {
  blank_line | "¶"
  starred    | "\\section%\n*\{A}\\subsection\{B}"
  comment    | "%\\section\\label\{a}«\n"
  verb       | `\verb|»\appendix\label{b}|`
  ends       | `\end{appendix}\end{appendices}`
  lookalikes | `\begin{subappendices}\begin{appendix*}\appendixname `
}

table Appendix | source: Str {
  command      | `\appendix `
  environment  | `\begin{appendix}`
  plural       | "\\begin %\n\{appendices}"
}

// What may stand between a `\section` and what comes next.
table Gap | source: Str {
  tight   | ""
  spaces  | " \t\r\n "
  comment | "%\{A}\n %[\n"
}

// What comes next. Only a title makes it a section.
table Sequel  | source: Str | is_title: Bool {
  title       | `{A}`       | true
  short_title | `[A]{A}`    | true
  star        | `*{A}`      | false
  brace       | `}[2]{}`    | false
  command     | `\relax{A}` | false
  escaped     | `\{A}`      | false
  word        | ` A{A}`     | false
  blank_line  | `¶{A}`      | false
}

// What follows a `\setcounter{section}`. The values are close, so that sections often meet.
table Setting | source: Str | value: Int? {
  minus_one   | `{-1}`      | -1
  zero        | `{0}`       | 0
  one         | ` { 01 }`   | 1
  before_z    | `{25}`      | 25
  too_long    | `{1000}`    | none
  missing     | `¶{1}`      | none
}

data Equation { mark: Mark, keys: List<LabelKey> }

type Item =
  | prose(Prose)
  | section
  | section_command(Gap, Sequel)
  | appendix(Appendix)
  | counter(Setting)
  | renumbered_section(Setting)  // With an equation in it.
  | set_start
  | set_end
  | label(LabelKey)
  | inline_label(LabelKey)
  | equation
  | align(Equation, List<Equation>)
  | unnumbered(Unnumbered, Equation)

// The article as a flat list, in which a row comes before its labels.
type Thing =
  | section
  | appendix
  | counter(Setting)
  | set_start
  | set_end
  | automatic_row
  | other_row(Mark)
  | display_end
  | row_label(LabelKey)
  | prose_label(LabelKey)

type Draft {
  scheme: Numbering,
  source: Text = "",
  things: List<Thing> = [],
  offsets: List<Int> = [],
}

fn Draft.write(edit self, thing: Thing, source: Str) {
  @things.push(thing)
  @offsets.push(@source.size)
  @source.add(expand(source))
}

fn LabelKey.source(self) -> Text { "\\label\{{@name}}" }

fn Draft.write_display(edit self, open: Str, rows: [Equation], close: Str, is_numbered: Bool) {
  for index, row in rows {
    is_automatic = is_numbered and row.mark is :unmarked
    @source.add(expand(if index == 0 { open } else { `\\` }))
    @write(if is_automatic { :automatic_row } else { :other_row(row.mark) }, row.mark.source)
    for key in row.keys { @write(:row_label(key), key.source()) }
  }

  @write(:display_end, close)
}

fn Draft.add(edit self, item: Item) {
  match item {
    :prose(prose) => @source.add(expand(prose.source))
    :section => @write(:section, `\section[A]{A}`)
    :section_command(gap, sequel) => {
      source = `\section` + gap.source + sequel.source
      if sequel.is_title { @write(:section, source) } else { @source.add(expand(source)) }
    }
    :appendix(form) => @write(:appendix, form.source)
    :counter(setting) => @write(:counter(setting), `\setcounter{section}` + setting.source)
    :renumbered_section(setting) => {
      for part in [Item.counter(setting), :section, :equation] { @add(part) }
    }
    :set_start => @write(:set_start, "«")
    :set_end => @write(:set_end, "»")
    :label(key) => @write(:prose_label(key), key.source())
    :inline_label(key) => {
      @source.add("$")
      @write(:prose_label(key), key.source() + "$")
    }
    :equation => @write(:automatic_row, "EQ")
    :align(first, rest) => @write_display(`\begin{align}`, [first] + rest, `\end{align}`, true)
    :unnumbered(pair, row) => @write_display(pair.open, [row], pair.close, false)
  }
}

fn bounds_a_set(thing: Thing) -> Bool { thing is :set_start | :set_end | :section }

// Where the set starts that's open just before `at`.
fn Draft.set_around(self, at: Int) -> Int? {
  start = try @things[..at].find_last_where(bounds_a_set)
  if @things[start] is :set_start { start } else { none }
}

fn Draft.rows_of_set(self, start: Int) -> List<Int> {
  var rows = List<Int>()
  for at in start + 1..@things.size {
    if bounds_a_set(@things[at]) { break }
    if @things[at] is :automatic_row { rows.push(at) }
  }

  rows
}

// Lists the words of one letter, and then those of two, and so on.
fn word(index: Int) -> Text {
  var words: List<Text> = [""], stem = 0
  while words.size <= index + 1 {
    for letter in "abcdefghijklmnopqrstuvwxyz".chars { words.push("{words[stem]}{letter}") }
    stem += 1
  }

  words[index + 1]
}

// What the thing at `at` sets the section counter to, if it does.
fn Draft.counter_set_by(self, at: Int) -> Int? {
  is_lettered = @things[..at].has(:appendix)
  match @things[at] {
    :appendix if not is_lettered => 0
    :counter(setting) if not (is_lettered and setting is :minus_one) => setting.value
    else => none
  }
}

fn Draft.section_name(self, at: Int) -> Text {
  section = @things[..at].find_last_where(thing => thing is :section) else return "0"
  var number = 0
  for earlier in reverse 0..=section {
    if @things[earlier] is :section { number += 1 }
    if @counter_set_by(earlier) is some(value) {
      number += value
      break
    }
  }

  if @things[..section].has(:appendix) { word(number - 1).upper_ascii() } else { "{number}" }
}

// The number of the automatic row at `at`, without any letter. Sections with one name share a
// count.
fn Draft.main_number(self, at: Int) -> Text {
  section = @section_name(at)
  var count = 0
  for row in 0..=at {
    if @things[row] is not :automatic_row { continue }
    if @scheme is :by_section and @section_name(row) != section { continue }
    if not (@set_around(row) is some(set) and @rows_of_set(set)[0] != row) { count += 1 }
  }

  if @scheme is :by_section { "{section}.{count}" } else { "{count}" }
}

// Whether the section at `at` has an automatic row whose number isn't the PDF's, in which each
// section counts from 1.
fn Draft.leaves_the_pdf(self, at: Int) -> Bool {
  next = @things[at + 1..].find_where(thing => thing is :section | :automatic_row) else return false
  row = at + 1 + next
  @things[row] is :automatic_row and not @main_number(row).ends_with(".1")
}

// What the row at `at` prints. This is none for anything else.
fn Draft.shown(self, at: Int) -> Text? {
  if @things[at] is :other_row(mark) { return mark.shown }
  if @things[at] is not :automatic_row { return none }
  set = @set_around(at) else return "({@main_number(at)})"
  "({@main_number(at)}{word(@rows_of_set(set).count(row => row < at))})"
}

// The row that the label at `at` ends up with.
fn Draft.owner(self, at: Int) -> Int? {
  own = try @things[..at].find_last_where(thing => thing is :automatic_row | :other_row(_))
  for row in own..@things.size {
    if @things[row] is :display_end { break }
    if @things[row] is :automatic_row | :other_row(:tag | :bare) { return row }
  }

  none
}

fn Draft.stands_for(self, at: Int) -> Text? {
  if @things[at] is :row_label(_) { return @shown(try @owner(at)) }
  first_row = try @rows_of_set(try @set_around(at)).first()
  "({@main_number(first_row)})"
}

data Answer { rows: List<Text> = [], labels: List<Text> = [], problems: List<Text> = [] }

fn Draft.answer(self) -> Answer {
  var answer = Answer {}, rows = Map<Int, Text>()
  for at, thing in @things {
    if thing is :automatic_row | :other_row(_) { rows[at] = @shown(at) else "-" }
  }

  for at, thing in @things {
    offset = @offsets[at]
    match thing {
      :set_start => if @things[at + 1..].first_where(bounds_a_set) is not some(:set_end) {
        answer.problems.push("{offset} unclosed")
      }
      :set_end => if @set_around(at) is none { answer.problems.push("{offset} unopened") }
      :section => if @scheme is :by_section and @leaves_the_pdf(at) {
        answer.problems.push("{offset} repeated")
      }
      :counter(_) => if @scheme is :by_section and @counter_set_by(at) is none {
        answer.problems.push("{offset} ignored")
      }
      :row_label(key) | :prose_label(key) => {
        if thing is :row_label(_) and @owner(at) is some(row) { rows[row].add(key.name) }
        if @stands_for(at) is some(number) {
          answer.labels.push("{offset} {key.name} {number}")
        } else if thing is :row_label(_) or @set_around(at) is not none {
          answer.problems.push("{offset} unnumbered")
        }

        if @things[..at].has(:row_label(key)) or @things[..at].has(:prose_label(key)) {
          answer.problems.push("{offset} repeated")
        }
      }
      else => {}
    }
  }

  Answer { ..answer, rows: rows.values() }
}

test "an article has just the numbers, table and problems of its outline" (outline: List<Item>) {
  var draft = Draft { scheme: each(Numbering.all) }
  for item in outline { draft.add(item) }
  published = publish(draft.source, draft.scheme)
  output = published.output
  expect draft.answer() == Answer {
    rows: published.rows().map(row => show(row.printed) + row.keys.join("")),
    labels: output.labels.map(label => "{label.location.offset} {label.key} {show(label.printed)}"),
    problems: output.problems.map(problem => "{problem.location.offset} {problem.flaw.name}"),
  }
}
