// Writes sound articles from generated outlines. The right answer is worked out from the outline,
// with no parsing, so it shares nothing with the library.

import /separator { Formula, Output, separate }

// Text that's safe anywhere, however much it looks like a delimiter.
table Filler      | source: Str {
  word            | "é "
  newline         | "x\n"
  escaped_dollar  | `\$`
  escaped_percent | `\%`
  escaped_brace   | `\{`
  comment         | "% $ \\] \{ \\notag \\\\\n"
  verb            | `\verb|$}|`
}

table Delimiters | open: Str      | close: Str {
  dollars        | "$"            | "$"
  parentheses    | `\(`           | `\)`
  math           | `\begin{math}` | `\end{math}`
}

table Unnumbered | open: Str           | close: Str {
  dollars        | "$$"                | "$$"
  brackets       | `\[`                | `\]`
  starred        | `\begin{equation*}` | `\end{equation*}`
}

table Mark | source: Str {
  unmarked | ""
  nonumber | `\nonumber `
  notag    | `\notag `
  tag      | `\tag{$*$}`
}

type Math =
  | filler(Filler)
  | matrix(List<Math>)
  | nested_prose(Delimiters, List<Math>)
  | nested_list(List<Math>)

// The environments that have rows: all of amsmath's, and LaTeX's own. One that's never numbered has
// no starred form.
table Rowed | has_column_count: Bool | is_numbered: Bool {
  align     | false                  | true
  alignat   | true                   | true
  xalignat  | true                   | true
  xxalignat | true                   | false
  flalign   | false                  | true
  gather    | false                  | true
  eqnarray  | false                  | true
}

table ColumnCount | source: Str {
  braced          | `{2}`
  digit           | "2"
  command         | `\columns `
}

// Source that holds nothing.
table Gap  | source: Str {
  tight    | ""
  spaces   | " \t"
  comment  | "% x \\intertext\{y} ]\n"
  comments | " %\r\n %}\n "
}

// What may follow a `\\` as a part of it.
table Spacing | source: Str {
  usual       | ""
  starred     | "*"
  wide        | "[2pt]"
  both        | "*[2pt]"
  intricate   | "[\\heightof\{$[a]$} % ]\n]"
}

type Command = intertext | shortintertext

// A `\noalign`, which stands between rows and is no equation, whatever it holds.
data Noalign { gap: Gap, contents: List<Math> }

// Prose between equations.
data Interlude { command: Command, gap: Gap, words: List<Filler>, after: List<Noalign> }

data Equation {
  // The `\\` before it. If this is none and there's prose, the `\\` is left out.
  spacing: Spacing?,
  gap: Gap,
  // These follow that `\\` if it's written, or else the start of the display.
  after_break: List<Noalign>,
  prose_before: List<Interlude>,
  parts: List<Math>,
  mark: Mark,
}

data Display {
  environment: Rowed,
  is_starred: Bool,
  columns: ColumnCount,
  equations: List<Equation>,
}

type Item =
  | filler(Filler)
  | blank_line
  | line_break
  | heading
  | emphasis(Delimiters, List<Math>)
  | inline(Delimiters, List<Math>)
  | unnumbered(Unnumbered, List<Math>)
  | equation(List<Math>, Mark)
  | rows(Display)

fn math_source(parts: [Math]) -> Text {
  sources = parts.map(part => match part {
    :filler(filler) => "{filler.source}"
    :matrix(cell) => `\begin{matrix}` + math_source(cell) + `\\ y\end{matrix}`
    :nested_prose(pair, inner) => `\text{if ` + pair.open + math_source(inner) + pair.close + `}`
    :nested_list(inner) => `\begin{itemize}\item $` + math_source(inner) + `$\item\end{itemize}`
  })

  "x" + sources.join("")
}

fn noaligns_source(noaligns: [Noalign]) -> Text {
  sources = noaligns.map(noalign => {
    gap = noalign.gap.source
    `\noalign` + gap + `{` + math_source(noalign.contents) + `}` + gap
  })

  sources.join("")
}

fn Interlude.source(self) -> Text {
  words = @words.map(word => word.source).join("")
  prose = `{so $x^{2}$ \\ ` + words + `}`
  "\\{@command.name}{@gap.source}{prose}{@gap.source}{noaligns_source(@after)}"
}

fn Equation.source(self) -> Text {
  prose = @prose_before.map(interlude => interlude.source()).join("")
  prose + math_source(@parts) + @mark.source + @gap.source
}

type Draft { source: Text = "", expected: Text = "", last_number: Int = 0 }

fn Draft.add_prose(edit self, prose: Str) {
  @source.add(prose)
  @expected.add(prose)
}

fn Draft.add_formula(edit self, open: Str, body: Str, close: Str, rows: Str) {
  @source.add(open + body + close)
  @expected.add("«{body}»{rows}")
}

fn show_row(source: Str, number: Int?) -> Text {
  if number is some(n) { "‹{source}›({n})" } else { "‹{source}›()" }
}

fn Draft.next_row(edit self, source: Str, is_numbered: Bool) -> Text {
  if not is_numbered { return show_row(source, none) }
  @last_number += 1
  show_row(source, @last_number)
}

fn Draft.add_one_row(edit self, open: Str, body: Str, close: Str, is_numbered: Bool) {
  row = @next_row(body, is_numbered)
  @add_formula(open, body, close, row)
}

// Each equation is one row, whichever way it's parted from the one before it.
fn Draft.add_rows(edit self, display: Display) {
  is_starred = display.is_starred and display.environment.is_numbered
  is_numbered = display.environment.is_numbered and not is_starred
  var body = "", rows = ""
  for index, equation in display.equations {
    var row = ""
    if index == 0 {
      if display.environment.has_column_count {
        row.add(equation.gap.source + display.columns.source)
      }

      row.add(equation.gap.source + noaligns_source(equation.after_break))
    } else if equation.spacing is not none or equation.prose_before.is_empty() {
      body.add(`\\`)
      row.add((equation.spacing else Spacing.usual).source + equation.gap.source)
      row.add(noaligns_source(equation.after_break))
    }

    row.add(equation.source())
    body.add(row)
    rows.add(@next_row(row, equation.mark is :unmarked and is_numbered))
  }

  name = display.environment.name + if is_starred { "*" } else { "" }
  @add_formula("\\begin\{{name}}", body, "\\end\{{name}}", rows)
}

fn Draft.add(edit self, item: Item) {
  match item {
    :filler(filler) => @add_prose(filler.source)
    :blank_line => @add_prose("\n \n")
    :line_break => @add_prose(`\\`)
    :heading => @add_prose(`\subsection{A}`)
    :emphasis(pair, parts) => {
      @add_prose(`\emph{`)
      @add_formula(pair.open, math_source(parts), pair.close, "")
      @add_prose(`}`)
    }
    :inline(pair, parts) => @add_formula(pair.open, math_source(parts), pair.close, "")
    :unnumbered(pair, parts) => @add_one_row(pair.open, math_source(parts), pair.close, false)
    :equation(parts, mark) => {
      body = math_source(parts) + mark.source
      @add_one_row(`\begin{equation}`, body, `\end{equation}`, mark is :unmarked)
    }
    :rows(display) => if not display.equations.is_empty() { @add_rows(display) }
  }
}

fn with_rows(formula: Formula) -> Text {
  rows = formula.rows.map(row => show_row(formula.body[row.start..row.end], row.number))
  "«{formula.body}»{rows.join("")}"
}

test "a sound article has just the formulas and numbers of its outline" (outline: List<Item>) {
  var draft = Draft {}
  for item in outline { draft.add(item) }
  expect separate(draft.source, with_rows) == Output { text: draft.expected }
}

test "each equation has its own row and number, however they're parted" (displays: List<Display>) {
  var draft = Draft {}
  for display in displays { draft.add(:rows(display)) }
  expect separate(draft.source, with_rows) == Output { text: draft.expected }
}

fn with_gaps(text: Str, gap: Gap) -> Text {
  text.replace(`\begin{`, `\begin` + gap.source + `{`).replace(`\end{`, `\end` + gap.source + `{`)
}

test "white space and comments may come before any environment's name" (outline: List<Item>) {
  gap = each(Gap.all)
  var draft = Draft {}
  for item in outline { draft.add(item) }
  expect separate(with_gaps(draft.source, gap), with_rows)
    == Output { text: with_gaps(draft.expected, gap) }
}

test "one more opener is reported, wherever it goes" (before: List<Item>, after: List<Item>) {
  var draft = Draft {}
  for item in before { draft.add(item) }
  draft.add_prose(each(" $ ", `\(`, `\[`, `\begin{align}`))
  for item in after { draft.add(item) }
  expect not separate(draft.source, with_rows).problems.is_empty()
}
