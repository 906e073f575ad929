// Writes sound articles from generated outlines. The right answer is worked out from the outline,
// with no parsing, so it shares nothing with the library.

import /separator { Formula, Output, separate }

// Text that's safe anywhere, however much it looks like a delimiter.
table Filler      | source: Str {
  word            | "é "
  newline         | "x\n"
  escaped_dollar  | `\$`
  escaped_percent | `\%`
  escaped_brace   | `\{`
  comment         | "% $ \\] \{ \\notag \\\\\n"
  verb            | `\verb|$}|`
}

table Delimiters | open: Str      | close: Str {
  dollars        | "$"            | "$"
  parentheses    | `\(`           | `\)`
  math           | `\begin{math}` | `\end{math}`
}

table Unnumbered | open: Str           | close: Str {
  dollars        | "$$"                | "$$"
  brackets       | `\[`                | `\]`
  starred        | `\begin{equation*}` | `\end{equation*}`
}

table Mark | source: Str {
  unmarked | ""
  nonumber | `\nonumber `
  notag    | `\notag `
  tag      | `\tag{$*$}`
}

type Math = filler(Filler) | matrix(List<Math>) | nested_prose(Delimiters, List<Math>)

type Item =
  | filler(Filler)
  | blank_line
  | line_break
  | emphasis(Delimiters, List<Math>)
  | inline(Delimiters, List<Math>)
  | unnumbered(Unnumbered, List<Math>)
  | equation(List<Math>, Mark)
  | align(List<(List<Math>, Mark)>)

fn math_source(parts: [Math]) -> Text {
  sources = parts.map(part => match part {
    :filler(filler) => "{filler.source}"
    :matrix(cell) => `\begin{matrix}` + math_source(cell) + `\\ y\end{matrix}`
    :nested_prose(pair, inner) => `\text{if ` + pair.open + math_source(inner) + pair.close + `}`
  })

  "x" + sources.join("")
}

type Draft { source: Text = "", expected: Text = "", last_number: Int = 0 }

fn Draft.add_prose(edit self, prose: Str) {
  @source.add(prose)
  @expected.add(prose)
}

fn Draft.add_formula(edit self, open: Str, body: Str, close: Str, numbers: Str) {
  @source.add(open + body + close)
  @expected.add("«{body}»{numbers}")
}

fn Draft.add_rows(edit self, name: Str, rows: [(List<Math>, Mark)]) {
  var numbers = ""
  for (_, mark) in rows {
    if mark is :unmarked { @last_number += 1 }
    numbers.add(if mark is :unmarked { "({@last_number})" } else { "()" })
  }

  body = rows.map(((parts, mark)) => math_source(parts) + mark.source).join(`\\`)
  @add_formula("\\begin\{{name}}", body, "\\end\{{name}}", numbers)
}

fn Draft.add(edit self, item: Item) {
  match item {
    :filler(filler) => @add_prose(filler.source)
    :blank_line => @add_prose("\n \n")
    :line_break => @add_prose(`\\`)
    :emphasis(pair, parts) => {
      @add_prose(`\emph{`)
      @add_formula(pair.open, math_source(parts), pair.close, "")
      @add_prose(`}`)
    }
    :inline(pair, parts) => @add_formula(pair.open, math_source(parts), pair.close, "")
    :unnumbered(pair, parts) => @add_formula(pair.open, math_source(parts), pair.close, "()")
    :equation(parts, mark) => @add_rows("equation", [(parts, mark)])
    :align(rows) => if not rows.is_empty() { @add_rows("align", rows) }
  }
}

fn with_numbers(formula: Formula) -> Text {
  numbers = formula.rows.map(row => if row.number is some(number) { "({number})" } else { "()" })
  "«{formula.body}»{numbers.join("")}"
}

test "a sound article has just the formulas and numbers of its outline" (outline: List<Item>) {
  var draft = Draft {}
  for item in outline { draft.add(item) }
  expect separate(draft.source, with_numbers) == Output { text: draft.expected }
}

test "one more opener is reported, wherever it goes" (before: List<Item>, after: List<Item>) {
  var draft = Draft {}
  for item in before { draft.add(item) }
  draft.add_prose(each(" $ ", `\(`, `\[`, `\begin{align}`))
  for item in after { draft.add(item) }
  expect not separate(draft.source, with_numbers).problems.is_empty()
}
