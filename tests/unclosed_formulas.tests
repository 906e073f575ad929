// Leaves the closing delimiter off a formula, and compares what follows with the sound article.
// This covers what the proof assumes: that the other tokens stay as they were.

import /separator { Formula, separate }

// Where an inline formula may stand, and how many numbers that uses.
table Place        | before: Str                   | after: Str                     | numbers: Int {
  prose            | ""                            | ""                             | 0
  emphasis         | `\emph{`                      | `}`                            | 0
  theorem          | `\begin{theorem}`             | `\end{theorem}`                | 0
  before_a_display | ""                            | `\begin{align}a\intertext{so}b\end{align} $c$` | 2
  equation         | `\begin{equation}\text{`      | `}\end{equation}`              | 1
  tag              | `\begin{gather}a\tag{`        | `}\\b\end{gather}`             | 1
  before_a_mark    | `\begin{align}\text{`         | `}\notag\\b\\c\end{align}`     | 2
  bare_in_a_row    | `\begin{align}`               | `\\b\\c\end{align}`            | 3
  cases            | `\begin{align}\begin{cases}`  | `\\b\end{cases}\\c\end{align}` | 2
  intertext        | `\begin{align}a\intertext{`   | `}\intertext{or}b\end{align}`  | 2
  before_intertext | `\begin{align}a\\\text{`      | `}\intertext{or}b\end{align}`  | 3
  spacing          | `\begin{align}a\\[\heightof{` | `}]\intertext{or}b\end{align}` | 2
}

table Delimiters | open: Str      | close: Str {
  dollars        | "$"            | "$"
  parentheses    | `\(`           | `\)`
  math           | `\begin{math}` | `\end{math}`
}

data Inline { place: Place, delimiters: Delimiters, is_closed: Bool }

fn Inline.source(self) -> Text {
  close = if @is_closed { @delimiters.close } else { "" }
  @place.before + @delimiters.open + `x^{2}` + close + @place.after
}

fn as_numbers(formula: Formula) -> Text { "{formula.rows.filter_map(row => row.number)}" }

fn check_next_paragraph(inlines: [Inline]) {
  paragraph = inlines.map(formula => formula.source()).join(" and ")
  output = separate(paragraph + "\n\n" + `So $y$, \begin{equation}z\end{equation}.`, as_numbers)
  next_number = inlines.sum(formula => formula.place.numbers) + 1
  expect output.text.ends_with("\n\nSo [], [{next_number}].")
  expect output.problems.all(problem => problem.location.line == 1)
}

test "an unclosed formula is reported and shifts no number, wherever it stands" {
  unclosed = Inline { place: each(Place.all), delimiters: each(Delimiters.all), is_closed: false }
  check_next_paragraph([unclosed])
  expect separate(unclosed.source(), as_numbers).problems.map(problem => "{problem}")
    == ["1:{unclosed.place.before.size + 1}: unclosed {unclosed.delimiters.open}"]
}

test "any mix of closed and unclosed formulas leaves the next paragraph alone" (
  inlines: List<Inline>,
) {
  check_next_paragraph(inlines)
}

test "an inline delimiter in a link shifts no number" {
  pair = each(Delimiters.all)
  inline = each(pair.open + "x", "x" + pair.close, pair.open + "x" + pair.close)
  link = each(`\url{` + inline + `%}`, `\href[` + inline + `]{%}`, `\lstinline[` + inline + `]|%|`)
  equation = `\begin{equation}z\end{equation}`
  expect separate("{link}{equation}\n\n{equation}", as_numbers).text == "{link}[1]\n\n[2]"
}

test "an inline delimiter alone at the start of a display uses up no number" {
  display = `\begin{align} $ \intertext{so}\end{align}`
  expect separate(display + "\n\n" + `\begin{equation}x\end{equation}`, as_numbers).text
    == "[1]\n\n[2]"
}

test "an inline delimiter alone before prose uses up no number" {
  (row, numbers, problems) = each(
    (` $`, "[1, 2]\n\n[3]", "[1:19: unclosed $]"),
    (`[$x]$`, "[1, 2]\n\n[3]", "[]"),
    (` $x$`, "[1, 2, 3]\n\n[4]", "[]"),
  )
  body = `a \\` + row + ` \intertext{so} b`
  article = `\begin{align}` + body + `\end{align}` + "\n\n" + `\begin{equation}c\end{equation}`
  output = separate(article, as_numbers)
  expect output.text == numbers
  expect "{output.problems}" == problems
  expect separate(article, formula => formula.body).text == "{body}\n\nc"
}

// What a display's rows are made of. These are small, so a delimiter can land inside an argument.
table Piece     | source: Str {
  mathematics   | "+x"
  digit         | "2"
  command       | `\columns`
  space         | " "
  comment       | "%]\n"
  row_break     | `\\`
  star          | "*"
  open_spacing  | "["
  close_spacing | "]"
  open_brace    | `{`
  close_brace   | `}`
  group         | `{2}`
  noalign       | `\noalign`
  notag         | `\notag`
  intertext     | `\intertext`
}

// One delimiter, or two that touch.
table Stray   | source: Str {
  dollar      | "$"
  two_dollars | "$$"
  open        | `\(`
  close       | `\)`
  begin       | `\begin{math}`
  end         | `\end{math}`
  spaced      | "\\end %]\n\{math}"
}

data Step { piece: Piece, stray: Stray? }

test "a display has the numbers that it would have without its running-text delimiters" (
  first: Stray?,
  steps: List<Step>,
) {
  name = each("align", "alignat")

  // Each start of the drawn source is tried, since a row is seldom empty for long.
  var with_strays: Text = first?.source else "", without = ""
  for step in steps {
    with_strays.add(step.piece.source + (step.stray?.source else ""))
    without.add(step.piece.source)
    numbers = [with_strays[..], without[..]].map(rows => {
      separate("\\begin\{{name}}{rows}\\intertext\{so}b\\end\{{name}}", as_numbers).text
    })

    expect numbers[0] == numbers[1]
  }
}

test "a whole math environment in an address hides no equation" {
  link = `\url{\begin{math}x\end{math}%} `
  output = separate(link + `\begin{equation}a\end{equation}`, as_numbers)
  expect output.text == link + "[1]" and output.problems.is_empty()
}
