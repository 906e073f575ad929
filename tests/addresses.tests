// Writes links from generated parts. Whatever an address holds, the answer is known without reading
// it: it's prose, and so it changes nothing around it.

import /separator { Formula, Output, separate }

type Command = url | href

table Gap | source: Str {
  tight   | ""
  spaces  | " \t"
  newline | " \r\n "
}

table Piece     | source: Str {
  path          | "/é a"
  encoded       | "%20"
  dollar        | "$"
  parenthesis   | `\(`
  math          | `\begin{math}`
  anchor        | `\#`
  macro         | `\urlbase `
  opening_brace | `\{`
  closing_brace | `\}`
  backslash     | `\\`
  display       | `\[\]`
  bracket       | `{]}`
  mark          | `\notag `
  wrapped       | "%\n/"
  newline       | "\r\n/"
}

type Part = piece(Piece) | braced(List<Part>)

data Link { command: Command, gap: Gap, options: List<Part>?, address: List<Part> }

fn joined(parts: [Part]) -> Text {
  sources = parts.map(part => match part {
    :piece(piece) => "{piece.source}"
    :braced(inner) => `{` + joined(inner) + `}`
  })

  sources.join("")
}

fn Link.source(self) -> Text {
  options = if @options is some(parts) { "[{joined(parts)}]{@gap.source}" } else { "" }
  "\\{@command.name}{@gap.source}{options}" + `{` + joined(@address) + `}`
}

fn with_numbers(formula: Formula) -> Text {
  "«{formula.body}»{formula.rows.filter_map(row => row.number)}"
}

test "an address holds no formula, and hides none" (links: List<Link>) {
  var article = "", expected = ""
  for index, link in links {
    source = link.source()
    article.add(`\emph{` + source + `{$a$} $b$} \begin{equation}c\end{equation}`)
    expected.add(`\emph{` + source + `{«a»[]} «b»[]} ` + "«c»[{index + 1}]")
  }

  expect separate(article, with_numbers) == Output { text: expected }
}

test "an address in a display changes none of its rows" (link: Link) {
  body = `a \text{` + link.source() + `} \\ b`
  expect separate(`\begin{align}` + body + `\end{align}`, with_numbers)
    == Output { text: "«{body}»[1, 2]" }
}
