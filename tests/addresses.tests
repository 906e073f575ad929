// Writes links and code from generated parts. Whatever an address or a fence holds, the answer is
// known without reading it: it's prose, and so it changes nothing around it.

import /separator { Formula, Output, separate }

type Command = url | href | nolinkurl | path | lstinline
type FencedCommand = url | path | lstinline

table Fence | source: Str | other: Str {
  bar       | "|"         | "!"
  bang      | "!"         | "|"
}

table Gap | source: Str {
  tight   | ""
  spaces  | " \t"
  newline | " \r\n "
}

table Piece     | source: Str {
  path          | "/é a"
  encoded       | "%20"
  dollar        | "$"
  parenthesis   | `\(`
  math          | `\begin{math}`
  closing       | `\)`
  math_end      | `\end{math}`
  spaced_end    | "\\end \t\{math*}"
  wrapped_end   | "\\end% \\was\n\{math}"
  anchor        | `\#`
  macro         | `\urlbase `
  opening_brace | `\{`
  closing_brace | `\}`
  backslash     | `\\`
  display       | `\[\]`
  bracket       | `{]}`
  mark          | `\notag `
  wrapped       | "%\n/"
  newline       | "\r\n/"
  folders       | `C:\path\nolinkurl\lstinline.`
  fenced        | `\lstinline|$| \path!`
}

// What only a fence can hold.
table Loose | source: Str {
  opening   | `{`
  closing   | `}`
  backslash | `\`
  paragraph | `\par `
  link      | `\url{`
  equation  | `\begin{equation}x\end{equation}`
}

type Part = piece(Piece) | braced(List<Part>)

data Braced { command: Command, gap: Gap, options: List<Part>?, address: List<Part> }

data Fenced {
  command: FencedCommand,
  gap: Gap,
  options: List<Part>?,
  fence: Fence,
  text: List<(Piece, Loose?)>,
}

type Link = braced(Braced) | fenced(Fenced)

fn joined(parts: [Part]) -> Text {
  sources = parts.map(part => match part {
    :piece(piece) => "{piece.source}"
    :braced(inner) => `{` + joined(inner) + `}`
  })

  sources.join("")
}

fn Braced.source(self) -> Text {
  if @command is :path { return `\path{` + joined(@address) + `}` }
  options = if @options is some(parts) { "[{joined(parts)}]{@gap.source}" } else { "" }
  "\\{@command.name}{@gap.source}{options}" + `{` + joined(@address) + `}`
}

fn Fenced.source(self) -> Text {
  options = if @command is :lstinline and @options is some(parts) {
    "{@gap.source}[{joined(parts)}]"
  } else {
    ""
  }

  text = @text.map(((piece, loose)) => piece.source + (loose?.source else "")).join("")
  line = text.replace("\n", " ").replace(@fence.source, @fence.other)
  "\\{@command.name}{options}{@fence.source}{line}{@fence.source}"
}

fn Link.source(self) -> Text {
  match self {
    :braced(link) => link.source()
    :fenced(link) => link.source()
  }
}

fn with_numbers(formula: Formula) -> Text {
  "«{formula.body}»{formula.rows.filter_map(row => row.number)}"
}

test "an address holds no formula, and hides none" (links: List<Link>) {
  var article = "", expected = ""
  for index, link in links {
    source = link.source()
    article.add(`\emph{` + source + `{$a$} $b$} \begin{equation}c\end{equation}`)
    expected.add(`\emph{` + source + `{«a»[]} «b»[]} ` + "«c»[{index + 1}]")
  }

  expect separate(article, with_numbers) == Output { text: expected }
}

test "an address in a display changes none of its rows" (link: Link) {
  body = `a \text{` + link.source() + `} \\ b`
  expect separate(`\begin{align}` + body + `\end{align}`, with_numbers)
    == Output { text: "«{body}»[1, 2]" }
}

test "a fence that only a later line closes is reported, and hides nothing" {
  (command, options) = each((`\url`, ""), (`\path`, ""), (`\lstinline`, ""), (`\lstinline`, " [a]"))
  fence = each(Fence.all)
  head = "{command}{options}{fence.source}a{fence.other} "
  output = separate("{head}$b$\n{fence.source}", with_numbers)
  expect output.text == "{head}«b»[]\n{fence.source}"
  expect output.problems.map(problem => "{problem}") == ["1:1: unclosed {command}"]
}
