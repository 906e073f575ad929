// A heading or an item ends the inline formula or `$$` display that's open beside it.

import /separator { Separator }
import ./helpers { Published, by_section, publish }

test "an unclosed formula doesn't spoil the next section" {
  expect by_section(`Let $x be.⏎\section{B}⏎Now $y$ and $z$. EQ`).outcome()
    == ["y", "z", "1.1", "1:5: unclosed $"]
  expect by_section(`Let $x \section{A} and $y$. ¶ EQ`).outcome() == ["y", "1.1", "1:5: unclosed $"]
}

test "an unclosed formula doesn't spoil the next item" {
  article = `\begin{itemize}\item $a \item $b$ \item[$c$] \(d \subsection*{On $e$}\end{itemize}`
  expect by_section(article).outcome() == ["b", "c", "e", "1:22: unclosed $", `1:46: unclosed \(`]
}

test "an item in a formula's own group or in a comment doesn't end it" {
  body = `a \parbox{3cm}{\begin{itemize}\item b\end{itemize}} \itemsep %\item` + "\n c"
  expect by_section("${body}$").outcome() == [body]
}

test "a formula isn't ended by a lookalike of a heading, or by one in literal text" {
  body = each(`\items`, `\subparagraph{A}`, `\\item`, `\verb|\item|`, `\url{\section{A}}`)
  expect by_section("${body}$").outcome() == [body]
}

test "a heading ends no other display, but does end a formula in one" {
  expect by_section(`\[a \item b\] \begin{align}c \section{A}\\ d\end{align}`).outcome()
    == [`a \item b`, "0.1", "0.2"]
  expect by_section(`\[\text{$a \item $b$}\]`).outcome()
    == [`\text{$a \item $b$}`, "1:9: unclosed $"]
}

test "a heading releases no output" {
  var separator = Separator.new()
  expect separator.push("$a$\n\\section\{A}\n\\item $b$\n", formula => formula.body).text == ""
}

table Heading   | source: Str {
  section       | `\section{A}`
  starred       | `\section*{A}`
  untitled      | `\section `
  subsection    | `\subsection[A]{A}`
  subsubsection | `\subsubsection*{A}`
  paragraph     | `\paragraph{A}`
  item          | `\item`
  bibitem       | `\bibitem{a}`
}

table Place | open: Str         | close: Str {
  prose     | ""                | ""
  braces    | `\emph{`          | `}`
  list      | `\begin{itemize}` | `\end{itemize}`
}

table Fragment | source: Str {
  word         | " x"
  dollar       | "$"
  two_dollars  | "$$"
  inline       | "$y$"
  open         | `\(`
  close        | `\)`
  begin        | `\begin{math}`
  end          | `\end{math}`
  display      | `\[z\]`
}

// Source whose groups are whole, however its running-text delimiters fall.
type Part = fragment(Fragment) | heading(Heading) | group(Place, List<Part>)

fn source_of(parts: [Part]) -> Text {
  sources = parts.map(part => match part {
    :fragment(fragment) => "{fragment.source}"
    :heading(heading) => "{heading.source}"
    :group(place, inner) => place.open + source_of(inner) + place.close
  })

  sources.join("")
}

// The formulas and problems of an article with one line, in the order of the source.
fn found_in(article: Str) -> List<(Int, Text)> {
  Published { formulas, output } = publish(article, :straight_through)
  found = formulas.map(formula => (Int(formula.location.offset), formula.source))
    + output.problems.map(problem => (Int(problem.location.offset), "{problem}"))
  found.sorted()
}

test "each side of a heading is read as if the other were blank" (
  place: Place,
  before: List<Part>,
  heading: Heading,
  after: List<Part>,
) {
  (first, second) = (source_of(before), source_of(after))
  first_alone = place.open + first + heading.source + place.close
  second_alone = place.open + " ".repeat(first.size) + heading.source + second + place.close
  expect found_in(place.open + first + heading.source + second + place.close)
    == found_in(first_alone) + found_in(second_alone)
}
