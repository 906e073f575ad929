// A heading or an item ends the inline formula or `$$` display that's open beside it.

import /separator { Separator }
import ./helpers { outcome }

test "an unclosed formula doesn't spoil the next section" {
  expect outcome(`Let $x be.⏎\section{B}⏎Now $y$ and $z$. EQ`)
    == ["y", "z", "1.1", "1:5: unclosed $"]
  expect outcome(`Let $x \section{A} and $y$. ¶ EQ`) == ["y", "1.1", "1:5: unclosed $"]
}

test "an unclosed formula doesn't spoil the next item" {
  article = `\begin{itemize}\item $a \item $b$ \item[$c$] \(d \subsection*{On $e$}\end{itemize}`
  expect outcome(article) == ["b", "c", "e", "1:22: unclosed $", `1:46: unclosed \(`]
}

test "an item in a formula's own group or in a comment doesn't end it" {
  body = `a \parbox{3cm}{\begin{itemize}\item b\end{itemize}} \itemsep %\item` + "\n c"
  expect outcome("${body}$") == [body]
}

test "nor does another command, or literal text" {
  body = each(`\items`, `\subparagraph{A}`, `\\item`, `\verb|\item|`, `\url{\section{A}}`)
  expect outcome("${body}$") == [body]
}

test "a heading ends no other display, but does end a formula in one" {
  expect outcome(`\[a \item b\] \begin{align}c \section{A}\\ d\end{align}`)
    == [`a \item b`, "0.1", "0.2"]
  expect outcome(`\[\text{$a \item $b$}\]`) == [`\text{$a \item $b$}`, "1:9: unclosed $"]
}

test "a heading releases no output" {
  var separator = Separator.new()
  expect separator.push("$a$\n\\section\{A}\n\\item $b$\n", formula => formula.body).text == ""
}
