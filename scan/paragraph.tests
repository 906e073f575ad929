import ./helpers { draw, erase }
import ./tokens { tokenize }

fn check(drawing: Str) {
  text = erase(drawing)
  found = scan(text, tokenize(text))
  expect draw(text, found.spans, found.faults) == drawing
}

test "displays are found among inline formulas" {
  check(`«$a$» «\[b\]»«\begin{equation*}c\end{equation*}» «$d$»`)
  check(`«\begin{align} \begin{split} a \\[2pt] b \end{split} \text{if $c$} \end{align}»`)
  check(`\footnote{«$a$» «\[b\]» «$c$»}`)
}

test "a broken inline formula never swallows a display" {
  check(`✗$a «\begin{equation}b\end{equation}» «$c$»`)
  check(`✗$a{ «\[b\]» }✗$`)
  check(`«\[ \text{if ✗$a} \]» «$b$»`)
}

test "a broken display is left as prose" {
  check(`✗\[ a «$b$» «\[c\]» ✗\]`)
  check(`✗\begin{align} a ✗\end{align*} «$b$»`)
  check(`«\begin{equation} a ✗\] b \end{equation}»`)
}

test "no formula goes past the command that ends a paragraph" {
  check(`✗$a \par «$b$»`)
  check(`✗\[a \par b✗\]`)
}

test "a loose brace is reported in a formula, but not in prose" {
  check(`«$\frac{a}✗{b$» and «$c$»`)
  check(`«$a✗}$» and «$✗\begin{cases}$»`)
  check(`«\[ ✗} a ✗{ \]»`)
  check(`} «$a$» \begin{proof} {`)
}

test "literal text holds no formulas or comments" {
  check(`\verb|$%\| «$a$» \verb*$\[$ \verbose «$b$»`)
  check(`\url{a%20$b} «$c$» \href{a%20b}{«$d$»}`)
  check(`✗$a \begin{verbatim} $ % \end{verbatim} «$b$»`)
}

test "a verb command has to end on its line" { check("✗\\verb|a «$b$»\n| ✗\\verb") }

test "a verb command needs an ASCII fence, and an address needs braces" {
  check(`✗\verb§a§ ✗\verb«\(a\)»`)
  check(`\url «$a$»}`)
}

test "an address that isn't closed in time is read as usual" {
  check(`\url{a «$b$» \href{$c$}{«$d$»}}`)
  check(`\footnote{\url{a «$b$» «\begin{equation}c\end{equation}»}`)
  check(`{\begin{quote}\url{a «$b$» \end{quote}} {\url{a \par «$c$»}`)
  check(`{\url{a «$b$» \end{mathematics}} {\url{a «$c$» \end math}`)
  check("\{\\url\{a «\\begin\{equation}b\\end%\{math}\n\{equation}»}")
  check(`\url{a\} «$b$» \url{\`)
  check(`{\href[a «$b$»} ]{«$c$»} \href[a] «$d$» \href[`)
}

test "only some commands take a fence, and only a bar or a bang that comes at once" {
  head = each(`\href`, `\nolinkurl`, `\url `, `\url[a]`, `\path[a]`, `\lstinline[a] `, `\pathname`)
  check(head + `|«$a$»| \lstinline+«$b$»+ \lstinline |«$c$»|`)
}

test "a path has an address only if its brace comes at once" {
  check(`\path {«$a$»} \path[b]{«$c$»} \path{$d$}`)
}

test "the options before an unclosed fence are read as usual" { check(`✗\lstinline[«$a$»]!«$b$»`) }

test "an argument is cut off where its own command opens another" {
  check(`{\nolinkurl{a «$b$» \nolinkurl {$c$}} \lstinline[«$d$» \lstinline[$e$]|$f$|`)
  check(`\url{\path{$a$} \nolinkurl{%} \lstinline[$b$]{}} «$c$»`)
}
