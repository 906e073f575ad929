import ./tests/helpers { straight_through, wrapped }

fn in_marks(formula: Formula) -> Text { "«{formula.body}»" }

test "formulas are replaced in order, and prose is left alone" {
  output = separate("Gödel paid \\$5 % or $6\r\nfor $a$ and \\[b % \\]\n\\].", in_marks)
  expect output == Output { text: "Gödel paid \\$5 % or $6\r\nfor «a» and «b % \\]\n»." }
  expect separate("", in_marks) == Output {}
}

test "a replacement isn't scanned again" { expect separate("$a$ $b$", _ => "$%").text == "$% $%" }

test "the renderer is told what the formula is, and where" {
  formulas = straight_through("$$a$$\n\né " + `\begin{gather*}b\end{gather*} \(c\)`).formulas
  expect formulas.map(formula => formula.style) == [:display, :display, :inline]
  expect formulas.map(formula => formula.environment else "-") == ["-", "gather*", "-"]
  expect formulas[1].source == `\begin{gather*}b\end{gather*}`
  expect formulas[1].location == Location { offset: 10, line: 3, column: 3 }
}

test "an unclosed formula is reported, and the next paragraph is unharmed" {
  article = "Let $x be\nodd.\n\nThen $y$ is\\).\n\n\\[z"
  expect separate(article, in_marks).text == "Let $x be\nodd.\n\nThen «y» is\\).\n\n\\[z"
  expect straight_through(article).problems()
    == ["1:5: unclosed $", `4:12: unopened \)`, `6:1: unclosed \[`]
}

test "a paragraph comes out as soon as it ends" {
  var separator = Separator.new()
  expect separator.push("$a", in_marks).text == ""
  expect separator.push("$\n\n\\", in_marks).text == "«a»\n\n"
  expect separator.push("$ $b$", in_marks).text == ""
  expect separator.finish(in_marks).text == "\\$ «b»"
}

test "each environment numbers its rows, itself or nothing" {
  (name, numbers) = each(
    ("math", ""),
    ("displaymath", "-"),
    ("equation", "1"),
    ("equation*", "-"),
    ("multline", "1"),
    ("align", "1 2"),
    ("align*", "- -"),
    ("alignat", "1 2"),
    ("xalignat", "1 2"),
    ("flalign", "1 2"),
    ("gather", "1 2"),
    ("eqnarray", "1 2"),
  )
  expect straight_through(wrapped(name, `a \\ b`)).formulas.size == 1
  expect straight_through(wrapped(name, `a \\ b`)).automatic_numbers() == numbers
}

test "numbers skip what's marked, and run on across paragraphs" {
  first = wrapped("align", `a \nonumber \\ b \\ \notag c \\ d \tag*{A} \\ e \tagged`)
  second =
    `$a$ \[b \\ c\] $$d$$` + wrapped("equation", `\notag`) + wrapped("equation", "% \\notag\n")
  expect straight_through("{first}\n\n{second}").automatic_numbers() == "- 1 - - 2 - - - 3"
}

test "a break inside a group starts no row" {
  body = wrapped("cases", `a \\ b`) + `\substack{i \\ j} \\ \intertext{so $x$ \\ and} c`
  expect straight_through(wrapped("gather", body)).automatic_numbers() == "1 2"

  article = wrapped("gather", wrapped("split", `a \notag \\ b`) + `\\ c`)
  expect straight_through(article).automatic_numbers() == "- 1"
}

test "a break at the very end starts a row, as it does in LaTeX" {
  expect straight_through(wrapped("align", `a \\ `)).automatic_numbers() == "1 2"
}

test "broken source leaves no gap in the numbers" {
  equation = wrapped("equation", "x")
  expect straight_through(`\begin{equation} a` + "\n\n{equation}").automatic_numbers() == "1"
  expect straight_through("$a {equation} $b$\n\n{equation}").automatic_numbers() == "1 2"
  expect straight_through(wrapped("align", `\text{$a} \\ { \\ c`) + equation).automatic_numbers()
    == "1 2 3 4"
}

test "a row says where it is in the body" {
  [formula] =
    straight_through("é " + wrapped("align", `α \\[1ex] b`)).formulas else panic("one formula")
  expect formula.rows.map(row => formula.body[row.start..row.end]) == ["α ", "[1ex] b"]
}

test "a verbatim block may hold blank lines" {
  name = each("verbatim", "verbatim*", "Verbatim", "Verbatim*", "lstlisting", "minted", "comment")
  block = wrapped(name, "\n$a$\n\n$b$ \\end\{other}\n\n$c % \\")
  expect separate("{block} $d$\n\n$e$", in_marks) == Output { text: "{block} «d»\n\n«e»" }
}

test "a verbatim block that never ends is reported" {
  article = "\\begin\{verbatim}\n\n\\end\{verbatim} $a \\begin\{comment}\n\n$b$"
  expect separate(article, in_marks).text == article
  expect straight_through(article).problems()
    == ["3:16: unclosed $", `3:19: unclosed \begin{comment}`]
}

test "an address with a backslash in it hides nothing that follows it" {
  link = `\href{https://example.org/G%C3%B6del\#Life}{Gödel} has `
  article = link + "$x$ and " + wrapped("equation", "a") + "\n\n" + wrapped("equation", "b")
  expect separate(article, in_marks) == Output { text: link + "«x» and «a»\n\n«b»" }
  expect straight_through(article).automatic_numbers() == "1 2"
}

test "an address with braces in it holds no formula" {
  article = `\url{https://example.org/\~{}ann/data?$top=1&$skip=2}`
  expect separate(article, in_marks) == Output { text: article }
}

test "a comment may stand between a command and its environment's name" {
  article = "\\begin% was align\n\{equation}a\\end\{equation} " + wrapped("equation", "b")
  expect separate(article, in_marks) == Output { text: "«a» «b»" }
  expect straight_through(article).automatic_numbers() == "1 2"
}

test "the links of a bibliography hide no formula" {
  links = `\nolinkurl{a.org/b%20c} \path{doi:10/a%3Cb$} has `
  article = links + `$x$ \begin{equation}a\end{equation}`
  expect separate(article, in_marks) == Output { text: links + "«x» «a»" }
  expect straight_through(article).automatic_numbers() == "1"
}

test "code and fenced links hold no formula" {
  literal = each(
    `\lstinline|$HOME| \lstinline[language=sh]!a%b! \lstinline{$1} \url|a%b| \path|c$d| `,
    `\begin{Verbatim*}$a$ 5%\end{Verbatim*} `,
  )
  expect separate(literal + "$x$", in_marks) == Output { text: literal + "«x»" }
}

test "the nodes of a TikZ path hold formulas" {
  expect separate(`\path (0,0) node {$x$}; \path[draw] {node {$y$}};`, in_marks)
    == Output { text: `\path (0,0) node {«x»}; \path[draw] {node {«y»}};` }
}

test "a fence that its line doesn't close is reported" {
  article = `\lstinline|a $x$`
  expect separate(article, in_marks).text == `\lstinline|a «x»`
  expect straight_through(article).problems() == [`1:1: unclosed \lstinline`]
}

test "an xxalignat has rows and no numbers" {
  article = `\begin{xxalignat}{2}a\\b\end{xxalignat} \begin{equation}c\end{equation}`
  expect straight_through(article).automatic_numbers() == "- - 1"
  [display, _] = straight_through(article).formulas else panic("two formulas")
  expect display.environment == "xxalignat" and display.style == :display
  expect display.rows.map(row => display.body[row.start..row.end]) == [`{2}a`, "b"]
  expect straight_through(article).problems().is_empty()
}

test "an xxalignat has no starred form" {
  article = wrapped("xxalignat*", `{2}a\\b`)
  expect separate(article, in_marks) == Output { text: article }
}
