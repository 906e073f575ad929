fn in_marks(formula: Formula) -> Text { "«{formula.body}»" }

fn formulas_of(article: Str) -> List<Formula> {
  var formulas = List<Formula>()
  _ = separate(article, formula => {
    formulas.push(formula)
    ""
  })

  formulas
}

fn problems_of(article: Str) -> List<Text> {
  separate(article, in_marks).problems.map(problem => "{problem}")
}

test "formulas are replaced in order, and prose is left alone" {
  output = separate("Gödel paid \\$5 % or $6\r\nfor $a$ and \\[b % \\]\n\\].", in_marks)
  expect output == Output { text: "Gödel paid \\$5 % or $6\r\nfor «a» and «b % \\]\n»." }
  expect separate("", in_marks) == Output {}
}

test "a replacement isn't scanned again" { expect separate("$a$ $b$", _ => "$%").text == "$% $%" }

test "the renderer is told what the formula is, and where" {
  formulas = formulas_of("$$a$$\n\né " + `\begin{gather*}b\end{gather*} \(c\)`)
  expect formulas.map(formula => formula.style) == [:display, :display, :inline]
  expect formulas.map(formula => formula.environment else "-") == ["-", "gather*", "-"]
  expect formulas[1].source == `\begin{gather*}b\end{gather*}`
  expect formulas[1].location == Location { offset: 10, line: 3, column: 3 }
}

test "an unclosed formula is reported, and the next paragraph is unharmed" {
  article = "Let $x be\nodd.\n\nThen $y$ is\\).\n\n\\[z"
  expect separate(article, in_marks).text == "Let $x be\nodd.\n\nThen «y» is\\).\n\n\\[z"
  expect problems_of(article) == ["1:5: unclosed $", `4:12: unopened \)`, `6:1: unclosed \[`]
}

test "a paragraph comes out as soon as it ends" {
  var separator = Separator.new()
  expect separator.push("$a", in_marks).text == ""
  expect separator.push("$\n\n\\", in_marks).text == "«a»\n\n"
  expect separator.push("$ $b$", in_marks).text == ""
  expect separator.finish(in_marks).text == "\\$ «b»"
}
