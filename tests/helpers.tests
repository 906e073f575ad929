import /separator { Formula, Numbering, PrintedNumber, separate_with_numbering }

// Writes out an article in which `EQ` stands for an equation, `⏎` for the end of a line, `¶` for a
// blank line, and `«` and `»` for the ends of a set.
pub fn expand(article: Str) -> Text {
  article
    .replace("EQ", `\begin{equation}x\end{equation}`)
    .replace("⏎", "\n")
    .replace("¶", "\n\n")
    .replace("«", `\begin{subequations}`)
    .replace("»", `\end{subequations}`)
}

// A number as a reader would see it, or a dash if there's none.
pub fn show(number: PrintedNumber?) -> Text {
  printed = number else return "-"
  if printed.is_bare { printed.text } else { "({printed.text})" }
}

pub fn keep(formula: Formula, edit given: List<Formula>) -> Text {
  given.push(formula)
  formula.source
}

// The numbers that each formula prints, or its body if it prints none, and then the problems.
pub fn outcome(article: Str, scheme: Numbering = :by_section) -> List<Text> {
  var given = List<Formula>()
  output = separate_with_numbering(expand(article), scheme, formula => keep(formula, edit given))
  expect output.text == expand(article)
  formulas = given.flat_map(formula => {
    numbers = formula.rows.filter_map(row => row.printed?.text)
    if numbers.is_empty() { [formula.body] } else { numbers }
  })

  formulas + output.problems.map(problem => "{problem}")
}
