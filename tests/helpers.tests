import /separator { Formula, PrintedNumber }

// Writes out an article in which `EQ` stands for an equation, `¶` for a blank line, and `«` and `»`
// for the ends of a set.
pub fn expand(article: Str) -> Text {
  article
    .replace("EQ", `\begin{equation}x\end{equation}`)
    .replace("¶", "\n\n")
    .replace("«", `\begin{subequations}`)
    .replace("»", `\end{subequations}`)
}

// A number as a reader would see it, or a dash if there's none.
pub fn show(number: PrintedNumber?) -> Text {
  printed = number else return "-"
  if printed.is_bare { printed.text } else { "({printed.text})" }
}

pub fn keep(formula: Formula, edit given: List<Formula>) -> Text {
  given.push(formula)
  formula.source
}
