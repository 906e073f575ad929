// Runs articles through the library, and shows the answers in forms that are easy to compare. No
// helper has a default numbering, so each case says which one it's about.

import /separator {
  Formula, Location, Numbering, Output, PrintedNumber, Row, Separator, separate_with_numbering,
}

// Writes out an article in which `EQ` stands for an equation, `⏎` for the end of a line, `¶` for a
// blank line, and `«` and `»` for the ends of a set.
pub fn expand(shorthand: Str) -> Text {
  shorthand
    .replace("EQ", `\begin{equation}x\end{equation}`)
    .replace("⏎", "\n")
    .replace("¶", "\n\n")
    .replace("«", `\begin{subequations}`)
    .replace("»", `\end{subequations}`)
}

pub fn wrapped(name: Str, body: Str) -> Text { "\\begin\{{name}}{body}\\end\{{name}}" }

// What the renderer was given for an article, and what came out.
pub data Published { formulas: List<Formula>, output: Output }

// Leaves each formula as it was written, and checks that the article comes back unchanged.
pub fn publish(article: Str, scheme: Numbering) -> Published {
  var formulas = List<Formula>()
  output = separate_with_numbering(article, scheme, formula => keep(formula, edit formulas))
  expect output.text == article
  Published { formulas, output }
}

pub fn straight_through(shorthand: Str) -> Published {
  publish(expand(shorthand), :straight_through)
}

pub fn by_section(shorthand: Str) -> Published { publish(expand(shorthand), :by_section) }

pub fn keep(formula: Formula, edit given: List<Formula>) -> Text {
  given.push(formula)
  formula.source
}

pub fn Published.rows(self) -> List<Row> { @formulas.flat_map(formula => formula.rows) }

// Each row's automatic number, or a dash if it has none.
pub fn Published.automatic_numbers(self) -> Text {
  @rows().map(row => if row.number is some(number) { "{number}" } else { "-" }).join(" ")
}

// Each row's printed number, and then any keys in angle brackets.
pub fn Published.printed(self) -> Text {
  @rows().map(row => show(row.printed) + row.keys.map(key => "<{key}>").join("")).join(" ")
}

pub fn Published.labels(self) -> List<Text> {
  @output.labels.map(label => "{label.location}: {label.key} {show(label.printed)}")
}

pub fn Published.problems(self) -> List<Text> { @output.problems.map(problem => "{problem}") }

// The numbers that each formula prints, or its body if it prints none, and then the problems.
pub fn Published.outcome(self) -> List<Text> {
  formulas = @formulas.flat_map(formula => {
    numbers = formula.rows.filter_map(row => row.printed?.text)
    if numbers.is_empty() { [formula.body] } else { numbers }
  })

  formulas + @problems()
}

// A number as a reader would see it, or a dash if there's none.
pub fn show(number: PrintedNumber?) -> Text {
  printed = number else return "-"
  if printed.is_bare { printed.text } else { "({printed.text})" }
}

// Pushes an article in chunks of one to seven characters, as `seed` chooses, and joins the outputs.
pub fn separate_in_chunks(
  take separator: Separator,
  article: Str,
  seed: u8,
  render: fn(Formula) -> Text,
) -> Output {
  var outputs = List<Output>(), rest = article
  while not rest.is_empty() {
    chunk = rest.first_chars(Int(seed) % 7 + 1)
    outputs.push(separator.push(chunk, render))
    rest = rest[chunk.size..]
  }

  last = separator.finish(render)
  Output {
    text: outputs.map(output => output.text).join("") + last.text,
    problems: outputs.flat_map(output => output.problems) + last.problems,
    labels: last.labels,
  }
}

// Checks that `source` stands at this location's offset, and that its line and column agree.
pub fn check_location(article: Str, location: Location, source: Str) {
  lines = article[..location.offset].split('\n').list()
  expect article[location.offset..].starts_with(source)
  expect (location.line, location.column) == (lines.size, lines[lines.size - 1].char_count() + 1)
}
