// The rules on printed numbers and labels that hold for any source at all, tried on fragments that
// are joined at random.

import /separator { Formula, Numbering, Problem, Separator }
import ./helpers { Published, check_location, expand, keep, publish, separate_in_chunks }

table Fragment  | source: Str {
  word          | " é"
  newline       | "\n"
  blank_line    | "¶"
  percent       | "%"
  star          | "*"
  dollar        | "$"
  two_dollars   | "$$"
  open_brace    | `{`
  close_brace   | `}`
  group         | `{a}`
  open_bracket  | `\[`
  close_bracket | `\]`
  begin_align   | `\begin{align}`
  end_align     | `\end{align}`
  equation      | "EQ"
  labeled       | `\begin{gather}\label{a}\notag\\\label{b}\\\tag*{T}\label{c}\end{gather}`
  row_break     | `\\`
  intertext     | `\intertext{so}`
  notag         | `\notag`
  tag           | `\tag`
  whole_tag     | `\tag{T}`
  label         | `\label`
  whole_label   | `\label{a}`
  section       | `\section`
  whole_section | `\section{A}`
  appendix      | `\appendix`
  counter       | `\setcounter{section}`
  value         | `{-1}`
  first_section | `\setcounter{section}{0}\section{A}`
  set_start     | "«"
  set_end       | "»"
  url           | `\url{`
}

// Random fragments seldom close a display, so some are put in one.
type Part = fragment(Fragment) | align(List<Fragment>) | dollars(List<Fragment>)

fn joined(fragments: [Fragment]) -> Text { fragments.map(fragment => fragment.source).join("") }

fn source_of(parts: [Part]) -> Text {
  sources = parts.map(part => match part {
    :fragment(fragment) => joined([fragment])
    :align(body) => `\begin{align}` + joined(body) + `\end{align}`
    :dollars(body) => "$${joined(body)}$$"
  })

  expand(sources.join(""))
}

test "no automatic row prints what another does" (parts: List<Part>) {
  var seen = Set<Text>()
  for row in publish(source_of(parts), each(Numbering.all)).rows() {
    if row.number is none { continue }
    printed = row.printed else panic("an automatic row prints a number")
    is_new = seen.add(printed.text)
    expect is_new and not printed.is_bare
  }
}

test "the table says of each display's labels just what the renderer was told" (parts: List<Part>) {
  Published { formulas, output } = publish(source_of(parts), each(Numbering.all))
  for formula in formulas {
    if formula.style is :inline { continue }
    start = formula.location.offset
    listed =
      output.labels.filter(label => start <= label.location.offset < start + formula.source.size)
    expect listed.map(label => (label.key, some(label.printed)))
      == formula.rows.flat_map(row => row.keys.map(key => (key, row.printed)))
  }
}

test "labels and problems point at their source" (parts: List<Part>) {
  article = source_of(parts)
  output = publish(article, :by_section).output
  for problem in output.problems { check_location(article, problem.location, problem.delimiter) }
  for label in output.labels { check_location(article, label.location, `\label`) }
}

test "the cuts between chunks change no row, label or problem" (parts: List<Part>, seed: u8) {
  article = source_of(parts)
  scheme = each(Numbering.all)
  separator = Separator.with_numbering(scheme)
  var formulas = List<Formula>()
  output = separate_in_chunks(separator, article, seed, formula => keep(formula, edit formulas))
  expect Published { formulas, output } == publish(article, scheme)
}

test "an unclosed formula changes no row of another paragraph" (
  before: List<Part>,
  inside: List<Fragment>,
  after: List<Part>,
) {
  (open, close) = each(("$", "$"), (`\(`, `\)`), (`\begin{math}`, `\end{math}`))

  // The space and the letter keep a command from being joined to what follows the closer, which
  // README.md lists as a limit.
  head = source_of(before) + open + joined(inside) + " x"
  tail = source_of(after) + expand(`¶ EQ \section{A} EQ`)
  paragraph_start = head.size - (head.split_text("\n\n").last() else head).size
  paragraph_end = head.size + close.size + tail.cut_text("\n\n").0.size
  rows = [close, " ".repeat(close.size)[..]].map(closer => {
    given = publish(head + closer + tail, :by_section).formulas
    others =
      given.filter(formula => not (paragraph_start <= formula.location.offset < paragraph_end))
    others.map(formula => formula.rows)
  })

  expect rows[0] == rows[1]
}

fn is_about_the_counter(problem: Problem) -> Bool {
  problem.flaw is :ignored or (problem.flaw is :repeated and problem.delimiter == `\section`)
}

test "the section counter changes no automatic number or other problem" (parts: List<Part>) {
  article = source_of(parts)
  scheme = each(Numbering.all)

  // The second is an unknown command of the same length. A problem may quote it, in a comment.
  answers = [`\setcounter`, `\getcounter`].map(command => {
    Published { formulas, output } = publish(article.replace(`\setcounter`, command), scheme)
    numbers = formulas.map(formula => (formula.location, formula.rows.map(row => row.number)))
    others = output.problems.filter(problem => not is_about_the_counter(problem))
    (numbers, others.map(problem => "{problem}".replace(command, `\setcounter`)))
  })

  expect answers[0] == answers[1]
}
