// The rules that hold for any source at all, tried on fragments that are joined at random.

import /separator { Formula, Output, Separator, separate }
import ./helpers { check_location, separate_in_chunks, straight_through, wrapped }

table Fragment      | source: Str {
  word              | "aé"
  space             | " "
  newline           | "\n"
  crlf              | "\r\n"
  blank_line        | "\n\n"
  dollar            | "$"
  two_dollars       | "$$"
  inline            | "$x$"
  backslash         | `\`
  percent           | "%"
  open_brace        | `{`
  close_brace       | `}`
  prose             | `\text{`
  open_parenthesis  | `\(`
  close_parenthesis | `\)`
  begin_math        | `\begin{math}`
  end_math          | `\end{math}`
  open_bracket      | `\[`
  close_bracket     | `\]`
  equation          | `\begin{equation}x\end{equation}`
  rows              | `\begin{gather}x\\y\notag\\z\end{gather}`
  begin_align       | `\begin{align}`
  end_align         | `\end{align}`
  begin_cases       | `\begin{cases}`
  end_cases         | `\end{cases}`
  begin_verbatim    | `\begin{verbatim}`
  end_verbatim      | `\end{verbatim}`
  begin             | `\begin`
  verb              | `\verb|`
  bar               | "|"
  url               | `\url{`
  nolinkurl         | `\nolinkurl{`
  path              | `\path`
  lstinline         | `\lstinline[a]`
  row_break         | `\\`
  notag             | `\notag `
  begin_alignat     | `\begin{alignat}`
  end_alignat       | `\end{alignat}`
  open_spacing      | `\\*[`
  close_spacing     | "]"
  intertext         | `\intertext{so}`
  bare_intertext    | `\intertext `
  noalign           | `\noalign`
  par               | `\par `
}

fn joined(fragments: [Fragment]) -> Text { fragments.map(fragment => fragment.source).join("") }

// Shows everything that the renderer is told.
fn in_full(formula: Formula) -> Text {
  numbers = formula.rows.map(row => row.number else 0)
  "«{formula.source} {formula.style} {formula.location.offset} {formula.location} {numbers}»"
}

fn count_call(formula: Formula, edit given: List<Formula>) -> Text {
  given.push(formula)
  "«{given.size}»"
}

test "only formulas are replaced, each where it stood" (fragments: List<Fragment>) {
  article = joined(fragments)
  expect separate(article, formula => formula.source).text == article

  var expected = article
  for formula in reverse straight_through(article).formulas {
    start = formula.location.offset
    expected = expected[..start] + in_full(formula) + expected[start + formula.source.size..]
  }

  expect separate(article, in_full).text == expected
}

// The proofs don't cover a renderer that remembers its calls.
test "a renderer with state is called once for each formula, in order" (
  chunks: List<List<Fragment>>,
) {
  var separator = Separator.new(), given = List<Formula>(), page = ""
  for chunk in chunks {
    page.add(separator.push(joined(chunk), formula => count_call(formula, edit given)).text)
  }

  page.add(separator.finish(formula => count_call(formula, edit given)).text)

  var expected = chunks.map(chunk => joined(chunk)).join("")
  for index, formula in reverse given {
    start = formula.location.offset
    expected = expected[..start] + "«{index + 1}»" + expected[start + formula.source.size..]
  }

  expect page == expected
}

test "nothing in a comment has any effect" (
  before: List<Fragment>,
  hidden: List<Fragment>,
  after: List<Fragment>,
) {
  // This ends any verbatim block, `\verb` and address, in which a `%` would be just a character.
  head = joined(before) + "\n" + `\end{verbatim}%`
  comment = joined(hidden).replace("\n", " ")
  tail = "\n" + joined(after)
  articles = [comment[..], " ".repeat(comment.size)].map(text => head + text + tail)

  // A formula's source includes its comments, so only its size is compared.
  found = articles.map(article => {
    straight_through(article).formulas
      .map(formula => (formula.location, formula.source.size, formula.rows))
  })

  expect found[0] == found[1]
  expect separate(articles[0], in_full).problems == separate(articles[1], in_full).problems
}

test "any text at all survives" (article: Text) {
  expect separate(article, formula => formula.source).text == article
}

test "no formula opens at an escaped character, or holds a blank line" (fragments: List<Fragment>) {
  article = joined(fragments)
  for formula in straight_through(article).formulas {
    before = article[..formula.location.offset]
    expect (before.size - before.trim_end_chars("\\").size) % 2 == 0
    expect not formula.source.lines().any(line => line.is_blank())
  }
}

test "a running-text delimiter changes nothing outside its paragraph" (
  before: List<Fragment>,
  after: List<Fragment>,
  later: List<Fragment>,
) {
  (open, close) = each(("$", "$"), ("$$", "$$"), (`\(`, `\)`), (`\begin{math}`, `\end{math}`))

  // An unclosed formula is compared with plain text of the same size. One that holds nothing leaves
  // a row empty, as text wouldn't, so it's compared with a closed one.
  (broken, sound) = each(
    ("{open}x", "x".repeat(open.size + 1)),
    ("{open} ".pad_end(open.size + 1 + close.size), "{open} {close}"),
  )
  head = joined(before)
  tail = joined(after) + "\n\n"
  rest = joined(later) + `\begin{equation}x\end{equation}`

  // What the delimiter's paragraph is followed by, when `middle` stands in the delimiter's place.
  outputs = [broken, sound].map(middle => {
    var separator = Separator.new()
    _ = separator.push("{head} {middle} {tail}", in_full)
    (separator.push(rest, in_full), separator.finish(in_full))
  })

  expect outputs[0] == outputs[1]
}

test "a break before prose changes no number" (before: List<Fragment>, after: List<Fragment>) {
  command = each(`\intertext`, `\shortintertext`)
  numbers = ["", `\\`, `\\*[2pt] `].map(row_break => {
    body = "{joined(before)} x {row_break}{command}\{so}{joined(after)}"
    straight_through(wrapped("align", body)).automatic_numbers()
  })

  expect numbers[0] == numbers[1]
  expect numbers[0] == numbers[2]
}

test "numbers have no gaps" (fragments: List<Fragment>) {
  rows = straight_through(joined(fragments)).rows()
  for index, number in rows.filter_map(row => row.number) { expect number == index + 1 }
}

test "problems are in order, and point at their delimiters" (fragments: List<Fragment>) {
  article = joined(fragments)
  var previous = -1
  for problem in separate(article, in_full).problems {
    check_location(article, problem.location, problem.delimiter)
    expect problem.location.offset > previous
    previous = problem.location.offset
  }
}

test "the cuts between chunks make no difference" (fragments: List<Fragment>, seed: u8) {
  article = joined(fragments)
  expect separate_in_chunks(Separator.new(), article, seed, in_full) == separate(article, in_full)
}
