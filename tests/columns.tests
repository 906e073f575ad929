// A column's description, as in `>{$}c<{$}`, opens mathematics in one group and closes it in
// another.

import /separator { Problem, separate }
import ./helpers { by_section }

test "a sound column description has no formula and no problem" {
  expect by_section(`\begin{tabular}{>{$}c<{$}} a \end{tabular}`).outcome().is_empty()

  columns = `>{$}c<{$}|>{$\displaystyle}p{2cm}<{$}>{\(}l<{\)}`
  expect by_section(`\begin{tabular}{` + columns + `} a & $b$ \end{tabular}`).outcome() == ["b"]
}

test "a column description may stand in a formula" {
  (open, close) = each((`\[`, `\]`), ("$", "$"), ("$$", "$$"))
  array = `\begin{array}{>{$}l<{$}} a \end{array}`
  expect by_section(open + array + close).outcome() == [array]
}

test "a delimiter with no partner in a column description is reported" {
  expect by_section(`\begin{tabular}{>{$}c>{$}c<{$}} a \end{tabular}`).outcome()
    == ["1:19: unclosed $"]
  expect by_section(`>{$}c<{$}<{$}`).outcome() == ["1:12: unclosed $"]
}

test "two delimiters that don't make a column's pair are both reported" {
  description = each(
    `<{$}c>{$}`,
    `>{$}c<{\)}`,
    `>{\)}c<{\(}`,
    `>{\(}c<{\(}`,
    `>{$$}c<{$$}`,
    `>{\begin{math}}c<{\end{math}}`,
    `>{$}>{\bfseries}c<{$}`,
    `> {$}c<{$}`,
    `\>{$}c\<{$}`,
    `>{\mbox{$}}c<{$}`,
    `{>{$}}c<{$}`,
    `>{$}\begin{x}<{$}\end{x}`,
    `>{$}\end{x}<{$}`,
    `>\begin{x}$\end{x}<{$}`,
    `>{$}c¶<{$}`,
    `>{$}c\par<{$}`,
    `>{$}\begin{verbatim}\end{verbatim}<{$}`,
  )
  expect by_section(description).outcome().map(line => line.contains(": un")) == [true, true]
}

test "a column group's delimiter has to be its only broken one" {
  expect by_section(`>{$\mbox{$}}c<{$}`).outcome()
    == ["1:3: unclosed $", "1:10: unclosed $", "1:16: unclosed $"]
  expect by_section(`>{$a$ $}c<{\mbox{$b$}$}`).outcome() == ["a", "b"]
  expect by_section(`>{$\mbox{>{$}c<{$}}}c<{$}`).outcome().is_empty()
}

test "a broken double dollar is reported, and doesn't stop a pair" {
  expect by_section(`>{$$ $}c<{$}`).outcome() == ["1:3: unclosed $$"]
}

test "column groups pair across a whole display, but not into one" {
  expect by_section(`>{$}\[<{$}\]`).outcome() == [`<{$}`, "1:3: unclosed $", "1:9: unclosed $"]
  expect by_section(`>{$}{\[a\]}<{$}`).outcome() == ["a"]
}

// The test below writes descriptions from generated outlines. Without its `>` and `<`, each
// shows which delimiters are broken. A slow model then picks the pairs, by README.md's rule: the
// only broken delimiter of a `>` group pairs with the only one of a `<` group that comes next.

table Mark | source: Str {
  before   | ">"
  after    | "<"
  other    | "@"
  spaced   | "> "
  escaped  | `\<`
}

table Fragment | source: Str {
  dollar       | "$"
  open         | `\(`
  close        | `\)`
  math         | `\begin{math}`
  formula      | `\(y\)`
  word         | "c"
  row_break    | `\\`
  display      | `\[z\]`
  item         | `\item `
  par          | `\par `
}

type Delimiters = dollars | parentheses

type Part =
  | fragment(Fragment)
  | group(Mark, List<Part>)
  | environment(List<Part>)
  // These make pairs likely. Each is one group, or two with something between them.
  | half(Mark, Fragment)
  | column(Delimiters, List<Part>)
  | half_in_a_display(Mark)

// Braces or an environment, which take up the bytes `start..end`.
data Group { mark: Mark, start: Int, end: Int }

// Each group comes after those that it holds.
type Draft { source: Text = "", groups: List<Group> = [] }

fn Draft.enclose(edit self, mark: Mark, open: Str, parts: [Part], close: Str) {
  start = @source.size
  @source.add(open)
  for part in parts { @add(part) }
  @source.add(close)
  @groups.push(Group { mark, start, end: @source.size })
}

fn Draft.add(edit self, part: Part) {
  match part {
    :fragment(fragment) => @source.add(fragment.source)
    :group(mark, parts) => @enclose(mark, mark.source + `{`, parts, `}`)
    :environment(parts) => @enclose(:other, `\begin{tabular}`, parts, `\end{tabular}`)
    :half(mark, fragment) => @add(:group(mark, [:fragment(fragment)]))
    :column(pair, between) => {
      @add(:half(:before, if pair is :dollars { :dollar } else { :open }))
      for inner in between { @add(inner) }
      @add(:half(:after, if pair is :dollars { :dollar } else { :close }))
    }
    :half_in_a_display(mark) => @enclose(:other, `\[`, [:half(mark, :dollar)], `\]`)
  }
}

// The innermost group that holds the byte at `at`, unless it starts there.
fn Draft.around(self, at: Int) -> Group? {
  @groups.first_where(group => group.start < at < group.end)
}

fn Draft.only_one_in(self, group: Group, problems: [Problem]) -> Problem? {
  [only] = problems.filter(problem => {
    group.start < problem.location.offset < group.end
      and problem.delimiter is "$" | `\(` | `\)` | `\begin{math}`
  }) else return none

  if @around(only.location.offset) == group { only } else { none }
}

fn Draft.without_pairs(self, take problems: List<Problem>) -> List<Problem> {
  for at, second in @groups {
    first = @groups[..at].last_where(group => {
      group.mark is :before | :after and @around(group.start) == @around(second.start)
    }) else continue

    if first.mark is not :before or second.mark is not :after { continue }
    if @source[first.start..second.end].contains(`\par`) { continue }

    open = @only_one_in(first, problems) else continue
    close = @only_one_in(second, problems) else continue
    if "{open.delimiter}{close.delimiter}" is "$$" | `\(\)` {
      problems = problems.filter(problem => problem != open and problem != close)
    }
  }

  problems
}

fn unmarked(source: Str) -> Text { source.replace(">", "@").replace("<", "@") }

test "just the pairs in a description go unreported, and no formula changes" (outline: List<Part>) {
  var draft = Draft {}
  for part in outline { draft.add(part) }
  output = separate(draft.source, formula => "«{formula.source}»")
  plain = separate(unmarked(draft.source), formula => "«{formula.source}»")
  expect unmarked(output.text) == plain.text
  expect output.problems == draft.without_pairs(plain.problems)
}
