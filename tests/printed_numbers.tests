// The numbers that rows print.

import /separator { Formula, Row, separate }
import ./helpers { expand, keep, show }

fn rows_in(article: Str) -> List<Row> {
  var given = List<Formula>()
  expect separate(expand(article), formula => keep(formula, edit given)).text == expand(article)
  given.flat_map(formula => formula.rows)
}

fn printed(article: Str) -> Text { rows_in(article).map(row => show(row.printed)).join(" ") }

test "a row prints its automatic number" {
  expect printed(`EQ \[a\] $b$ ¶ \begin{align}c\\d\notag\\e\end{align}`) == "(1) - (2) - (3)"
}

test "a row prints its first tag, in any display" {
  expect printed(`\[a\tag{$*_{1}$}\] $$b\tag*{[H]}\tag{2}$$ $c\tag{3}$ \tag{4}`) == `($*_{1}$) [H]`
  expect printed(`\begin{align}a\\b\notag\tag{P}\\{\tag{Q}}\\c\end{align}`) == "(1) (P) (Q) (2)"
  expect printed(`\begin{gather*}a\tag{A}\intertext{or}b\tag{B}\end{gather*}`) == "(A) (B)"
}

test "a tag prints as it was written" {
  text = each("", " é ", `\}`, `\{`, `a\\b`, `\tag{b}`, `\verb|}|`, "a%}\nb", `\begin{x}`)
  expect printed(`\[\tag{` + text + `}\]`) == "({text})"
}

test "white space and comments may stand before a tag's star and braces" {
  gap = each(" ", "\r\n\t", "%*\{x}\n %\n")
  expect printed("\\[\\tag{gap}\{a}\\] \\[\\tag{gap}*{gap}\{b}\\]") == "(a) b"
}

test "a tag with no braces prints nothing, and nor does a later one" {
  tag = each(`\tag`, `\tag 1`, `\tag*`, `\tag**{a}`, `\tag x{a}`, `\tag\tag{a}`, `\tag{a`)
  expect printed(`{\begin{align}` + tag + `\\b\end{align}} $$` + tag + `$$`) == "- (1) -"
}

test "a tag may have 200 bytes" {
  longest = each("é".repeat(100), `{}`.repeat(100))
  expect printed(`\[\tag{` + longest + `}\]`) == "({longest})"
  expect printed(`\begin{equation}\tag{x` + longest + `}\end{equation} EQ`) == "- (1)"
}

test "a tag doesn't count in a comment or in literal text" {
  hidden = each("%\\tag\{a}\n", `\verb|\tag{a}|`, `\url{\tag{a}}`, `\tagged{a}`)
  expect printed(`\[` + hidden + `\tag{b}\]`) == "(b)"
}
