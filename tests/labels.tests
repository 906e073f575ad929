// What each label stands for.

import /separator { Formula, separate }
import ./helpers { expand, keep, show }

// Each row's printed number, and then its keys in angle brackets.
fn rows_in(article: Str) -> Text {
  var given = List<Formula>()
  expect separate(expand(article), formula => keep(formula, edit given)).text == expand(article)
  rows = given.flat_map(formula => formula.rows)
  rows.map(row => show(row.printed) + row.keys.map(key => "<{key}>").join("")).join(" ")
}

test "a tagged row has its keys" {
  article = `\[a\tag{$*_{1}$}\label{eq:L^{p}}\] $$b\tag*{[H]}\tag{2}\label {h}\label{i}$$`
  expect rows_in(article) == `($*_{1}$)<eq:L^{p}> [H]<h><i>`
}

test "a label passes to its display's next row that prints a number" {
  article = `\begin{align}\label{a}x\notag\\y\label{b}\\z\label{c}\notag\end{align} \[w\label{d}\]`
  expect rows_in(article) == "- (1)<a><b> - -"
}

test "a label passes a tag that prints nothing, and stops at one that does" {
  expect rows_in(`\begin{align*}\label{a}\\\tag x\label{b}\\\tag{T}\\\label{c}\end{align*} EQ`)
    == "- - (T)<a><b> - (1)"
}

test "a label belongs to its row even from inside a group" {
  body = `\begin{split}\label{a}\\\text{$\label{b}$}\end{split}\intertext{\label{c}}x`
  expect rows_in(`\begin{align}` + body + `\end{align}`) == "(1)<a><b> (2)<c>"
}

test "a key is as it was written" {
  key = each("", " é b ", `{a}{{}}`, "a,b#~")
  gap = each("", " \r\n", "%\{x}\n")
  expect rows_in("\\[\\tag\{T}\\label{gap}\{{key}}\\]") == "(T)<{key}>"
}

test "any other label is ignored" {
  label = each(
    `\label a`,
    `\label*{a}`,
    `\label[a]{b}`,
    `\labels{a}`,
    `\label{{a}`,
    `\label{a\b}`,
    `\label{$a$}`,
    "\\label\{a%\n}",
    "\\label\{a\nb}",
    "%\\label\{a}\n",
    `\verb|\label{a}|`,
    `\url{\label{a}}`,
  )
  expect rows_in(`{\[\tag{T}` + label + `\]}`) == "(T)"
}
