// What each label stands for.

import /separator { Separator }
import ./helpers { by_section, expand, straight_through }

test "a tagged row has its keys" {
  article = `\[a\tag{$*_{1}$}\label{eq:L^{p}}\] $$b\tag*{[H]}\tag{2}\label {h}\label{i}$$`
  expect straight_through(article).printed() == `($*_{1}$)<eq:L^{p}> [H]<h><i>`
  expect straight_through(article).labels()
    == [`1:17: eq:L^{p} ($*_{1}$)`, "1:56: h [H]", "1:66: i [H]"]
  expect straight_through(article).problems().is_empty()
}

test "a label passes to its display's next row that prints a number" {
  article = `\begin{align}\label{a}x\notag\\y\label{b}\\z\label{c}\notag\end{align} \[w\label{d}\]`
  expect straight_through(article).printed() == "- (1)<a><b> - -"
  expect straight_through(article).labels() == ["1:14: a (1)", "1:33: b (1)"]
  expect straight_through(article).problems()
    == [`1:45: unnumbered \label{c}`, `1:75: unnumbered \label{d}`]
}

test "a label passes a tag that prints nothing, and stops at one that does" {
  article = `\begin{align*}\label{a}\\\tag x\label{b}\\\tag{T}\\\label{c}\end{align*} EQ`
  expect straight_through(article).printed() == "- - (T)<a><b> - (1)"
}

test "a label belongs to its row even from inside a group" {
  body = `\begin{split}\label{a}\\\text{$\label{b}$}\end{split}\intertext{\label{c}}x`
  expect straight_through(`\begin{align}` + body + `\end{align}`).printed() == "(1)<a><b> (2)<c>"
}

test "a key is as it was written" {
  key = each("", " é b ", `{a}{{}}`, "a,b#~")
  gap = each("", " \r\n", "%\{x}\n")
  expect straight_through("\\[\\tag\{T}\\label{gap}\{{key}}\\]").printed() == "(T)<{key}>"
}

test "a label that's malformed, in a comment or in literal text is ignored" {
  label = each(
    `\label a`,
    `\label*{a}`,
    `\label[a]{b}`,
    `\labels{a}`,
    `\label{{a}`,
    `\label{a\b}`,
    `\label{$a$}`,
    "\\label\{a%\n}",
    "\\label\{a\nb}",
    "%\\label\{a}\n",
    `\verb|\label{a}|`,
    `\url{\label{a}}`,
  )
  expect straight_through(`{\[\tag{T}` + label + `\]}`).printed() == "(T)"
  expect straight_through("« EQ {label} »").labels().is_empty()
}

test "a label in a set but outside its displays stands for the set" {
  article = `EQ «\label{s}\begin{align}a\label{a}\\b\notag\\c\tag{P}\\d\end{align} ¶ `
    + `\begin{equation}e\label{e}\end{equation}\label{t}» EQ`
  expect straight_through(article).printed() == "(1) (2a)<a> - (P) (2b) (2c)<e> (3)"
  expect straight_through(article).labels()
    == ["1:53: s (2)", "1:76: a (2a)", "3:19: e (2c)", "3:42: t (2)"]
  expect straight_through(article).problems().is_empty()
  expect straight_through(article).automatic_numbers() == "1 2 - - 3 4 5"
}

test "a label that isn't listed still makes a later one repeated" {
  article =
    `\label{k}\begin{equation}a\label{k}\end{equation} \verb|\label{k}\section| EQ %\label{k}`
  expect by_section(article).printed() == "(0.1)<k> (0.2)"
  expect by_section(article).labels() == ["1:27: k (0.1)"]
  expect by_section(article).problems() == [`1:27: repeated \label{k}`]
}

test "the problems of sets and labels are in the order of the source" {
  article = `\section{A}« EQ ¶ \section{B} EQ » «\label{g}\[y\]» EQ`
  expect by_section(article).printed() == "(1.1a) (2.1) - (2.2)"
  expect by_section(article).labels().is_empty()
  expect by_section(article).problems() == [
    `1:12: unclosed \begin{subequations}`,
    `3:46: unopened \end{subequations}`,
    `3:85: unnumbered \label{g}`,
  ]
}

test "a repeated label is still listed, or reported as unnumbered" {
  article = `«¶\[\tag{T}\label{k}\]¶$\label{k}$¶$$\label {k}$$ EQ»`
  expect straight_through(article).labels() == ["3:10: k (T)", "5:2: k (1)"]
  expect straight_through(article).problems()
    == [`5:2: repeated \label{k}`, `7:3: unnumbered \label {k}`, `7:3: repeated \label {k}`]
}

test "the table and the problems of sets and labels wait for the article's end" {
  var separator = Separator.with_numbering(:by_section)
  pushed = separator.push(expand(`»«\label{a}EQ»\label{a}¶`), formula => formula.source)
  expect pushed.labels.is_empty() and pushed.problems.is_empty()

  last = separator.finish(formula => formula.source)
  expect last.labels.map(label => label.printed.text) == ["0.1"]
  expect last.problems.map(problem => problem.flaw) == [:unopened, :repeated]
}
