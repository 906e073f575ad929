// What happens at the limits that README.md lists, where the answer isn't LaTeX's.

import ./helpers { by_section }

test "a display environment between double dollars is the formula, and they're reported" {
  expect by_section(`$$\begin{align}a\end{align}$$ EQ`).outcome()
    == ["0.1", "0.2", "1:1: unclosed $$", "1:28: unclosed $$"]
}

test "a display that holds another is left as prose, and takes no number" {
  expect by_section(`\begin{equation}a\[b\]\end{equation} EQ`).outcome()
    == ["b", "0.1", `1:1: unclosed \begin{equation}`, `1:23: unopened \end{equation}`]
}

test "a loose end of a set in an inline formula is reported twice" {
  problem = `1:3: unopened \end{subequations}`
  expect by_section(`$a\end{subequations}$`).outcome() == [`a\end{subequations}`, problem, problem]
}

test "equations that LaTeX skips are numbered, and another package's display isn't" {
  article = `\iffalse EQ \fi \begin{IEEEeqnarray}{c}a\end{IEEEeqnarray} \end{document} EQ`
  expect by_section(article).outcome() == ["0.1", "0.2"]
}

test "a break in an aligned command starts a row, and a tag may repeat a number" {
  expect by_section(`\begin{gather}\aligned a\\b\endaligned\end{gather} \[c\tag{0.1}\]`).outcome()
    == ["0.1", "0.2", "0.1"]
}

test "column groups pair across a loose opener and a loose end of another kind" {
  expect by_section(`>{$}{\end{x}<{$}`).outcome().is_empty()
  expect by_section(`>{$}\begin{x}}<{$}`).outcome().is_empty()
  expect by_section(`>{$}{\]<{$}`).outcome() == [`1:6: unopened \]`]

  // The opener has to come first.
  expect by_section(`>{$}\end{x}{<{$}`).outcome() == ["1:3: unclosed $", "1:15: unclosed $"]
}
