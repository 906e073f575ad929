// What happens at the limits that README.md lists, where the answer isn't LaTeX's.

import ./helpers { outcome }

test "a display environment between double dollars is the formula, and they're reported" {
  expect outcome(`$$\begin{align}a\end{align}$$ EQ`)
    == ["0.1", "0.2", "1:1: unclosed $$", "1:28: unclosed $$"]
}

test "a display that holds another is left as prose, and takes no number" {
  expect outcome(`\begin{equation}a\[b\]\end{equation} EQ`)
    == ["b", "0.1", `1:1: unclosed \begin{equation}`, `1:23: unopened \end{equation}`]
}

test "a loose end of a set in an inline formula is reported twice" {
  problem = `1:3: unopened \end{subequations}`
  expect outcome(`$a\end{subequations}$`) == [`a\end{subequations}`, problem, problem]
}

test "equations that LaTeX skips are numbered, and another package's display isn't" {
  expect outcome(`\iffalse EQ \fi \begin{IEEEeqnarray}{c}a\end{IEEEeqnarray} \end{document} EQ`)
    == ["0.1", "0.2"]
}

test "a break in an aligned command starts a row, and a tag may repeat a number" {
  expect outcome(`\begin{gather}\aligned a\\b\endaligned\end{gather} \[c\tag{0.1}\]`)
    == ["0.1", "0.2", "0.1"]
}

test "column groups pair across a loose opener and a loose end of another kind" {
  expect outcome(`>{$}{\end{x}<{$}`).is_empty()
  expect outcome(`>{$}\begin{x}}<{$}`).is_empty()
  expect outcome(`>{$}{\]<{$}`) == [`1:6: unopened \]`]

  // The opener has to come first.
  expect outcome(`>{$}\end{x}{<{$}`) == ["1:3: unclosed $", "1:15: unclosed $"]
}
