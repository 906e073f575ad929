// A column's description, as in `>{$}c<{$}`, opens mathematics in one group and closes it in
// another.

import ./helpers { outcome }

test "a sound column description has no formula and no problem" {
  expect outcome(`\begin{tabular}{>{$}c<{$}} a \end{tabular}`).is_empty()

  columns = `>{$}c<{$}|>{$\displaystyle}p{2cm}<{$}>{\(}l<{\)}`
  expect outcome(`\begin{tabular}{` + columns + `} a & $b$ \end{tabular}`) == ["b"]
}

test "it may stand in a formula" {
  (open, close) = each((`\[`, `\]`), ("$", "$"), ("$$", "$$"))
  array = `\begin{array}{>{$}l<{$}} a \end{array}`
  expect outcome(open + array + close) == [array]
}

test "a delimiter in it that has no partner is reported" {
  expect outcome(`\begin{tabular}{>{$}c>{$}c<{$}} a \end{tabular}`) == ["1:19: unclosed $"]
  expect outcome(`>{$}c<{$}<{$}`) == ["1:12: unclosed $"]
}

test "so are two that aren't partners" {
  description = each(
    `<{$}c>{$}`,
    `>{$}c<{\)}`,
    `>{\)}c<{\(}`,
    `>{\(}c<{\(}`,
    `>{$$}c<{$$}`,
    `>{\begin{math}}c<{\end{math}}`,
    `>{$}>{\bfseries}c<{$}`,
    `> {$}c<{$}`,
    `\>{$}c\<{$}`,
    `>{\mbox{$}}c<{$}`,
    `{>{$}}c<{$}`,
    `>{$}\begin{x}<{$}\end{x}`,
    `>{$}\end{x}<{$}`,
    `>\begin{x}$\end{x}<{$}`,
    `>{$}c¶<{$}`,
    `>{$}c\par<{$}`,
    `>{$}\begin{verbatim}\end{verbatim}<{$}`,
  )
  expect outcome(description).map(line => line.contains(": un")) == [true, true]
}

test "a group's delimiter has to be its only broken one" {
  expect outcome(`>{$\mbox{$}}c<{$}`) == ["1:3: unclosed $", "1:10: unclosed $", "1:16: unclosed $"]
  expect outcome(`>{$a$ $}c<{\mbox{$b$}$}`) == ["a", "b"]
  expect outcome(`>{$\mbox{>{$}c<{$}}}c<{$}`).is_empty()
}

test "a display is an environment of its own, and doesn't end the paragraph" {
  expect outcome(`>{$}\[<{$}\]`) == [`<{$}`, "1:3: unclosed $", "1:9: unclosed $"]
  expect outcome(`>{$}{\[a\]}<{$}`) == ["a"]
}
