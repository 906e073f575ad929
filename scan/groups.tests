import ./tokens { tokenize }

// Where each loose end of a group starts.
fn loose_at(text: Str) -> List<Int> { balance(tokenize(text)).loose.map(token => Int(token.start)) }

test loose_at {
  `{a{b}}\begin{x}{}\end{x}` => []
  `{a{b}`                    => [0]
  `}{`                       => [0, 1]
  `\begin{x}\end{y}`         => [0, 9]
  `{\begin{x}{\end{x}}`      => [10]
  `{\begin{x}}\end{x}}`      => [10]
  `$\(\[\begin{align}`       => []
}

test "a loose brace is left out of the tokens" {
  expect balance(tokenize(`{${}`)).tokens.map(token => token.start) == [1, 2, 3]
}
