// The text of each token, with spaces between them.
fn marks(text: Str) -> Text {
  tokenize(text).map(token => text[token.start..token.end]).join(" ")
}

fn kinds(text: Str) -> List<Kind> { tokenize(text).map(token => token.kind) }

test marks {
  ""                             => ""
  `é $x^{2}$ \(y\) \[z\] $$`     => `$ { } $ \( \) \[ \] $ $`
  `\par \parbox \partial`        => `\par`
  `\begin {cases} \end{cases}`   => `\begin {cases} \end{cases}`
  `\beginning{x} \begin{a$ \end` => `{ } { $`
}

test "a backslash escapes the one character after it" {
  expect marks(`\$ \% \{ \} \é $`) == "$"
  expect marks(`\\$`) == `\\ $`
  expect marks(`\\\$`) == `\\`
  expect marks(`a \\[2pt] b`) == `\\`
  expect marks(`\`) == ""
}

test "a comment hides the rest of its line" {
  expect marks("a % $ \\[ \\\n$") == "$"
  expect marks(`\\% $`) == `\\`
}

test "an environment is known by its whole name" {
  starred = MathEnvironment { family: :align, is_starred: true }
  expect kinds(`\begin{align*}`) == [:open(:math(starred))]
  expect kinds(`\end{aligned}`) == [:close(:environment("aligned"))]
  expect kinds(`\end{align**}`) == [:close(:environment("align**"))]
}
