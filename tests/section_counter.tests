// How `\setcounter{section}` changes the numbers that rows print.

import ./helpers { by_section, straight_through, wrapped }

test "an introduction may be Section 0" {
  article = `\setcounter{section}{-1}\section{A} \begin{equation}x\label{a}\end{equation} EQ ¶ `
    + `\section{B} EQ`
  expect by_section(article).outcome() == ["0.1", "0.2", "1.1"]
  expect by_section(article).labels() == ["1:54: a (0.1)"]
  expect straight_through(article).outcome() == ["1", "2", "3"]
}

test "the counter waits for the next section without a star, and stops no set" {
  article = `\section{A} « EQ \setcounter{section}{5} EQ » ¶ `
    + `\section*{B} EQ \section{C} EQ \section{D} EQ`
  expect by_section(article).outcome() == ["1.1a", "1.1b", "1.2", "6.1", "7.1"]
  expect by_section(article).automatic_numbers() == "1 2 3 4 5"
}

test "the first appendix command starts at A, and then the counter counts letters" {
  article = `\setcounter{section}{7}\appendix\section{A} EQ `
    + `\setcounter{section}{25}\section{B} EQ \section{C} EQ`
  expect by_section(article).outcome() == ["A.1", "Z.1", "AA.1"]
  expect by_section(`\setcounter{section}{-1}\appendix\section{A} EQ`).outcome() == ["A.1"]
  expect by_section(`\appendix\setcounter{section}{2} EQ \appendix\section{A} EQ`).outcome()
    == ["0.1", "C.1"]
}

test "the last setting of the counter before a section wins" {
  article = `\setcounter{section}{3}\setcounter {section} %c` + "\n" + ` { 8 }\section{A} EQ`
  expect by_section(article).outcome() == ["9.1"]
}

test "a value of the counter is -1 or up to three digits, with any spaces around it" {
  (value, printed) = each(("  -1 ", "0.1"), ("0", "1.1"), ("010", "11.1"), ("999", "1000.1"))
  expect by_section(`\setcounter{section}{` + value + `}\section{A} EQ`).outcome() == [printed]
}

test "white space and comments may stand before the counter's name and its value" {
  gap = each(" ", "\r\n\t", "%\{x}\n %\n")
  expect by_section(`\setcounter` + gap + `{section}` + gap + `{4}\section{A} EQ`).outcome()
    == ["5.1"]
}

test "counters other than the section's are passed over" {
  article = `\verb|\setcounter{section}{4}| \setcounter{subsection}{4}\section{A}`
    + `\setcounter{equation}{4} EQ %\setcounter{section}{x}`
  expect by_section(article).outcome() == ["1.1"]
}

test "a command that doesn't name the section counter is passed over" {
  command = each(
    `\setcounter`,
    `\setcounter{sections}`,
    `\setcounter{ section }`,
    `\setcounter¶{section}`,
    `\setcounters{section}`,
    `\\setcounter{section}`,
    `\addtocounter{section}`,
  )
  expect by_section(command + `{4}\section{A} EQ`).outcome() == ["1.1"]
}

test "the section counter isn't set in a comment or in literal text" {
  (open, close) = each(("%", "\n"), (`\url{`, `}`), (`\begin{verbatim}¶`, `¶\end{verbatim}`))
  commands = `\setcounter{section}{4}\setcounter{section}{x}`
  expect by_section(open + commands + close + `\section{A} EQ`).outcome() == ["1.1"]
}

test "the section counter isn't set in a display" {
  commands = `\setcounter{section}{4}\setcounter{section}{x}`
  expect by_section(`\[` + commands + `\]\section{A} EQ`).outcome() == [commands, "1.1"]

  body = `\text{$` + commands + `$}`
  expect by_section(wrapped("align*", body) + `\section{A} EQ`).outcome() == [body, "1.1"]
}

test "the section counter is set between running-text delimiters" {
  (open, close) = each(("$", "$"), ("$$", "$$"), (`\(`, `\)`), (`\begin{math}`, `\end{math}`))
  command = `\setcounter{section}{4}`
  expect by_section(open + command + close + `\section{A} EQ`).outcome() == [command, "5.1"]
}

test "an unclosed formula doesn't hide a setting of the counter" {
  open = each("$", `\(`, `\[`)
  expect by_section(open + `\setcounter{section}{4} ¶ \section{A} EQ`).outcome()
    == ["5.1", "1:1: unclosed {open}"]
}

test "the counter may go back to a section that has no equations" {
  article = `\setcounter{section}{5}\section{A} EQ \setcounter{section}{1}\section{B} EQ`
  expect by_section(article).outcome() == ["6.1", "2.1"]
  expect by_section(`\section{A}\section{B} EQ \setcounter{section}{0}\section{C} EQ`).outcome()
    == ["2.1", "1.1"]
  expect by_section(`\section{A} EQ \setcounter{section}{0}\section{B}\section{C} EQ`).outcome()
    == ["1.1", "2.1"]
}

test "a section whose number has had equations carries on from them, and is reported" {
  expect by_section(`\section{A} EQ \setcounter{section}{0}\section{B} EQ`).outcome()
    == ["1.1", "1.2", `1:68: repeated \section`]
  expect by_section(`EQ \setcounter{section}{-1}\section{A} EQ \section{B} EQ`).outcome()
    == ["0.1", "0.2", "1.1", `1:57: repeated \section`]

  article = `\section{A} EQ EQ \appendix\section{B} EQ \setcounter{section}{0}\section{C} EQ`
  expect by_section(article).outcome() == ["1.1", "1.2", "A.1", "A.2", `1:153: repeated \section`]
}

test "a repeated section is reported once, and only by section and if it has an automatic number" {
  article = `\section{A} EQ \setcounter{section}{0}\section{B} EQ EQ `
    + `\setcounter{section}{0}\section{C} \[y\]`
  expect by_section(article).outcome() == ["1.1", "1.2", "1.3", "y", `1:68: repeated \section`]
  expect straight_through(article).outcome() == ["1", "2", "3", "y"]
  expect by_section(`\section{A}\section{B}\setcounter{section}{0}\section{C} EQ`).outcome()
    == ["1.1"]
}

test "a repeated section is reported after the broken delimiters, and among the sets and labels" {
  article = `EQ «\label{a}¶\setcounter{section}{-1}¶\section %⏎{A}¶\label{a}¶$¶EQ`
  expect by_section(article).outcome() == [
    "0.1",
    "0.2",
    "10:1: unclosed $",
    `1:33: unclosed \begin{subequations}`,
    `1:53: unnumbered \label{a}`,
    `5:1: repeated \section`,
    `8:1: repeated \label{a}`,
  ]
}

test "a section that counts up to a number with equations carries on from them, and is reported" {
  article = `\setcounter{section}{2}\section{A} EQ ¶ \setcounter{section}{1}`
    + `\section{B} EQ \section{C} EQ \section{D} EQ`
  expect by_section(article).outcome() == ["3.1", "2.1", "3.2", "4.1", `3:69: repeated \section`]
}

test "sets in sections with the same number take different numbers" {
  article = `\section{A} «\label{a} EQ EQ» \setcounter{section}{0}\section{B} «\label{b} EQ» EQ`
  expect by_section(article).outcome()
    == ["1.1a", "1.1b", "1.2a", "1.3", `1:148: repeated \section`]
  expect by_section(article).labels() == ["1:33: a (1.1)", "1:180: b (1.2)"]
}

test "a command that can't be followed is reported, unless numbers run straight through" {
  article =
    `\setcounter{section}{\value{part}}\section{A} EQ ` + `\setcounter{section}{1000}\section{B} EQ`
  expect by_section(article).outcome()
    == ["1.1", "2.1", `1:1: ignored \setcounter{section}`, `1:79: ignored \setcounter{section}`]
  expect straight_through(article).outcome() == ["1", "2"]
}

test "a command with any other value, or with none, leaves an earlier one in force" {
  value = each(
    "",
    " 4",
    "¶\{4}",
    "%\n\n\{4}",
    `*{4}`,
    `{}`,
    `{ }`,
    `{4`,
    `{4¶}`,
    `{{4}}`,
    `{-}`,
    `{-0}`,
    `{-2}`,
    `{-01}`,
    `{- 1}`,
    `{+4}`,
    `{4-}`,
    `{1 2}`,
    `{0004}`,
    `{4.0}`,
    `{٤}`,
    "\{\t4}",
    "\{4\n}",
    "\{4%\n}",
    `{99999999999999999999}`,
  )

  article = `\setcounter{section}{7}\setcounter{section}` + value + `\section{A} EQ`
  expect by_section(article).outcome() == ["8.1", `1:24: ignored \setcounter{section}`]
}

test "no letter comes before A" {
  expect by_section(`\label{k}\appendix\setcounter{section}{-1}\label{k}\section{A} EQ`).outcome()
    == ["A.1", `1:19: ignored \setcounter{section}`, `1:43: repeated \label{k}`]

  article = `\appendix\setcounter{section}{2}\setcounter{section}{-1}\section{A} EQ`
  expect by_section(article).outcome() == ["C.1", `1:33: ignored \setcounter{section}`]
}

test "an ignored command is reported after the broken delimiters, and among the sets" {
  expect by_section(`«¶\setcounter {section}¶$¶\section{A}¶»¶\setcounter{section}`).outcome() == [
    "5:1: unclosed $",
    `1:1: unclosed \begin{subequations}`,
    `3:1: ignored \setcounter {section}`,
    `9:1: unopened \end{subequations}`,
    `11:1: ignored \setcounter{section}`,
  ]
}

test "an ignored command's value hides nothing" {
  expect by_section(`\setcounter{section}{\section{A} EQ}`).outcome()
    == ["1.1", `1:1: ignored \setcounter{section}`]
}
