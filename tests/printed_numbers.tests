// The numbers that rows print.

import /separator { separate }
import ./helpers { by_section, expand, show, straight_through }

test "a row prints its automatic number" {
  expect straight_through(`EQ \[a\] $b$ ¶ \begin{align}c\\d\notag\\e\end{align}`).printed()
    == "(1) - (2) - (3)"
}

test "a row prints its first tag, in any display" {
  expect straight_through(`\[a\tag{$*_{1}$}\] $$b\tag*{[H]}\tag{2}$$ $c\tag{3}$ \tag{4}`).printed()
    == `($*_{1}$) [H]`
  expect straight_through(`\begin{align}a\\b\notag\tag{P}\\{\tag{Q}}\\c\end{align}`).printed()
    == "(1) (P) (Q) (2)"
  expect straight_through(`\begin{gather*}a\tag{A}\intertext{or}b\tag{B}\end{gather*}`).printed()
    == "(A) (B)"
}

test "a tag prints as it was written" {
  text = each("", " é ", `\}`, `\{`, `a\\b`, `\tag{b}`, `\verb|}|`, "a%}\nb", `\begin{x}`)
  expect straight_through(`\[\tag{` + text + `}\]`).printed() == "({text})"
}

test "white space and comments may stand before a tag's star and braces" {
  gap = each(" ", "\r\n\t", "%*\{x}\n %\n")
  expect straight_through("\\[\\tag{gap}\{a}\\] \\[\\tag{gap}*{gap}\{b}\\]").printed() == "(a) b"
}

test "a tag with no braces prints nothing, and nor does a later one" {
  tag = each(`\tag`, `\tag 1`, `\tag*`, `\tag**{a}`, `\tag x{a}`, `\tag\tag{a}`, `\tag{a`)
  expect straight_through(`{\begin{align}` + tag + `\\b\end{align}} $$` + tag + `$$`).printed()
    == "- (1) -"
}

test "a tag may have 200 bytes" {
  longest = each("é".repeat(100), `{}`.repeat(100))
  expect straight_through(`\[\tag{` + longest + `}\]`).printed() == "({longest})"
  expect straight_through(`\begin{equation}\tag{x` + longest + `}\end{equation} EQ`).printed()
    == "- (1)"
}

test "a tag doesn't count in a comment or in literal text" {
  hidden = each("%\\tag\{a}\n", `\verb|\tag{a}|`, `\url{\tag{a}}`, `\tagged{a}`)
  expect straight_through(`\[` + hidden + `\tag{b}\]`).printed() == "(b)"
}

test "each section without a star restarts the count, if numbers run by section" {
  article = `EQ \section{A} EQ \section*{B}\subsection{C} ¶ EQ \section{D}\section[F]{F} EQ`
  expect by_section(article).printed() == "(0.1) (1.1) (1.2) (3.1)"
  expect by_section(article).automatic_numbers() == "1 2 3 4"
  expect straight_through(article).printed() == "(1) (2) (3) (4)"
}

test "numbers run straight through unless the caller chooses" {
  output = separate(expand(`\section{A} EQ`), formula => show(formula.rows[0].printed))
  expect output.text == `\section{A} (1)`
}

test "the sections after the first appendix command are lettered" {
  article = `\section{F} EQ \appendix EQ ¶ \section{G} EQ \appendix\section{H} EQ`
  expect by_section(article).printed() == "(1.1) (1.2) (A.1) (B.1)"
  expect by_section(`\appendix` + `\section{A}`.repeat(26) + `EQ \section{B} EQ`).printed()
    == "(Z.1) (AA.1)"
}

test "sections are lettered after the start of an appendix environment, even once it has ended" {
  expect by_section(`\section{A} EQ \begin{appendix}\section{B} EQ\end{appendix}`).outcome()
    == ["1.1", "A.1"]

  article = `\section{A} EQ \begin{appendices}\section{B} EQ ¶ \section{C} EQ \end{appendices} `
    + `\begin{appendix}\section{D} EQ \end{appendix}`
  expect by_section(article).outcome() == ["1.1", "A.1", "B.1", "C.1"]
  expect straight_through(article).outcome() == ["1", "2", "3", "4"]
}

test "an appendix environment is still a group" {
  expect by_section(`\begin{appendix}$a\end{appendix} $b$`).outcome() == ["b", "1:17: unclosed $"]
}

test "white space and comments may stand before a section's star" {
  gap = each(" ", "\r\n\t", "%*\n %\n")
  expect by_section("\\section{gap}*\{A} EQ \\section{gap}\{B} EQ").printed() == "(0.1) (1.1)"
}

test "a mention of the section command takes no number" {
  expect by_section(`\section{A} EQ {\renewcommand{\section}[2]{}} \section{B} EQ`).outcome()
    == ["1.1", "2.1"]
}

test "a mention of the section command stops no set" {
  article = `\let\old\section⏎\section{A} « EQ {\renewcommand{\section}[2]{}} EQ » `
    + `\section %c⏎ [B]{B} EQ`
  expect by_section(article).outcome() == ["1.1a", "1.1b", "2.1"]
  expect straight_through(article).outcome() == ["1a", "1b", "2"]
}

test "a mention of the section command that a brace follows can't be told from a section" {
  expect by_section(`\renewcommand\section{} \section{A} EQ`).outcome() == ["2.1"]
}

test "sections don't count in a comment, in literal text or in a display" {
  (open, close) = each(
    ("%", "\n"),
    (`\verb|`, "|"),
    (`\url{`, `}`),
    (`\begin{verbatim}¶`, `¶\end{verbatim}`),
    (`\[`, `\]`),
    (`\begin{align*}\text{$`, `$}\end{align*}`),
  )
  article = open + `\section{A}\appendix` + close + ` \section{B} EQ`
  expect by_section(article).printed().ends_with("(1.1)")
}

test "sections count between running-text delimiters, and in a broken display" {
  (open, close) =
    each(("$", "$"), ("$$", "$$"), (`\(`, `\)`), (`\begin{math}`, `\end{math}`), (`\[`, ""))
  expect by_section(open + `\appendix\section{A}` + close + " EQ").printed().ends_with("(A.1)")
}

test "an unclosed formula hides no section" {
  broken = `Let $x \section{A} and $y$. ¶ EQ`
  expect by_section(broken).printed() == "(1.1)"
  expect by_section(`Let $x$ \section{A} and $y$. ¶ EQ`).printed() == "(1.1)"
  expect straight_through(broken).problems() == ["1:5: unclosed $"]
}

test "a set takes one number, and letters its rows" {
  article = `EQ \section{A} EQ \section*{B}\subsection{C} EQ \section{D}\section[F]{F} « EQ EQ » `
    + `\appendix EQ \section{G} EQ \appendix\section{H} EQ`
  expect by_section(article).printed() == "(0.1) (1.1) (1.2) (3.1a) (3.1b) (3.2) (A.1) (B.1)"
  expect straight_through(article).printed() == "(1) (2) (3) (4a) (4b) (5) (6) (7)"
  expect straight_through(article).problems().is_empty()
}

test "a set's letters go on past z" {
  letters = "abcdefghijklmnopqrstuvwxyz".char_list().map(letter => "(1{letter}) ").join("")
  article = "«" + "EQ".repeat(28) + "»"
  expect straight_through(article).printed() == letters + "(1aa) (1ab)"
  expect straight_through(article).problems().is_empty()
}

test "a set with no automatic number takes none" {
  expect straight_through(`«» «\[a\tag{T}\]» «EQ ¶ \section*{A}\appendix EQ»«EQ»`).printed()
    == "(T) (1a) (1b) (2a)"
}

test "an open set stops at the next set, section or the article's end" {
  article = `« EQ ¶« EQ ¶\section{A} EQ ¶» ¶« EQ`
  expect straight_through(article).printed() == "(1a) (2a) (3) (4a)"
  expect straight_through(article).problems() == [
    `1:1: unclosed \begin{subequations}`,
    `3:1: unclosed \begin{subequations}`,
    `7:1: unopened \end{subequations}`,
    `9:1: unclosed \begin{subequations}`,
  ]
}

test "the ends of a set count between dollar signs, but not in a display" {
  expect straight_through(`\[«\] EQ $«$ EQ \[»\] EQ $$»$$ EQ`).printed()
    == "- (1) (2a) - (2b) - (3)"
}

test "a broken set is reported after every other broken delimiter" {
  expect straight_through(`»¶$¶\begin{verbatim}`).problems()
    == ["3:1: unclosed $", `5:1: unclosed \begin{verbatim}`, `1:1: unopened \end{subequations}`]
}
