# Notes

## Rules that always hold
1. My prose comes out byte for byte as I wrote it, and each replacement stands exactly where its formula stood.
2. Nothing that I escaped, commented out or wrote in literal text opens a formula, and literal text hides none that follows it.
3. If I leave an inline formula unclosed, even beside an `\intertext` or in a link, no other paragraph changes, not even in its automatic numbers, printed numbers or keys. Nor does any formula after the next heading or item in the same braces or environment. README.md lists the two exceptions as limits: a missing closer can join a command to the text after it, or leave a blank line.
4. Automatic numbers run 1, 2, 3 without a gap or a repeat, and skip just the equations that I marked. A kind of display that has no numbers counts as a mark.
5. Apart from tags, printed numbers never repeat, and have no gap in their article, section or set. Sections with the same number count as one, and I'm told of each section that carries on from an earlier one.
6. My equations get the same numbers whether or not I write `\\` between an equation and the `\intertext` or `\shortintertext` after it.
7. A row's label has the same printed number in the table as the renderer was given for that row.
8. I'm told where each broken delimiter is, and a sound article has none. A sound column description gets no report, and a delimiter in it that has no partner does.
9. How the article was cut into chunks makes no difference.
10. No article, however broken, crashes or stalls the server.

## Other rules

### Paragraphs and formulas
- A paragraph ends at a line that has only spaces and tabs, at `\par`, and at a verbatim block. A line with a comment isn't blank.
- Dollar signs pair as in TeX, whatever the spacing, so `$5 and $6` has a formula. A missing one can mispair the others up to the next heading, item or paragraph, and the one that's reported is the one that's left over.
- White space and comments may stand between `\begin` or `\end` and its `{name}`, except at the end of a verbatim block. A comment can't split the name itself, or a `$$`.
- A formula in running text has to close in the braces or the environment that it opened in, and before the next `\[` display or display environment.
- A brace or an end of an environment that has no partner in its stretch of running text doesn't shield a formula from a heading or an item.
- A display that's never closed uses up no number, so later numbers move when the author mends it.
- A formula whose own delimiters pair is rendered and numbered even if something in it is broken, such as a brace. That is reported too. In prose, loose braces and environments other than `subequations` aren't reported.

### Literal text
- An address is the group in braces after `\url`, `\href`, `\nolinkurl` or `\lstinline`, and after any white space and `[options]`. `\path` has one only if the `{` comes straight after it, since TikZ's `\path` holds real formulas.
- An address runs to the matching brace, and `\{` and `\}` don't count. It's read as usual, and isn't reported, if one of these comes first: the end of the paragraph, an `\end` other than `\end{math}`, a `\url`, an `\href`, or its own command again with a `{` or `[` after it. Options are read the same way, up to their `]`.
- In an address, `\end` and `{math}` may have white space and comments between them, but no other `\end`.
- Fenced text stands between two `|` or two `!`. The first comes straight after `\url`, `\path`, `\lstinline` or the options of `\lstinline`. If its line doesn't close it, the command is reported, and the line is read as usual.
- A `\verb` that its line doesn't close, or whose fence is a backslash or isn't ASCII, is reported, and the line is read as usual. A verbatim block that never ends takes the rest of the article.

### Column descriptions
- In a column description, the commands `\>` and `\<` aren't a `>` or `<`. A `$$` isn't an inline delimiter, so a broken one is always reported, and doesn't stop a pair. A pair in a nested description isn't broken.
- A column group's delimiter has to stand directly in it, and a broken one in its nested braces keeps it from being the only one. So `>{\mbox{$}}c<{$}` has two reports, and `>{$\mbox{$}}c<{$}` has three.
- For a description's two groups, a display is an environment. They pair only if each brace or environment that opens between them ends there, and nothing else does. Any end counts for the latest opener, whatever its kind. So one loose brace or end parts them, but a loose opener and then a loose end of another kind don't.

### Rows
- A `\\` at the very end of an `align` starts one more numbered row, as in LaTeX.
- `\intertext` and `\shortintertext` end the row before them wherever a `\\` would, and nowhere else. They end no row that's still empty. The next row starts at the command's backslash.
- A row is still empty if it holds only white space, comments, earlier such commands with any braced prose, `\noalign` with its group in braces, the `*` and `[…]` straight after the `\\` before it, or the column count of `alignat`, `xalignat` or `xxalignat`. Anything else counts as an equation, even a lone `\notag` or `\label`, or a `*` or `[…]` after a space or a comment.
- Whether a row is empty is decided as if its `$`, `\(`, `\)`, `\begin{math}` and `\end{math}` weren't there.
- White space and comments may stand between `\noalign` and its group. It never ends a row.
- A column count is a group in braces, one digit or one command.
- `\notag`, `\nonumber` and `\tag` mark only the row that they stand in, even from inside a group or its prose.

### Sections and sets
- A `\section` with a title and no star stops an open set even when numbers run straight through. `\appendix` stops no set, and restarts no count until the next section.
- Sections, `\appendix`, `\setcounter{section}` and the ends of sets don't count inside a closed `\[` display or display environment. They count everywhere else that's read, including between `$$`, and in a display that's never closed.
- An end of a set that's loose inside an inline formula or a `$$` display is reported there like any loose group. If it has no partner in the article, it's reported again at the end.
- The first `\appendix` overrides a `\setcounter{section}{n}` before it without a report, and a later `\appendix` doesn't.
- Only spaces may stand around n, so a tab, a line's end or a comment in its braces gets the command reported as ignored. Its digits may start with zeros.
- The counter's name is exactly `{section}`. With `{ section }`, or a blank line before the name, the command is passed over without a report. With a blank line after the name, it has no value, and is reported.
- An ignored command's problem quotes it from `\setcounter` to the end of `{section}`.
- An unclosed set is reported at its `\begin`.

### Tags and labels
- White space and comments may stand before the star of `\tag`, and before the braces of `\tag` or `\label`. A blank line may not.
- Only a row's first `\tag` is read, even if it gives no printed number. It prints despite a `\notag`. Its braces have to close in its row, and one that's escaped, in a comment or in literal text doesn't count. `\tag{}` prints an empty number.
- A key may be empty, and its spaces are part of it.
- A label in an inline formula in prose, or in a display that's never closed, is read as one in prose. One in a display never stands for the set around it.
- A repeated label is listed each time that it finds a number. One that finds none is reported as unnumbered, and then as repeated.
- A label's problem quotes it from `\label` to its closing brace.
