# Reviews

## 2027-01-08, at e327b1c
**No bug found.** `EQ` stands for `\begin{equation}x\end{equation}`, and numbers are by section.

### What was tried
All of it went through a release build of the Rust crate.
- About 50 articles written by hand: the section counter's edges, alone and with appendices, sets and displays; tags and labels; touching dollars; literal text; Unicode and CR LF; and the gaps below.
- 100,000 articles built from known formulas and printed numbers, and each again with one inline closer left out at a time. No number moved, and a problem was always reported.
- 1.6 million random broken articles, whole and in random chunks, on four threads. None panicked. Prose, replacements, lines and columns were right, the table agreed with the rows, and chunking changed nothing.
- A renderer that calls the library, returns an error or panics, and a `Separator` that moves to another thread. An error leaves other articles alone, and memory stayed level over repeated errors.
- About 30 hostile articles of 8 MB. The slowest took under 5 s, and memory kept to README.md's figures. 30 MB of ordinary source took 0.9 s.

### Gaps, for the owner to decide
Each follows the written rules, but could hurt a published article.

These give **no report, and aren't in README.md's table of limits**:

| Input | What happens | What the author meant |
|-|-|-|
| `\section{A} EQ \begin{appendix}\section{B} EQ\end{appendix}`, or the same with `appendices` | 1.1 and 2.1 | 1.1 and A.1 |
| `\begin{align}a\nn\\b\end{align}`, where `\nn` is the author's macro for `\nonumber` | Two numbers, so later ones are too high | One number |
| `\begin{gather}\aligned a\\b\endaligned\end{gather}` | The same | One number |
| `Let $x be odd and $y be even.` | `x be odd and ` is a formula | Two unclosed formulas |
| TikZ's `\draw ($(a)+(b)$) -- (c);` | The coordinate is replaced as a formula | No formula |
| `\label[eq]{a}`, or a key that's broken over two lines | It's left out of the table | A label |
| `\begin{equation}x\tag1\end{equation}` | No printed number | 1 |
| `EQ \begin{equation}x\tag{0.1}\end{equation}` | 0.1 twice, as in the PDF | Probably two different numbers |
| `{\small \url{http://a and $x$ \[y\]}`, whose link lacks its `}` | Both formulas are hidden | Two formulas |
| `\end{document} EQ` | It's rendered and numbered | Nothing |

These give **no report, and are listed as limits**:
- `\section{A} EQ \setcounter{section}{0}\section{B} EQ` prints 1.1 and 1.2, which is NOTES.md's open question. An appendix made by hand, with `\renewcommand{\thesection}{\Alph{section}}` after the `\setcounter`, meets it too, and prints 1.2 for A.1.
- `\setcounter{equation}{0}`, `\iffalse EQ \fi` and `IEEEeqnarray` put later numbers out of step with the PDF.
- `\lstinline+5%+ EQ` loses the equation, and `\mintinline{sh}{$a $b}` gains a formula. So do two table cells that each hold `$$`.
- If lines end with a lone CR, the first `%` hides every later formula.

These are **reported**:
- Rows of an `align` that are put inside `\begin{comment}…\end{comment}` leave the whole display as prose, and later numbers drop.
- The sound column description `>{$}c<{$}` gets two reports.
- If a closing `$` stands alone on its line in a display's nested prose, deleting just the `$` leaves a blank line. The display is then lost, and later paragraphs' numbers drop. NOTES.md gives rules 3 and 12 only one exception, and this isn't it, though the blank line is a fault in itself.

### What's called proved
README.md said more than the claims do in three places:
- That prose is proved to be kept with a renderer in Rust. That holds for `push`. The release's verdict excepts a Rust closure from every claim of `finish`, `separate` and `separate_with_numbering`.
- That each broken delimiter is reported. No claim covers the problems that `separate` or `separate_with_numbering` returns. In a copy that dropped the last paragraph's problems, their claims were still proved, though 20 tests failed.
- That a closed display is always found, where a paragraph is the text between blank lines. `\[a \par b\]` isn't, and the claim leaves it out.

## 2027-01-08, second review, at 9caba8d
**No bug found.** `EQ` is as above, `⏎` is the end of a line, and numbers are by section.

### What was tried
All of it went through a release build of the Rust crate.
- A busy server: 100,000 articles open at once and pushed in turn (10 KB each), and 500 threads waiting in their renderers together. Memory stayed level over 80,000 short-lived threads, and over 800,000 articles that were dropped unfinished.
- Calls that are cut short. After a renderer's error, `push` and `finish` refuse. Under each of about 3,000 memory limits, a `push` or its retry gave the right answer or an error. Formulas nested 100,000 deep work on a 64 KB stack.
- Size: a 4.8 GB stream in 42 MB of memory, with every location right; a 2.2 GB line; an 8 MB paragraph pushed a byte at a time; 800,000 labels; and the order of 800,000 problems, with many ties.
- Replacements that are empty, 40 MB long or full of delimiters, and source with NUL, a form feed or a byte order mark.
- A search for slow input, in 30,000 articles of 200 KB that repeat random fragments. The 42 slowest took under a second each at 1.6 MB.
- 300,000 displays with and without `\\` before each `\intertext`, and 200,000 articles with random source and blank lines in verbatim blocks, in and after a set.
- About 100 articles written by hand, mostly with authors' idioms and text that resembles a command.

### More gaps, for the owner to decide
Each follows the written rules. The last column is from knowledge of LaTeX, since there was no TeX to run.

These give **no report, and aren't in README.md's table of limits**. The likeliest are first:

| Input | What happens | What the author meant |
|-|-|-|
| `\section{A} EQ {\renewcommand{\section}[2]{}} \section{B} EQ`, which is a way to hide a bibliography's heading | 1.1 and 3.1. Any mention of `\section` counts as one, as in `\let\oldsection\section` | 1.1 and 2.1 |
| `\begin{subequations}\begin{equation}x\tag{P}\end{equation}\end{subequations} EQ` | P and 0.1, as a ticket asked | P and 0.2, since LaTeX gives every set a number |
| `\section{A} EQ \input{two} \section{C} EQ`, where that file has a section | 1.1 and 2.1 | 1.1 and 3.1 |
| `\doi{10.1/a%3Cb} EQ`, or `\url%⏎{a%20b} EQ` | The equation is left as prose | A link, and an equation |
| fancyvrb's `\Verb!$a! and \Verb!$b!`, or two `$` in its `BVerbatim` | What's between the `$` is a formula | Literal text |
| `\begin{subequations} EQ \begin{figure}\caption{c}\label{f}\end{figure}\end{subequations}` | The table has `f` as 0.1 | A figure's label |
| `\begin{lstlisting}[caption={On $x$}]` | `$x$` is left as prose | A formula |
| `$\|\path\|$ and $\|y\|$`, where `\path` is the author's own symbol | One formula, with the prose in it | Two formulas |
| `\lstinline{$a \end $b}` | `a \end ` is a formula | Literal text |
| `{\tt \path{C:\a\} and $x$}` | `$x$` is left as prose | A formula |

These are **reported**:
- A heading, an `\item` or a theorem doesn't end a paragraph, so without blank lines an unclosed `$` reaches past one. In `Let $x be.⏎\section{B}⏎Now $y$ and $z$.`, the heading goes to the renderer inside a formula, and the `$` that's reported is the last one, in the next section.
- Macros that are defined in the body are read as source. In `\newcommand{\be}{\begin{equation}}\newcommand{\ee}{\end{equation}}`, the text `}\newcommand{\ee}{` is rendered as an equation, and uses up a number. Only its braces are reported.
