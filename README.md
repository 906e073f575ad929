# Formula and prose separator

This library is for a Rust publishing server that has its own formula renderer. You push an article's source in chunks, and the library reads it as LaTeX with amsmath. It hands each formula to your renderer, with its equation numbers, and returns the article with your replacements in place. It also tells you where each broken delimiter is, and which number each label stands for.

- To use it, read [Try it](#try-it) and [Call it from Rust](#call-it-from-rust).
- To edit an article for it, read [How an article is read](#how-an-article-is-read), [Problems](#problems) and [Limits](#limits).
- To judge it, read [What's proved](#whats-proved) and [What's only tested](#whats-only-tested).
- To change it, start at [Working on the library](#working-on-the-library).

## Try it
You need `stet` and `cargo`. Run these commands in this folder. The first proves the library and builds it as a crate, which takes a few minutes. The second gives a short article to the small caller in hosts/rust/.

```sh
stet release separator.stet --lib rust -o dist/rust
printf '%s\n' 'Pay \$5 if $x<1$.' '\begin{equation} y \end{equation} Let $z be odd.' |
  cargo run --quiet --release --manifest-path hosts/rust/Cargo.toml
```

The caller prints the article with its two formulas replaced:

```text
Pay \$5 if <span class="math">x&lt;1</span>.
<div class="math">y (1)</div> Let $z be odd.
```

The last `$` is never closed, so the caller also prints `2:39: unclosed $` to standard error, and exits with 1. Add `-- --by-section` to number the equations by section, or `-- --labels` to print the table of labels after the article. You can give both options after one `--`.

## Call it from Rust
Add `stet_separator = { path = "dist/rust" }` to your dependencies, and use one `Separator` for each article.

```rust
use stet_separator::{stet::BoxError, Formula, Separator};

fn render(formula: Formula) -> Result<String, BoxError> {
    let printed = formula.rows.into_iter().filter_map(|row| row.printed);
    let numbers: Vec<String> = printed.map(|number| number.text).collect();
    Ok(format!("[{} {numbers:?}]", formula.body))
}

fn main() -> Result<(), Box<dyn std::error::Error>> {
    let mut separator = Separator::new()?;
    let mut outputs = Vec::new();
    for chunk in ["If $a", "$,\n\nthen \\begin{align}b\\\\c\\end{al", "ign}."] {
        outputs.push(separator.push(chunk, render)?);
    }
    outputs.push(separator.finish(render)?);

    for output in outputs {
        print!("{}", output.text); // If [a []], … then [b\\c ["1", "2"]].
        for problem in output.problems {
            eprintln!("{problem}");
        }
    }
    Ok(())
}
```

- `push` returns the paragraphs that its chunk completes, so output is held back until a blank line. `finish` returns the last paragraph, and `separate(article, render)` does a whole article at once.
- A chunk is a `&str`, so read by lines if your source is bytes.
- A `Formula` has its `source`, `body`, `style`, `environment`, `rows` and `location`. A location is a byte offset, a line and a column.
- A `Row` has its automatic `number`, its `printed` number and the `keys` of its labels. A printed number is a `text` without parentheses. If it `is_bare`, add none.
- `Separator::new` and `separate` number the equations straight through. For `2.1`, `2.2`, use `Separator::with_numbering(Numbering::BySection)` or `separate_with_numbering(article, Numbering::BySection, render)`.
- If your renderer returns an error, the article ends there. To carry on, return `formula.source` or a placeholder.
- Prose isn't escaped for HTML, or changed in any other way.

### Resolve a reference
`\eqref` is prose, so it comes out unchanged. It may name an equation that hasn't been read yet, so hold the page until the article ends. The `labels` that `finish` or `separate` returns are the whole table, in source order. Each has its `key`, its `printed` number and the `location` of its `\label`.

```rust
use stet_separator::{separate_with_numbering, Numbering};

fn main() -> Result<(), Box<dyn std::error::Error>> {
    let article = r"\section{A} See \eqref{sum}. \begin{equation}a+b\label{sum}\end{equation}";
    let output = separate_with_numbering(article, Numbering::BySection, |formula| Ok(formula.body))?;

    let mut page = output.text;
    for label in output.labels {
        let number = label.printed.text;
        let shown = if label.printed.is_bare { number } else { format!("({number})") };
        page = page.replace(&format!(r"\eqref{{{}}}", label.key), &shown);
    }
    print!("{page}"); // \section{A} See (1.1). a+b\label{sum}
    Ok(())
}
```

That reads the page once for each label, so for a long article, look each `\eqref` up in a map. Keys and tags are the author's own source, so escape or render them before they go in a page.

### Memory and speed
Memory grows with the longest paragraph, by up to about 225 bytes for each byte if it's nothing but broken delimiters or empty rows. Labels, sets, sections with equations and ignored commands are kept until the article ends, at up to about 130 bytes for each of theirs. There's no limit on either, so limit the size of an article that you don't trust. Ordinary source goes through at about 40 MB a second.

## How an article is read
These are the main rules, and NOTES.md has the finer ones. Macros aren't expanded or run, so push the article's body without its preamble.

### Formulas
| Source | Style | Numbers |
|-|-|-|
| `$…$`, `\(…\)`, `math` | inline | none |
| `$$…$$`, `\[…\]`, `displaymath`, and the starred forms of those below | display | none |
| `equation`, `multline` | display | one |
| `align`, `alignat`, `xalignat`, `flalign`, `gather`, `eqnarray` | display | one for each row |
| `xxalignat`, which has rows and no starred form | display | none |

An *inline delimiter* is one of those in the first row, so `$$` isn't one. An inline formula in nested prose, as in `$a \text{ if $b$}$`, is part of the outer one. A formula has to close in its paragraph, or it's reported and left as prose.

An inline formula or a `$$` display also has to close before the next `\section`, `\subsection`, `\subsubsection`, `\paragraph`, `\item` or `\bibitem` in the same braces or environment as its opener, whatever follows that command. Pairing starts afresh there. These commands end no other display, and release no output.

### Literal text
Nothing in literal text opens a formula or hides one. That's the text of `\verb`, `\lstinline`, `\url`, `\nolinkurl` and `\path`, the address of `\href`, and any verbatim block. A verbatim block is one of the environments `verbatim`, `verbatim*`, `Verbatim`, `Verbatim*`, `lstlisting`, `minted` and `comment`.

### Column descriptions
A column description such as `>{$}c<{$}` isn't reported. Take the groups in braces that come straight after a `>` or `<`, in one paragraph and the same outer braces or environment. If a `>` group's only broken inline delimiter is a `$`, and the next such group is a `<` group whose only one is a `$`, the two are a pair. So are `\(` and then `\)`. They make no formula, and don't make the cells formulas. This is the one exception to every delimiter being in a formula or reported.

### Rows and tags
Each equation of a display is a *row*. A row ends at `\\`, or at an `\intertext` or `\shortintertext` that follows an equation. That command and its prose are part of the next row.

A row's *automatic number* counts 1, 2, 3 through the whole article. `\nonumber`, `\notag` and `\tag` keep their own row from getting one.

Its *printed number* is what a reader sees. A row with an automatic number prints `1`, `2` if numbers run straight through, or `0.1`, `1.1` if they run by section. A row with a `\tag` prints what's in its first tag's braces, if that's at most 200 bytes.

### Sets
A `subequations` environment is a *set*. It takes one number at its first automatically numbered row, and those rows print `2a`, `2b`. A set that's still open at the next set, the next section or the article's end stops there, and is reported.

### Sections and appendices
A `\section` takes a number and stops a set only if `{` or `[` comes next, after any white space and comments but no blank line. So one with a star doesn't, and nor does a mention such as `\let\old\section`.

By section, the sections after `\appendix` are lettered, so their rows print `A.1`, `B.1`. `\begin{appendix}` and `\begin{appendices}` count as that command, wherever it would.

By section, `\setcounter{section}{n}` gives the next section the number n + 1, and later sections go on from there. Equations before that section aren't affected. The command counts wherever a `\section` would, and stops no set.
- n is `-1`, or one to three digits, with any spaces around it. White space and comments may stand before either pair of braces, but a blank line may not.
- The first `\appendix` still makes the next section A. After it, n counts letters, so 2 makes the next section C, and -1 can't be followed.
- A command that can't be followed, such as one with any other value or with none, is reported as ignored. Of several before a section, the last that can be followed wins.
- Other counters are passed over without a report, and so is this one when numbers run straight through.
- A section whose number has already had equations carries on from them, and is reported as repeated. Equations before the first section are Section 0's.

### Labels
A label in a display stands for its row's printed number, or else the next one in that display. Elsewhere in a set, it stands for the set's number. Other labels aren't listed. A key is on one line, with balanced braces and no `\`, `$` or `%`, and any other `\label` is ignored.

A label whose key an earlier label had is reported as repeated. It's otherwise treated as usual, so the table can have a key twice.

## Problems
A `Problem` has a `flaw`, the `delimiter` or command as it was written, and its `location`. A broken delimiter is `Unclosed` or `Unopened`, and comes back with its paragraph. A verbatim block that never ends is reported by `finish`.

The problems of sets, sections and labels come at the article's end, after all the others, in source order:

| `flaw` | `delimiter` | What's wrong |
|-|-|-|
| `Unclosed` | `\begin{subequations}` | The set was still open at the next set, the next section or the article's end. |
| `Unopened` | `\end{subequations}` | No set was open. |
| `Repeated` | `\section` | Numbers run by section, and this one's automatically numbered rows carry on from earlier ones with its number. It's reported once, and not at all if it has no such row. |
| `Ignored` | `\setcounter{section}` | Numbers run by section, and the command can't be followed. It changes nothing. |
| `Unnumbered` | `\label{…}` | The label of a row or a set found no number. It's left out of the table. |
| `Repeated` | `\label{…}` | An earlier label of any kind had its key. |

## Limits
These are the known cases in which the library's answer differs from LaTeX's, or from what the author meant.

### Limits that can silently change a number
With any of these, a number can differ from the author's PDF although no problem is reported. An editor has to look for them in the source.

#### Sections and counters
| Limit | What happens | Is it reported? |
|-|-|-|
| `\setcounter` for any counter but `section` is passed over, even for `equation`. So are `\addtocounter`, `\stepcounter`, `\numberwithin`, `\theequation`, `\eqno` and `\iffalse`. | Numbers run as if they weren't there, and formulas after `\iffalse` count, so they can differ from the author's PDF. | No. |
| Any `\section` that `{` or `[` follows is a section. | `\renewcommand\section{…}` takes a number, and so does the one in `\newcommand{\s}[1]{\section{#1}}`. | No, unless it stops a set. |
| The end of an `appendix` or `appendices` environment changes no number. | Later sections are still lettered. | No. |

#### Sets, tags and labels
| Limit | What happens | Is it reported? |
|-|-|-|
| A set whose rows all have tags takes no number. | Later numbers are lower than in the PDF. | Only if the set has a label. |
| A tag is taken as written, and needs braces. | `\tag{0.1}` can repeat an automatic number, and `\tag1` prints nothing. | No, unless a label finds no number. |
| Any label in a set's prose stands for the set. | A figure's label there gets the set's number. | No. |

#### Macros and other commands that aren't followed
| Limit | What happens | Is it reported? |
|-|-|-|
| Macros and `\input` aren't expanded. | A macro for `\nonumber` marks no row, a macro for a delimiter isn't seen, and another file's sections aren't counted. | No. |
| A macro's definition is read as source. | `\newcommand{\be}{\begin{equation}}\newcommand{\ee}{\end{equation}}` holds an equation, which takes a number. | Only its braces are. |
| Other packages' displays, such as `IEEEeqnarray`, are prose. | They aren't rendered or numbered. | No. |
| `\aligned … \endaligned` isn't a group. | Its `\\` starts a numbered row. | No. |
| `\end{document}` ends nothing. | Later formulas are rendered and numbered. | No. |

#### Literal text and comments, which can hide an equation or a section
| Limit | What happens | Is it reported? |
|-|-|-|
| `alltt`, `\mintinline` and fences other than `\|` and `!`, as in `\lstinline+a+`, aren't literal. | Two `$` in one make a formula, and a `%` hides the rest of its line. | No, unless a delimiter is left without its partner. |
| `\doi`, fancyvrb's `\Verb` and `BVerbatim` aren't literal. Nor is an address that has a comment before it or an `\end` in it. | Two `$` in one make a formula, and a `%` hides the rest of its line. | No, unless a delimiter is left without its partner. |
| The fence of `\verb` may be a space. | In `\verb \|a b\|`, the literal text is `\|a`. | No, unless the line has no second space. |
| `\nolinkurl`, `\path` and `\lstinline` can't hold the same command with an argument, except between fences. | In `\lstinline{\lstinline{a} $b$}`, only the inner group is literal, so `b` is a formula. | No. |
| An address runs to its matching brace. | If its `}` is missing, or escaped as in `\path{C:\a\}`, it hides the formulas and sections up to an outer one. | No. |
| `\path` takes fenced text even if it's the author's own symbol. | `$\|\path\|$ and $\|y\|$` is one formula. | No. |
| A lone CR doesn't end a line. Lines end with LF or CR LF. | In a file with only those, the first `%` hides the rest of the article. | No. |

### Other limits
Each of these is either reported or changes no number.

#### Sections and labels
| Limit | What happens | Is it reported? |
|-|-|-|
| A printed number never repeats, even if the section counter is set back. | A section whose number has already had equations carries on from them. `\section{A} … \setcounter{section}{0}\section{B} …` prints `1.1` and `1.2` for two equations that are both `1.1` in the PDF. An appendix that's made by hand, with `\thesection`, prints `1.2` for `A.1`. Equations before the first section are Section 0's. | Yes, as repeated. |
| A label has no options, and its key is on one line. | `\label[eq]{a}`, or a key on two lines, is left out of the table. | No. |

#### Displays
| Limit | What happens | Is it reported? |
|-|-|-|
| A display can't hold another display. | The outer one is left as prose, so later numbers can be lower than in LaTeX. In `$$\begin{align}…\end{align}$$`, the `align` is the formula. A `$$…$$` inside a display is just part of it. | Yes, at both ends of the outer one. An inner `$$…$$` isn't. |
| A display can't hold a paragraph break: a blank line, `\par` or a verbatim block, even a `comment`. | It's left as prose, and uses no number. | Yes, at both ends. |
| `$$` opens a display even in a table cell or an `\mbox`. | Two such cells make one formula of what's between them. | Only if no other `$$` closes it in the same braces or environment. |

#### Unclosed formulas
| Limit | What happens | Is it reported? |
|-|-|-|
| Any two `$` may pair. | `Let $x be odd and $y be even.` has one formula, and TikZ's coordinate `($(a)+(b)$)` is one too. | No. |
| A missing closer can join a command to the text after it. | `$\path$\|…\|` becomes `$\path\|…\|`, which is fenced text, so an equation between the bars loses its number. `$\setcounter{section}${5}` gains a value, so later printed numbers can change. | Yes, the `$` is. |
| A missing closer can leave a blank line, if it stood alone on its line. | A display around it is left as prose, so later numbers drop. | Yes, both are. |

#### Column descriptions
| Limit | What happens | Is it reported? |
|-|-|-|
| Only `$` and `\(` pair in a column description. | `>{\begin{math}}c<{\end{math}}` is taken for broken. A display or another environment that spans the two groups, as in `>{\[}c<{\]}`, can make a formula of the text between them. | Yes, the delimiters or the braces are. |
| Between two column groups, any end closes the latest opener, whatever its kind. | A loose opener and then a loose end of another kind cancel out, so the two `$` in `>{$}{\end{x}<{$}` are a pair. | No, unless one of the loose two is a display's or a set's, or is in a formula. |

#### Literal text
| Limit | What happens | Is it reported? |
|-|-|-|
| A verbatim block's options are literal too. | In `\begin{lstlisting}[caption={On $x$}]`, `$x$` is left as prose. | No. |

## What's proved
Stet's compiler proves these rules for every article, and they hold for every call that returns. Here a paragraph is the text between blank lines. The rules share two gaps:
- **The renderer.** The proofs are for one in Stet that always gives the same answer for the same formula. With one in Rust, `push` is still proved to keep the prose. What `finish` and `separate` return is then only tested, and so is passing each formula to Rust and putting its answer in place.
- **Recognizing commands.** It's only tested that environments' names, `\par`, `\intertext`, sections and their titles, other headings, items, `\appendix` and its environments, `\setcounter{section}` and labels are read correctly. The rules start from what was read.

### Prose and automatic numbers
These hold for `separate`, and for any series of `push` calls and their `finish`. Their claims are in separator.stet and proved.stet.
- The output is the source, byte for byte, with the renderer's answer in place of each formula that was found. The renderer is given that formula's source, body, rows and byte offset.
- The automatic numbers that the renderer is given run 1, 2, 3 through the whole article, with no gap or repeat.
- A row gets an automatic number just when its environment is a numbered one, and no `\notag`, `\nonumber` or `\tag` stands in that row.
- The source is cut into paragraphs at just its blank lines, and chunking changes no formula, number or keys that the renderer is given.

### Printed numbers and labels
These hold with either numbering. Their claims are in separator.stet and proved.stet.
- Every row with an automatic number has a printed number, and no two such rows print the same one, however the section counter is set. A `\tag` may repeat one.
- Those printed numbers leave no gap. Each is the next number of its article or section, counting from 1, or takes the next letter, as `2b` does after `2a`. Sections with the same number count as one.
- Their sections are in order in each stretch of the article in which no `\setcounter{section}` lowers the counter. A lowering takes effect at the next section, so if one is still waiting when a stretch starts, the order is proved from that section on. An article that only lowers the counter at the very start, with `-1`, is in order throughout.
- Each key that the renderer is given with a row is in the table, with that row's printed number.

### Delimiters
These hold within a paragraph. Their claims are in scan/source.stet and scan/paragraph.stet.
- A delimiter that's escaped, in a comment or in literal text never opens a formula. scan/spec/reading.stet defines those three, apart from the code. Recognizing a verbatim block that runs past a blank line is only tested.
- Every other `$`, `\(`, `\)`, `\[` and `\]` is part of a formula, or is reported by `push` or `finish`, or is half of a pair. A pair is a `$` or `\(` that stands directly in a `>` group, and its closer in a later `<` group that's nested as deeply. The rest of the rule for column descriptions is only tested, and so is that `separate` passes the reports on.
- In text like `$a + b$`, with no braces or commands inside and no `$` straight before it, the first `$` is always part of a formula. But it may close an earlier formula: in `Let $x be odd and $a + b$`, it's `a + b` that's left as prose, and the last `$` is reported.
- When the delimiters of running text are paired, no formula holds a heading or an item, except in a group of its own (scan/running_text.stet). Which braces and environments are groups is only tested.
- A `\[` or a display environment is found whenever it's closed before the next such display, blank line, `\par` or verbatim block.
- Such a display's rows cover its whole body. They're split only at a `\\`, an `\intertext` or a `\shortintertext`.
- Scanning a paragraph always ends, and never panics.

### An unclosed inline formula
The claim for this is in proved.stet.
- Adding or leaving out inline delimiters or `$$` in one paragraph, even in a display's nested prose, changes no formula, number, keys or broken delimiter in any other paragraph. Only their locations may move. The proof doesn't cover the table, or the problems of sets, labels, sections and ignored commands.
- This assumes that the edit changes no blank line, brace, environment or command that the library reads. Leaving out a delimiter can change one, if it stood alone on its line, or between a command and what follows, as in `$\path$|`. In a display that has an `\intertext` or `\shortintertext`, the words have to stay the same too.

## What's only tested
Tests cover these, and no proof does.

### Formulas and rows
- Generated articles whose answers are known check which delimiters pair to make an inline formula or a `$$` display, even a plain one. They also check the rows, the environments' names, and that a sound article has no problems.
- Tests check which ends of groups match, and so which breaks are inside a group.
- Tests check which breaks and prose end a row, including which rows are empty, and that a `\\` between an equation and its `\intertext` or `\shortintertext` changes no number.

### Broken source
- An unclosed formula changes no formula after the next heading or item in its own braces or environment.
- Dropping a closing delimiter from real source leaves the other marks alone, even in a link, and so shifts no number.
- A sound column description gets no report, and each delimiter in one has at most one partner. A slow model checks which reports are dropped.
- Tests check lines and columns, the order of the problems, and the reports of loose braces and of literal text that never ends.

### Printed numbers and labels
- A slow model checks what a tag prints, which number `\setcounter{section}` gives a section, and which row or set a label stands for. It also checks the printed numbers, the whole table, and the problems of sets, labels, repeated sections and ignored commands.
- `\setcounter{section}` leaves the automatic numbers and the other problems just as an unknown command would, apart from repeated sections.
- The table has nothing more for a display than the renderer was given. It's in order, and chunking doesn't change it.

### Running in a server
- A renderer with state of its own is called once for each formula, in order.
- No article causes a panic outside the scan, or takes long. That's tested with random, hostile and large ones, of up to 30 MB. Slices and counts outside the scan are checked at run time, which includes that formulas don't overlap. A failed check would come back as an error.
- The Rust caller is only tested. test/hosts.sh builds it and runs its tests.

## Working on the library
A change has to pass `stet prove --thorough`, and then `stet test --thorough --scripts`.

| Where | What's there |
|-|-|
| separator.stet | It has the calls that Rust uses, and takes each paragraph through the steps. |
| scan/ | These files find one paragraph's formulas and broken delimiters, starting from source.stet. environments.stet and literal.stet have the tables of environments and of literal commands. |
| stream/ | These cut the chunks into paragraphs, and then number, render and splice in the formulas. |
| proved.stet, scan/spec/ and stream/spec/ | These only serve the claims, and nothing in them runs. They state the rules apart from the code on purpose, so don't merge the two. |
| tests/ | These test whole articles, with the helpers in helpers.tests. A module's own tests are beside it. |
| hosts/rust/ | This is the small caller, with its tests. |
