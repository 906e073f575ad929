# Formula and prose separator

A library for a Rust publishing server. You push an article's LaTeX source in chunks. It hands each formula to your renderer, with its equation numbers, and returns the article with your replacements in place, along with the location of each broken delimiter.

## Try it
Build the crate, and run the small caller in hosts/rust/:

```sh
stet release separator.stet --lib rust -o dist/rust
printf '%s\n' 'Pay \$5 if $x<1$.' '\begin{equation} y \end{equation} Let $z be odd.' |
  cargo run --quiet --release --manifest-path hosts/rust/Cargo.toml
```
```text
Pay \$5 if <span class="math">x&lt;1</span>.
<div class="math">y (1)</div> Let $z be odd.
```
It also prints `2:39: unclosed $` to standard error, and exits with 1.

## Call it
Add `stet_separator = { path = "dist/rust" }` to your dependencies, and use one `Separator` for each article.

```rust
use stet_separator::{stet::BoxError, Formula, Separator};

fn render(formula: Formula) -> Result<String, BoxError> {
    let numbers: Vec<i64> = formula.rows.iter().filter_map(|row| row.number).collect();
    Ok(format!("[{} {numbers:?}]", formula.body))
}

fn main() -> Result<(), Box<dyn std::error::Error>> {
    let mut separator = Separator::new()?;
    let mut outputs = Vec::new();
    for chunk in ["If $a", "$,\n\nthen \\begin{align}b\\\\c\\end{al", "ign}."] {
        outputs.push(separator.push(chunk, render)?);
    }
    outputs.push(separator.finish(render)?);

    for output in outputs {
        print!("{}", output.text); // If [a []], … then [b\\c [1, 2]].
        for problem in output.problems {
            eprintln!("{problem}");
        }
    }
    Ok(())
}
```

- `push` returns the paragraphs that its chunk completes, and `finish` returns the last one. `separate(article, render)` does a whole article at once. A chunk is a `&str`, so read by lines if your source is bytes.
- A `Formula` has its `source`, `body`, `style`, `environment`, `rows` and `location`. A location is a byte offset, a line and a column.
- If your renderer returns an error, the article ends there. To carry on, return `formula.source` or a placeholder.
- Prose isn't escaped for HTML, or changed in any other way.
- Memory grows with the longest paragraph, by about 120 bytes for each byte if it's nothing but delimiters. There's no limit on that, so limit the size of an article that you don't trust. Ordinary source goes through at about 40 MB a second.

## What it reads
| Source | Style | Numbers |
|-|-|-|
| `$…$`, `\(…\)`, `math` | inline | none |
| `$$…$$`, `\[…\]`, `displaymath`, and the starred forms of those below | display | none |
| `equation`, `multline` | display | one |
| `align`, `alignat`, `xalignat`, `flalign`, `gather`, `eqnarray` | display | one for each row |

A row ends at `\\`, or at an `\intertext` or `\shortintertext` that follows an equation. That command and its prose are part of the next row. `\nonumber`, `\notag` and `\tag` keep their own row from getting an automatic number. A formula in nested prose, as in `$a \text{ if $b$}$`, is part of the outer one. A formula has to close in its paragraph, or it's reported and left as prose. NOTES.md has the finer rules, and the open questions.

## What's proved
These hold for every call that returns.
- Splicing leaves a paragraph's prose unchanged, and puts the replacements, in order, where the formulas were found. If the renderer only hands back each formula's source, the whole article comes back byte for byte.
- An escaped dollar sign, or any other delimiter after an odd number of backslashes, never opens a formula.
- The source is cut into paragraphs at just its blank lines, however it was chunked.
- A display environment's rows run from the start of its body to the end. One gives way to the next only across a `\\` that was found, or at the backslash of an `\intertext` or `\shortintertext` that was found.
- In a numbered environment, a row needs a number unless a `\notag`, `\nonumber` or `\tag` was found in that same row. This assumes that the commands were found in the order of the source.
- The counter gives consecutive numbers to just the rows that were found to need one.

## What's only tested
- Finding the formulas, their rows and their marks, passing over comments and verbatim text, and that the counter's numbers reach the renderer and its answers reach the splicing. These are compared with generated articles whose answers are known.
- Which breaks and prose end a row, and that a `\\` between an equation and its `\intertext` or `\shortintertext` changes no number.
- That an unclosed inline formula changes nothing in another paragraph, that chunking changes no output, and that problems are reported in the right places.
- That no article causes a panic or a stall, with random, hostile and large ones, of up to 30 MB. Some indexes and slices are checked at run time, and a failed check would come back as an error.
- The Rust caller. test/hosts.sh builds it and runs its tests.
