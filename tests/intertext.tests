// How `\intertext` and `\shortintertext` divide a display into rows.

import /separator { Output, separate }
import ./helpers { wrapped }

// Shows each row of a sound article in «», and then its number if it has one.
fn draw_article(article: Str) -> Text {
  output = separate(article, formula => {
    rows = formula.rows.map(row => {
      number = if row.number is some(n) { "{n}" } else { "" }
      "«{formula.body[row.start..row.end]}»{number}"
    })

    rows.join("")
  })

  kept = separate(article, formula => formula.source)
  expect kept == Output { text: article, labels: kept.labels }
  expect kept.labels.size == article.count(`\label`)
  output.text
}

fn draw_display(name: Str, body: Str) -> Text { draw_article(wrapped(name, body)) }

test "the equation after the prose has its own number, and later ones follow it" {
  article =
    wrapped("align", ` a &= b \intertext{and so} c &= d `) + " " + wrapped("equation", " e ")
  expect draw_article(article) == `« a &= b »1«\intertext{and so} c &= d »2 « e »3`
}

test "a mark counts on just its own side of the prose" {
  expect draw_display("align", ` a \notag \intertext{if $x>0$} b `)
    == `« a \notag »«\intertext{if $x>0$} b »1`
  expect draw_display("gather", `a\shortintertext{or}b\tag{A}`)
    == `«a»1«\shortintertext{or}b\tag{A}»`
  expect draw_display("flalign", `a\tag{A}\intertext {or}b\notag`)
    == `«a\tag{A}»«\intertext {or}b\notag»`
}

test "prose ends a row in a starred environment too" {
  expect draw_display("align*", `a\intertext{so \\ then}b`) == `«a»«\intertext{so \\ then}b»`
}

test "prose ends no row that's still empty" {
  expect draw_display("align", ` a &= b \\ \intertext{and so} c &= d `)
    == `« a &= b »1« \intertext{and so} c &= d »2`
  expect draw_display("alignat", `{2}\intertext{First} a `) == `«{2}\intertext{First} a »1`

  second = "*[2pt] % note\n" + ` \intertext{one} \intertext{two} b `
  expect draw_display("align", ` a \\` + second) == "« a »1«{second}»2"
}

test "a comment or a longer command ends no row" {
  body = ` a % \intertext{no}` + "\n" + ` \intertextual b `
  expect draw_display("align", body) == "«{body}»1"
}

test "a row isn't empty if it holds more than spacing, comments and prose" {
  row = each(
    " [0,1]",
    " *",
    "**",
    "* [2pt]",
    "[2pt]*",
    "[2pt][0,1]",
    "[[0,1]]",
    "[0,1)",
    `[\%]x`,
    `{}`,
    `{2}`,
    "2",
    "&",
    "é",
    `\%`,
    `\ `,
    `\label{a}`,
    `\verb|%|`,
    `\intertext{so}{x}`,
    `\intertext x{y}`,
    `\intertext\begin{cases}\end{cases}`,
    `\noalign`,
    `\noalign x{y}`,
    `\noalign{x}{y}`,
    `\noalign{x}[2pt]`,
    `\noaligned{x}`,
  )
  expect draw_display("alignat", `{1}a\\` + row + `\intertext{or}b]`)
    == `«{1}a»1«` + row + `»2«\intertext{or}b]»3`
}

test "a loose brace in the spacing wastes no number" {
  article = wrapped("align", `a\\[` + each(`{`, `}`) + `2pt]\intertext{or}b`)
  expect separate(article, formula => "{formula.rows.size}").text == "2"
}

test "a row that holds just a mark isn't empty" {
  expect draw_display("align", `a\\\notag\intertext{or}b`) == `«a»1«\notag»«\intertext{or}b»2`
}

test "a mark in the prose counts for the row that the prose leads into" {
  expect draw_display("align", `a\intertext{\notag}\intertext{or}b`)
    == `«a»1«\intertext{\notag}\intertext{or}b»`
}

test "only the first argument of an alignat or xalignat is a column count" {
  (name, row) = each(
    ("align", `{2}`),
    ("gather", "2"),
    ("alignat", `{2}{x}`),
    ("xalignat", "22"),
    ("alignat", "x"),
  )
  expect draw_display(name, row + `\intertext{or}b`) == "«{row}»1" + `«\intertext{or}b»2`
}

test "an intertext ends no row in a group, or where there are no rows to end" {
  text = each(`a\intertext{or}b`, `a\shortintertext{or}b`)
  for name in ["equation", "multline"] { expect draw_display(name, text) == "«{text}»1" }
  for group in ["\{{text}}", wrapped("aligned", text)] {
    expect draw_display("align", group) == "«{group}»1"
  }

  expect draw_article("{text} \\[{text}\\] $${text}$$ ${text}$") == "{text} «{text}» «{text}» "
}

test "spacing before the prose uses up no number" {
  expect draw_display("align", `a \\ \noalign{\smallskip} \intertext{so} b`)
    == `«a »1« \noalign{\smallskip} \intertext{so} b»2`
  expect draw_display("align", `a \\ \noalign{\smallskip} c \intertext{so} b`)
    == `«a »1« \noalign{\smallskip} c »2«\intertext{so} b»3`
}

test "spacing never ends a row" {
  expect draw_display("align", `a\noalign{x \\ y}b\noalign{z}\intertext{so}c`)
    == `«a\noalign{x \\ y}b\noalign{z}»1«\intertext{so}c»2`
}
