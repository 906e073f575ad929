// How `\intertext` and `\shortintertext` divide a display into rows.

import /separator { Output, separate }

// Shows each row of a sound article in «», and then its number if it has one.
fn rows_in(article: Str) -> Text {
  output = separate(article, formula => {
    rows = formula.rows.map(row => {
      number = if row.number is some(n) { "{n}" } else { "" }
      "«{formula.body[row.start..row.end]}»{number}"
    })

    rows.join("")
  })

  expect separate(article, formula => formula.source) == Output { text: article }
  output.text
}

fn wrapped(name: Str, body: Str) -> Text { "\\begin\{{name}}{body}\\end\{{name}}" }

fn rows_of(name: Str, body: Str) -> Text { rows_in(wrapped(name, body)) }

test "the equation after the prose has its own number, and later ones follow it" {
  article =
    wrapped("align", ` a &= b \intertext{and so} c &= d `) + " " + wrapped("equation", " e ")
  expect rows_in(article) == `« a &= b »1«\intertext{and so} c &= d »2 « e »3`
}

test "a mark counts on just its own side of the prose" {
  expect rows_of("align", ` a \notag \intertext{if $x>0$} b `)
    == `« a \notag »«\intertext{if $x>0$} b »1`
  expect rows_of("gather", `a\shortintertext{or}b\tag{A}`) == `«a»1«\shortintertext{or}b\tag{A}»`
}

test "prose ends a row in a starred environment too" {
  expect rows_of("align*", `a\intertext{so \\ then}b`) == `«a»«\intertext{so \\ then}b»`
}

test "prose ends no row that's still empty" {
  expect rows_of("align", ` a &= b \\ \intertext{and so} c &= d `)
    == `« a &= b »1« \intertext{and so} c &= d »2`
  expect rows_of("alignat", `{2}\intertext{First} a `) == `«{2}\intertext{First} a »1`

  second = "*[2pt] % note\n" + ` \intertext{one} \intertext{two} b `
  expect rows_of("align", ` a \\` + second) == "« a »1«{second}»2"
}

test "a comment or a longer command ends no row" {
  body = ` a % \intertext{no}` + "\n" + ` \intertextual b `
  expect rows_of("align", body) == "«{body}»1"
}
