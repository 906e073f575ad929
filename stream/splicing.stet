// Puts replacements where a paragraph's formulas stood.

import /scan/findings { Span }

// The spans have to be in order, and each has the replacement with the same index.
pub fn splice(paragraph: Str, spans: [Span], replacements: [Text]) -> Text {
  require replacements.size == spans.size

  var spliced = "", at = 0
  for index, span in spans {
    spliced.add(paragraph[at..span.open.start])
    spliced.add(replacements[index])
    at = span.close.end
  }

  spliced.add(paragraph[at..])
  spliced
}
