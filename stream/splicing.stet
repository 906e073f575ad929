// Puts replacements where a paragraph's formulas stood.

import /scan/findings { Span }

// The spans have to be in order, and each has the replacement with the same index.
pub fn splice(paragraph: Str, spans: [Span], replacements: [Text]) -> Text {
  require replacements.size == spans.size
  claim result.bytes == spliced(paragraph.bytes, spans, replacements)
  claim every i in 0..spans.size { end_of(spans[..i]) <= spans[i].open.start }

  var page = "", at = 0
  for index, span in spans {
    page.add(paragraph[at..span.open.start])
    page.add(replacements[index])
    at = span.close.end
  }

  page.add(paragraph[at..])
  page
}

pub spec fn spliced(paragraph: [u8], spans: [Span], replacements: [Text]) -> [u8] {
  if replacements.size != spans.size { return [] }
  woven(paragraph, spans, replacements) + (paragraph.slice(end_of(spans), paragraph.size) else [])
}

spec fn end_of(spans: [Span]) -> Int {
  if spans.last() is some(span) { span.close.end } else { 0 }
}

// The prose before each span and then its replacement, up to the end of the last one.
spec fn woven(paragraph: [u8], spans: [Span], replacements: [Text]) -> [u8] {
  require replacements.size >= spans.size

  last = spans.last() else return []
  earlier = spans[..spans.size - 1]
  prose = paragraph.slice(end_of(earlier), last.open.start) else []
  woven(paragraph, earlier, replacements) + prose + replacements[earlier.size].bytes
}

spec fn is_source(replacement: [u8], paragraph: [u8], span: Span) -> Bool {
  span.open.start <= span.close.end <= paragraph.size
    and replacement == paragraph[span.open.start..span.close.end]
}

// The prose that's kept is all of the paragraph but its formulas.
pub proof fn only_formulas_are_cut(paragraph: [u8], spans: [Span], sources: [Text]) {
  require sources.size >= spans.size
  require every i in 0..spans.size {
    end_of(spans[..i]) <= spans[i].open.start and is_source(sources[i].bytes, paragraph, spans[i])
  }

  claim paragraph.slice(0, end_of(spans)) == woven(paragraph, spans, sources)

  if spans.size > 0 {
    only_formulas_are_cut(paragraph, spans[..spans.size - 1], sources)
  }
}
