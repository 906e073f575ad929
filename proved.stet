// The rules that compare two articles. Each holds for any two faithful histories, and
// separator.stet proves that its calls leave one.

import ./scan/containment { intertext_displays, outline }
import ./scan/findings { numbered_rows }
import ./scan/source { tokens_after }
import ./separator { Formula }
import ./stream/buffer { has_no_blank_line, is_paragraph, joined }
import ./stream/history { Paragraph, is_faithful, last_number, open_block }

// Adding or leaving out inline delimiters in one paragraph changes nothing in any other, not even a
// number. Only the locations may move.
pub proof fn an_unclosed_formula_is_contained(
  sound: [Paragraph],
  broken: [Paragraph],
  changed: Int,
) {
  require is_faithful(sound) and is_faithful(broken) and are_alike(sound, broken, changed)
  claim every i in 0..sound.size { i == changed or reads_the_same(sound[i], broken[i]) }
  claim last_number(sound) == last_number(broken) and open_block(sound) == open_block(broken)

  if sound.size > 0 {
    last = sound.size - 1
    an_unclosed_formula_is_contained(sound[..last], broken[..last], changed)
    if last != changed {
      prove every i in 0..sound[last].formulas.size {
        sound[last].formulas[i].rows == broken[last].formulas[i].rows
      }
    }
  }
}

// However an article is chunked, `push` cuts it into the same paragraphs.
pub proof fn there_is_one_way_to_cut(a: [Text], a_pending: Str, b: [Text], b_pending: Str) {
  require is_cut(a, a_pending) and is_cut(b, b_pending)
  require joined(a) + a_pending.bytes == joined(b) + b_pending.bytes
  claim a == b and a_pending == b_pending

  prove if a.size > 0 { joined(a) == a[0].bytes + joined(a[1..]) }
  prove if b.size > 0 { joined(b) == b[0].bytes + joined(b[1..]) }

  a_first = if a.size > 0 { a[0].bytes } else { a_pending.bytes }
  b_first = if b.size > 0 { b[0].bytes } else { b_pending.bytes }
  ends_at_its_first_blank_line(a_first, b_first)
  ends_at_its_first_blank_line(b_first, a_first)
  if a.size > 0 and b.size > 0 {
    there_is_one_way_to_cut(a[1..], a_pending, b[1..], b_pending)
  }
}

// And the same paragraphs give the renderer the same formulas and numbers.
pub proof fn only_the_paragraphs_matter(a: [Paragraph], b: [Paragraph]) {
  require is_faithful(a) and is_faithful(b) and history.sources(a) == history.sources(b)
  claim every i in 0..a.size { reads_the_same(a[i], b[i]) }

  an_unclosed_formula_is_contained(a, b, a.size)
}

spec fn is_cut(paragraphs: [Text], pending: Str) -> Bool {
  has_no_blank_line(pending.bytes) and every text in paragraphs { is_paragraph(text.bytes) }
}

spec fn are_alike(sound: [Paragraph], broken: [Paragraph], changed: Int) -> Bool {
  sound.size == broken.size and every i in 0..sound.size {
    if i == changed {
      differ_only_inline(sound[i].source, broken[i].source, sound[i].block_before)
    } else {
      sound[i].source == broken[i].source
    }
  }
}

// Whether two paragraphs have the same kinds of token, apart from inline delimiters. Their words
// may differ too, except in a display that has an `\intertext`, where just those delimiters may.
spec fn differ_only_inline(a: Str, b: Str, block: Str?) -> Bool {
  tokens_after(a, block) is some(a_tokens)
    and tokens_after(b, block) is some(b_tokens)
    and outline(a_tokens) == outline(b_tokens)
    and intertext_displays(a.bytes, a_tokens) == intertext_displays(b.bytes, b_tokens)
}

spec fn reads_the_same(a: Paragraph, b: Paragraph) -> Bool {
  a.found == b.found and a.formulas.size == b.formulas.size and every i, formula in a.formulas {
    formula == Formula { ..b.formulas[i], location: formula.location }
  }
}

proof fn ends_at_its_first_blank_line(text: [u8], start: [u8]) {
  require is_paragraph(text) or has_no_blank_line(text)
  claim if is_paragraph(start) and start.is_prefix_of(text) {
    start == text and not has_no_blank_line(text)
  }

  if text.size > start.size { ends_at_its_first_blank_line(text[..text.size - 1], start) }
}
