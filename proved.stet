// The rules that compare two articles. Each holds for any two faithful histories, and
// separator.stet proves that its calls leave one.

import ./scan/containment { intertext_displays, outline }
import ./scan/findings { numbered_rows }
import ./scan/source { tokens_after }
import ./separator { Formula }
import ./stream/history { Paragraph, is_faithful, last_number, open_block }

// Adding or leaving out inline delimiters in one paragraph changes nothing in any other, not even a
// number. Only the locations may move.
pub proof fn an_unclosed_formula_is_contained(
  sound: [Paragraph],
  broken: [Paragraph],
  changed: Int,
) {
  require is_faithful(sound) and is_faithful(broken) and are_alike(sound, broken, changed)
  claim every i in 0..sound.size { i == changed or reads_the_same(sound[i], broken[i]) }
  claim last_number(sound) == last_number(broken) and open_block(sound) == open_block(broken)

  if sound.size > 0 {
    last = sound.size - 1
    an_unclosed_formula_is_contained(sound[..last], broken[..last], changed)
    if last != changed {
      prove every i in 0..sound[last].formulas.size {
        sound[last].formulas[i].rows == broken[last].formulas[i].rows
      }
    }
  }
}

spec fn are_alike(sound: [Paragraph], broken: [Paragraph], changed: Int) -> Bool {
  sound.size == broken.size and every i in 0..sound.size {
    if i == changed {
      differ_only_inline(sound[i].source, broken[i].source, sound[i].block_before)
    } else {
      sound[i].source == broken[i].source
    }
  }
}

// Whether two paragraphs have the same kinds of token, apart from inline delimiters. Their words
// may differ too, but not inside a display that has an `\intertext`.
spec fn differ_only_inline(a: Str, b: Str, block: Str?) -> Bool {
  tokens_after(a, block) is some(a_tokens)
    and tokens_after(b, block) is some(b_tokens)
    and outline(a_tokens) == outline(b_tokens)
    and intertext_displays(a.bytes, a_tokens) == intertext_displays(b.bytes, b_tokens)
}

spec fn reads_the_same(a: Paragraph, b: Paragraph) -> Bool {
  a.found == b.found and a.formulas.size == b.formulas.size and every i, formula in a.formulas {
    formula == Formula { ..b.formulas[i], location: formula.location }
  }
}
