// The rules about whole articles, which no one call can claim. Each is about the history of an
// article's paragraphs, and separator.stet proves that its calls leave a faithful one.
//
// The rules about one article come first, then those that compare two, and then their helpers.

import ./scan/cues { Event }
import ./scan/findings { numbered_rows }
import ./scan/source { tokens_after }
import ./scan/spec/containment { intertext_displays, outline }
import ./scan/spec/event_order { equation_count, events_of, the_outline_decides_the_events }
import ./separator { Formula, Numbering }
import ./stream/buffer { has_no_blank_line, is_paragraph, joined }
import ./stream/numbering { are_printed_as }
import ./stream/spec/history {
  Paragraph, is_faithful, is_printed, last_number, open_block, sequence_of,
}
import ./stream/spec/sequence { article_start, replay }
import ./stream/spec/spelling { text_of }

// Paragraphs come out just as they went in, if each of their formulas is replaced by its source.
pub proof fn keeping_every_formula_changes_nothing(earlier: [Paragraph], latest: [Paragraph]) {
  require is_faithful(earlier + latest)
  require every paragraph in latest { paragraph.replacements == paragraph.formula_sources() }
  claim history.page(latest) == joined(history.sources(latest))

  if latest.size > 0 {
    keeping_every_formula_changes_nothing(earlier, latest[..latest.size - 1])
  }
}

// The rows with automatic numbers print one series, which has no gap, and no text twice.
pub proof fn printed_numbers_have_no_gap_or_repeat(article: [Paragraph], scheme: Numbering) {
  require is_printed(article, scheme)

  spec given = sequence_of(article, scheme).given
  claim given.size == last_number(article)
  claim every paragraph in article {
    every formula in paragraph.formulas { are_printed_as(formula.rows, given) }
  }

  claim sequence.run_without_gaps(given)
  claim every j in 0..given.size {
    every i in 0..j { text_of(given[i]) != text_of(given[j]) }
  }

  every_sequence_is_sound(article, scheme)
  prove every j in 0..given.size {
    every i in 0..j { text_of(given[i]) != text_of(given[j]) }
  } by {
    spelling.numbers_are_written_apart(given[i], given[j], scheme)
  }

  if article.size > 0 {
    printed_numbers_have_no_gap_or_repeat(article[..article.size - 1], scheme)
  }
}

// That series has its sections in order, in any stretch that doesn't lower the counter. If it was
// set back before the stretch, that takes effect at a section, so the order starts from there.
pub proof fn sections_are_in_order(
  article: [Paragraph],
  before: [Event],
  stretch: [Event],
  after: [Event],
  scheme: Numbering,
) {
  spec start = replay(article_start(scheme), before)

  require history.events(article) == before + stretch + after
  require sequence.never_lower_the_counter(start, stretch)
  require stretch.first() == :section or not start.is_set_back()

  spec given = sequence_of(article, scheme).given
  claim given.slice(equation_count(before), equation_count(before + stretch)) is some(numbers)
    and sequence.keep_sections_in_order(numbers)

  paragraphs_replay_as_one(article, scheme)
  sequence.replay_in_two_parts(article_start(scheme), before + stretch, after)
  sequence.it_stays_sound(article_start(scheme), before, scheme)
  sequence.it_goes_forward(start, stretch, scheme)
}

// So the whole article is in order if it never lowers the counter, or only does so at the start.
pub proof fn a_whole_article_is_in_order(
  article: [Paragraph],
  opening: [Event],
  rest: [Event],
  scheme: Numbering,
) {
  spec start = replay(article_start(scheme), opening)

  require history.events(article) == opening + rest
  require opening.is_empty() or opening is [:section_counter(_)]
  require sequence.never_lower_the_counter(start, rest)

  claim sequence.keep_sections_in_order(sequence_of(article, scheme).given)

  paragraphs_replay_as_one(article, scheme)
  sections_are_in_order(article, opening, rest, [], scheme)
}

// Adding or leaving out running-text delimiters in one paragraph changes nothing in any other, not
// even an automatic number, a printed one or a key. Only the locations may move.
pub proof fn an_unclosed_formula_is_contained(
  sound: [Paragraph],
  broken: [Paragraph],
  changed: Int,
  scheme: Numbering,
) {
  require is_printed(sound, scheme) and is_printed(broken, scheme)
  require is_faithful(sound) and is_faithful(broken) and are_alike(sound, broken, changed)
  claim every i in 0..sound.size { i == changed or reads_the_same(sound[i], broken[i]) }
  claim last_number(sound) == last_number(broken) and open_block(sound) == open_block(broken)
  claim sequence_of(sound, scheme) == sequence_of(broken, scheme)

  if sound.size > 0 {
    last = sound.size - 1
    an_unclosed_formula_is_contained(sound[..last], broken[..last], changed, scheme)
    block = sound[last].block_before
    if last == changed
        and tokens_after(sound[last].source, block) is some(a)
        and tokens_after(broken[last].source, block) is some(b) {
      the_outline_decides_the_events(sound[last].source.bytes, a, broken[last].source.bytes, b)
    }

    prove events_of(sound[last].found.cues) == events_of(broken[last].found.cues)
    prove sequence_of(sound, scheme) == sequence_of(broken, scheme)
    if last != changed {
      prove every i in 0..sound[last].formulas.size {
        sound[last].formulas[i].rows == broken[last].formulas[i].rows
      }
    }
  }
}

// However an article is chunked, `push` cuts it into the same paragraphs.
pub proof fn there_is_one_way_to_cut(a: [Text], a_pending: Str, b: [Text], b_pending: Str) {
  require is_cut(a, a_pending) and is_cut(b, b_pending)
  require joined(a) + a_pending.bytes == joined(b) + b_pending.bytes
  claim a == b and a_pending == b_pending

  prove if a.size > 0 { joined(a) == a[0].bytes + joined(a[1..]) }
  prove if b.size > 0 { joined(b) == b[0].bytes + joined(b[1..]) }

  a_first = if a.size > 0 { a[0].bytes } else { a_pending.bytes }
  b_first = if b.size > 0 { b[0].bytes } else { b_pending.bytes }
  ends_at_its_first_blank_line(a_first, b_first)
  ends_at_its_first_blank_line(b_first, a_first)
  if a.size > 0 and b.size > 0 {
    there_is_one_way_to_cut(a[1..], a_pending, b[1..], b_pending)
  }
}

// And the same paragraphs give the renderer the same formulas and numbers.
pub proof fn only_the_paragraphs_matter(a: [Paragraph], b: [Paragraph], scheme: Numbering) {
  require is_printed(a, scheme) and is_printed(b, scheme)
  require is_faithful(a) and is_faithful(b) and history.sources(a) == history.sources(b)
  claim every i in 0..a.size { reads_the_same(a[i], b[i]) }

  an_unclosed_formula_is_contained(a, b, a.size, scheme)
}

spec fn is_cut(paragraphs: [Text], pending: Str) -> Bool {
  has_no_blank_line(pending.bytes) and every text in paragraphs { is_paragraph(text.bytes) }
}

spec fn are_alike(sound: [Paragraph], broken: [Paragraph], changed: Int) -> Bool {
  sound.size == broken.size and every i in 0..sound.size {
    if i == changed {
      share_an_outline(sound[i].source, broken[i].source, sound[i].block_before)
    } else {
      sound[i].source == broken[i].source
    }
  }
}

// Whether two paragraphs have the same kinds of token, apart from running-text delimiters. Their
// words may differ too, except in a display that has an `\intertext`, where just those delimiters
// may.
spec fn share_an_outline(a: Str, b: Str, block: Str?) -> Bool {
  tokens_after(a, block) is some(a_tokens)
    and tokens_after(b, block) is some(b_tokens)
    and outline(a_tokens) == outline(b_tokens)
    and intertext_displays(a.bytes, a_tokens) == intertext_displays(b.bytes, b_tokens)
}

spec fn reads_the_same(a: Paragraph, b: Paragraph) -> Bool {
  a.found == b.found and a.formulas.size == b.formulas.size and every i, formula in a.formulas {
    formula == Formula { ..b.formulas[i], location: formula.location }
  }
}

proof fn ends_at_its_first_blank_line(text: [u8], start: [u8]) {
  require is_paragraph(text) or has_no_blank_line(text)
  claim if is_paragraph(start) and start.is_prefix_of(text) {
    start == text and not has_no_blank_line(text)
  }

  if text.size > start.size { ends_at_its_first_blank_line(text[..text.size - 1], start) }
}

proof fn every_sequence_is_sound(article: [Paragraph], scheme: Numbering) {
  claim sequence_of(article, scheme).is_sound(scheme)

  if article.last() is some(last) {
    earlier = article[..article.size - 1]
    every_sequence_is_sound(earlier, scheme)
    sequence.it_stays_sound(sequence_of(earlier, scheme), events_of(last.found.cues), scheme)
  }
}

proof fn paragraphs_replay_as_one(article: [Paragraph], scheme: Numbering) {
  claim sequence_of(article, scheme) == replay(article_start(scheme), history.events(article))

  if article.last() is some(last) {
    earlier = article[..article.size - 1]
    paragraphs_replay_as_one(earlier, scheme)
    sequence.replay_in_two_parts(
      article_start(scheme),
      history.events(earlier),
      events_of(last.found.cues),
    )
  }
}
