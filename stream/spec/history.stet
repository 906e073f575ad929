// What a Separator has done so far, for its claims. None of this is kept at run time.

import /scan/cues { Event }
import /scan/findings { Fault, Span, numbered_rows }
import /scan/paragraph { Findings }
import /scan/source { scan_source, tokens_after }
import /scan/spec/containment { numbers_used, outline }
import /scan/spec/event_order { events_in, events_of }
import /separator { Formula, Label, Output, Problem }
import ../buffer
import ../ledger { lists_the_keys }
import ../numbering { Numbering, are_numbered_after, are_printed_as }
import ../splicing { spliced }
import ./sequence { Sequence, article_start, replay }

// A paragraph that has come out.
pub data Paragraph {
  source: Text,
  // The names of the verbatim blocks that are open at its start and at its end.
  block_before: Text?,
  block_after: Text?,
  found: Findings,
  // What the renderer was given for each span, and what it returned.
  formulas: List<Formula>,
  replacements: List<Text>,
  problems: List<Problem>,
}

pub spec fn sources(history: [Paragraph]) -> [Text] { history.map(paragraph => paragraph.source) }

// The prose, with a replacement in place of each formula.
pub spec fn page(history: [Paragraph]) -> [u8] {
  history.flat_map(
    paragraph => spliced(paragraph.source.bytes, paragraph.found.spans, paragraph.replacements)
  )
}

pub spec fn problems(history: [Paragraph]) -> [Problem] {
  history.flat_map(paragraph => paragraph.problems)
}

pub spec fn was_rendered_by(history: [Paragraph], render: fn(Formula) -> Text) -> Bool {
  every paragraph in history {
    every i, formula in paragraph.formulas { paragraph.replacements.get(i) == render(formula) }
  }
}

// Whether the caller was told just what a scan finds in each paragraph.
pub spec fn is_faithful(history: [Paragraph]) -> Bool {
  paragraph = history.last() else return true
  earlier = history[..history.size - 1]
  is_faithful(earlier)
    and paragraph.block_before == open_block(earlier)
    and paragraph.found == findings_in(paragraph.source, paragraph.block_before)
    and paragraph.block_after == block_left_by(paragraph.source, paragraph.block_before)
    and paragraph.tells_what_was_found(buffer.joined(sources(earlier)).size)
    and follows_its_outline(
      paragraph.source, paragraph.block_before, paragraph.found, paragraph.block_after,
    )
    and has_its_rows(paragraph.formulas, paragraph.found.spans, last_number(earlier))
}

// Whether the numbers that the renderer was given run 1, 2, 3, with no gap or repeat.
pub spec fn has_no_gaps(history: [Paragraph]) -> Bool {
  history.flat_map(paragraph => numbers_in(paragraph.formulas))
    == range_list(1, last_number(history) + 1)
}

pub spec fn events(history: [Paragraph]) -> [Event] {
  history.flat_map(paragraph => events_of(paragraph.found.cues))
}

// The printed numbers that these paragraphs give out.
pub spec fn sequence_of(history: [Paragraph], scheme: Numbering) -> Sequence {
  opaque

  paragraph = history.last() else return article_start(scheme)
  replay(sequence_of(history[..history.size - 1], scheme), events_of(paragraph.found.cues))
}

// Whether the renderer was given just those, one for each automatic number.
pub spec fn is_printed(history: [Paragraph], scheme: Numbering) -> Bool {
  opaque

  paragraph = history.last() else return true
  given = sequence_of(history, scheme).given
  is_printed(history[..history.size - 1], scheme)
    and given.size == last_number(history)
    and every formula in paragraph.formulas { are_printed_as(formula.rows, given) }
}

// Whether `labels` has each key that the renderer was given, with the printed number of its row.
pub spec fn is_listed_in(history: [Paragraph], labels: [Label]) -> Bool {
  opaque

  every paragraph in history {
    every formula in paragraph.formulas { lists_the_keys(labels, formula.rows) }
  }
}

pub spec fn numbers_in(formulas: [Formula]) -> [Int] {
  formulas.flat_map(formula => formula.rows.filter_map(row => row.number))
}

pub spec fn last_number(history: [Paragraph]) -> Int {
  history.sum(paragraph => numbered_rows(paragraph.found.spans))
}

// Whether each formula has its span's rows, with numbers on just those that need one.
pub spec fn has_its_rows(formulas: [Formula], spans: [Span], number_before: Int) -> Bool {
  formulas.size <= spans.size and every i, formula in formulas {
    are_numbered_after(number_before + numbered_rows(spans[..i]), formula.rows, spans[i].rows)
  }
}

// `offset` is where the paragraph starts in the article.
pub spec fn Paragraph.tells_what_was_found(self, offset: Int) -> Bool {
  @formulas.size == @found.spans.size
    and @replacements.size == @found.spans.size
    and @problems.size == @found.faults.size
    and (every i, span in @found.spans { describes(@formulas[i], span, @source.bytes, offset) })
    and (every i, fault in @found.faults { reports(@problems[i], fault, @source.bytes, offset) })
    // The same prose, around the formulas as they were written, is the whole paragraph.
    and spliced(@source.bytes, @found.spans, @formula_sources()) == @source.bytes
}

pub spec fn Paragraph.formula_sources(self) -> [Text] { @formulas.map(formula => formula.source) }

pub spec fn describes(formula: Formula, span: Span, text: [u8], offset: Int) -> Bool {
  text.slice(span.open.start, span.close.end) == formula.source.bytes
    and text.slice(span.open.end, span.close.start) == formula.body.bytes
    and formula.style == span.style
    and formula.environment == span.environment()
    and formula.location.offset == offset + span.open.start
}

pub spec fn reports(problem: Problem, fault: Fault, text: [u8], offset: Int) -> Bool {
  text.slice(fault.token.start, fault.token.end) == problem.delimiter.bytes
    and problem.flaw == fault.flaw
    and problem.location.offset == offset + fault.token.start
}

pub spec fn findings_in(text: Str, block: Str?) -> Findings {
  opaque

  if scan_source(text, block) is some(scanned) { scanned.found } else { Findings {} }
}

// The verbatim block that's open after these paragraphs.
pub spec fn open_block(history: [Paragraph]) -> Text? { (try history.last()).block_after }

pub spec fn block_left_by(text: Str, block: Str?) -> Text? {
  opaque

  scanned = scan_source(text, block) else return block
  if scanned.unfinished_block?.kind is some(:unfinished_block(name)) { name } else { none }
}

pub spec data Article { paragraphs: List<Paragraph> }

pub spec fn Article.turns(self, source: Str, scheme: Numbering, output: Output) -> Bool {
  is_faithful(@paragraphs)
    and has_no_gaps(@paragraphs)
    and is_printed(@paragraphs, scheme)
    and buffer.joined(sources(@paragraphs)) == source.bytes
    and page(@paragraphs) == output.text.bytes
    and is_listed_in(@paragraphs, output.labels)
}

// Whether the numbers that a paragraph uses, its events and the block that it leaves open are those
// of its outline.
pub spec fn follows_its_outline(text: Str, before: Str?, found: Findings, after: Text?) -> Bool {
  opaque

  tokens = tokens_after(text, before) else return true
  numbered_rows(found.spans) == numbers_used(text.bytes, tokens)
    and events_of(found.cues) == events_in(text.bytes, tokens).all
    and after
      == if outline(tokens).last() is some(:unfinished_block(name)) { some(name) } else { none }
}

pub proof fn one_more_is_printed(history: [Paragraph], paragraph: Paragraph, scheme: Numbering) {
  spec after = replay(sequence_of(history, scheme), events_of(paragraph.found.cues))

  require is_printed(history, scheme)
  require after.given.size == last_number(history) + numbered_rows(paragraph.found.spans)
  require every formula in paragraph.formulas { are_printed_as(formula.rows, after.given) }

  claim is_printed(history + [paragraph], scheme)
  claim sequence_of(history + [paragraph], scheme) == after
}

pub proof fn one_more_is_listed(
  history: [Paragraph],
  paragraph: Paragraph,
  before: [Label],
  after: [Label],
) {
  require is_listed_in(history, before) and before.is_prefix_of(after)
  require every formula in paragraph.formulas { lists_the_keys(after, formula.rows) }
  claim is_listed_in(history + [paragraph], after)
}
