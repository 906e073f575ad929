// Separates the formulas in an article's LaTeX source from its prose, numbers the equations, hands
// each formula to the caller's renderer, and splices the replacements back in.

import ./scan/cues { Cue }
import ./scan/findings { Fault, unmatched }
import ./scan/paragraph { Findings }
import ./scan/source { scan_source }
import ./scan/spec/event_order { equation_count, events_of }
import ./stream/buffer { Buffer }
import ./stream/ledger { Ledger }
import ./stream/locations { Locator }
import ./stream/numbering { NumberQueue, Serial }
import ./stream/printing { Printer }
import ./stream/rendering { render_formulas }
import ./stream/spec/history { Paragraph }
import ./stream/spec/sequence { Sequence, replay }
import ./stream/splicing

pub type Location = locations.Location
pub type Row = numbering.Row
pub type PrintedNumber = findings.PrintedNumber
pub type Numbering = numbering.Numbering
pub type Style = findings.Style
pub type Flaw = findings.Flaw

// What the renderer is given.
pub data Formula {
  // The formula as it was written, with its delimiters. Return this to leave it as it is.
  source: Text,
  // What's between the delimiters, with any comments and nested prose.
  body: Text,
  style: Style,
  // The name of the environment that opened it, such as `align*`, if one did.
  environment: Text?,
  // A display's equations, with their numbers. It has at least one, and an inline formula has none.
  rows: List<Row>,
  // Where its opening delimiter starts.
  location: Location,
}

// What the label of an equation, or of a set of them, stands for.
pub data Label {
  // What's between its braces, as it was written.
  key: Text,
  printed: PrintedNumber,
  // Where its `\label` starts.
  location: Location,
}

// A broken delimiter, a label that's unnumbered or repeated, a section that's repeated, or a
// command that's ignored.
pub data Problem {
  flaw: Flaw,
  // As it was written, such as `$`, `\end{align}`, `\label{a}` or `\setcounter{section}`.
  delimiter: Text,
  location: Location,
}

Problem is Shown {
  fn text(self) -> Text { "{@location}: {@flaw.name} {@delimiter}" }
}

// The part of the article that a call has finished, which may be empty.
pub data Output {
  // The prose as it was written, with a replacement in place of each formula.
  text: Text = "",
  // The broken delimiters, in the order of the source. At the article's end, they're followed by
  // the problems of all its sets, labels, sections and ignored commands, also in that order.
  problems: List<Problem> = [],
  // The whole article's table, in the order of the source. It's empty until the article's end.
  labels: List<Label> = [],
}

// Works through one article. It holds the paragraph that hasn't ended yet, and the labels, sets,
// sections and ignored commands so far.
pub unique type Separator {
  buffer: Buffer,
  // Where that paragraph starts.
  location: Location,
  // The latest automatic number that a row was given.
  last_number: Size = 0,
  printer: Printer,
  ledger: Ledger,
  open_block: OpenBlock? = none,
  // The paragraphs that have come out, with what the renderer was given for each.
  done: ProofOnly<List<Paragraph>> = proof_only([]),
  scheme: ProofOnly<Numbering>,
}
  // Over all the calls so far, the renderer was given just the formulas that a scan finds, and
  // everything else is prose.
  claim history.is_faithful(@done)
  // Its numbers run on from one call to the next.
  claim history.has_no_gaps(@done)
  claim history.is_printed(@done, @scheme)
  // Each key that it was given is waiting for the table, with its row's printed number.
  claim history.is_listed_in(@done, @ledger.row_labels())
  // These four are all that one paragraph passes on to the formulas of the next.
  claim @printer.has_reached(history.sequence_of(@done, @scheme))
  claim @last_number == history.last_number(@done)
  claim @open_block?.name == history.open_block(@done)
  claim @location.offset == buffer.joined(history.sources(@done)).size

// A verbatim block that began in an earlier paragraph, and what to report if it never ends.
data OpenBlock { name: Text, problem: Problem }

// Starts an article whose printed numbers run straight through.
export fn Separator.new() -> Separator { Separator.with_numbering(:straight_through) }

// Starts an article, with a choice of how its printed numbers run.
export fn Separator.with_numbering(scheme: Numbering) -> Separator {
  claim result.scheme == scheme

  Separator {
    buffer: Buffer.new(),
    location: locations.article_start,
    printer: Printer.new(scheme),
    ledger: Ledger.new(),
    scheme: proof_only(scheme),
  }
}

// Takes the next chunk of source, which may be cut anywhere, and returns the paragraphs that it
// completes. `render` is called once for each of their formulas, in order.
export fn Separator.push(edit self, chunk: Str, render: fn(Formula) -> Text) -> Output {
  // No prose is lost or changed, and what hasn't come out yet is still waiting. The renderer's
  // answers stand in place of the formulas. A claim that names `render` isn't proved for one in
  // Rust, so only the last of these does.
  claim (old @done).is_prefix_of(@done)
  claim buffer.joined(history.sources(@done_since(old self))) + @buffer.pending.bytes
    == (old @buffer.pending).bytes + chunk.bytes
  claim every text in history.sources(@done_since(old self)) { buffer.is_paragraph(text.bytes) }
  claim result.is_made_from(@done_since(old self))
  claim history.was_rendered_by(@done_since(old self), render)

  var output = Output {}
  paragraphs = @buffer.push(chunk)
  for index, paragraph in paragraphs {
    invariant (old @done).is_prefix_of(@done)
    invariant history.sources(@done_since(old self)) == paragraphs[..index]
    invariant output.is_made_from(@done_since(old self))
    invariant history.was_rendered_by(@done_since(old self), render)

    spec earlier = @done_since(old self)
    @add_paragraph(paragraph, render, edit output)

    // Without this step, the search for the invariants is long and may fail.
    prove @done_since(old self) == earlier + [@done[@done.size - 1]]
  }

  output
}

// Ends the article, and returns its last paragraph and its table of labels.
export fn Separator.finish(take self, render: fn(Formula) -> Text) -> Output {
  // The last paragraph is treated like the others.
  claim any last: Paragraph {
    @ends_with(last, result) and history.was_rendered_by([last], render)
  }

  var output = Output {}
  @add_paragraph(@buffer.pending, render, edit output)
  if @open_block is some(block) { output.problems.push(block.problem) }
  spec done = @done

  // The paragraph that was just added is the one that the claim asks for.
  prove done.last() is some(last)
    and done == old @done + [last]
    and history.was_rendered_by([last], render)
  (labels, problems) = (take @ledger).close()
  prove history.is_listed_in(done, labels)
  output.labels = labels
  output.problems.append(problems)
  prove done.last() is some(last) and (old self).ends_with(last, output)
  output
}

// Does a whole article in one call. Its printed numbers run straight through.
export fn separate(article: Str, render: fn(Formula) -> Text) -> Output {
  claim any whole: history.Article {
    whole.turns(article, :straight_through, result)
      and history.was_rendered_by(whole.paragraphs, render)
  }

  separate_with_numbering(article, :straight_through, render)
}

// Does a whole article in one call, with a choice of how its printed numbers run.
export fn separate_with_numbering(
  article: Str,
  scheme: Numbering,
  render: fn(Formula) -> Text,
) -> Output {
  // The prose is kept whatever the renderer returns, and its answers stand in place of the
  // formulas.
  claim any whole: history.Article {
    whole.turns(article, scheme, result) and history.was_rendered_by(whole.paragraphs, render)
  }

  var separator = Separator.with_numbering(scheme)
  var output = separator.push(article, render)
  spec pushed = separator
  last = separator.finish(render)
  spec ending = last
  output.text.add(last.text)
  output.problems.extend(last.problems)
  output.labels = last.labels
  prove every paragraph: Paragraph {
    if pushed.ends_with(paragraph, ending) and history.was_rendered_by([paragraph], render) {
      history.Article { paragraphs: pushed.done + [paragraph] }.turns(article, scheme, output)
        and history.was_rendered_by(pushed.done + [paragraph], render)
    }
  }

  output
}

fn Separator.add_paragraph(edit self, text: Str, render: fn(Formula) -> Text, edit output: Output) {
  claim @done.last() is some(last)
    and @done == old @done + [last]
    and last.source == text
    and output.text.bytes == (old output.text).bytes + history.page([last])
    and output.problems == old output.problems + last.problems
  claim history.was_rendered_by(@done_since(old self), render)

  spec before = history.sequence_of(@done, @scheme)

  found = scan_paragraph(text, @location, edit @open_block)
  serials =
    follow_cues(text, found.cues, @location, edit @printer, edit @ledger, proof_only(before))
  var numbers = NumberQueue.new(serials, @last_number), locator = Locator.new(text, @location)
  rendered = render_formulas(text, found.spans, edit locator, edit numbers, edit @ledger, render)
  output.text.add(splicing.splice(text, found.spans, rendered.replacements))
  output.problems.append(problems_in(text, found.faults, @location))
  @last_number += numbers.taken
  @location = locator.locate(text.size)

  // Nothing below runs. It adds the paragraph to the history that the claims are about.
  spec record = Paragraph {
    source: text,
    block_before: (old @open_block)?.name,
    block_after: @open_block?.name,
    found,
    formulas: rendered.formulas,
    replacements: rendered.replacements,
    problems: output.problems[(old output.problems).size..],
  }

  // The last two lemmas keep the search for the type's claims short.
  proof {
    splicing.only_formulas_are_cut(text.bytes, found.spans, record.formula_sources())
    history.one_more_is_printed(@done, record, @scheme)
    history.one_more_is_listed(@done, record, (old @ledger).row_labels(), @ledger.row_labels())
  }

  @done = proof_only(@done + [record])
}

// Scans what follows any verbatim block that the paragraph starts in.
fn scan_paragraph(text: Str, start: Location, edit open_block: OpenBlock?) -> Findings {
  claim result == history.findings_in(text, (old open_block)?.name)
  claim open_block?.name == history.block_left_by(text, (old open_block)?.name)
  claim history.follows_its_outline(text, (old open_block)?.name, result, open_block?.name)

  // Each automatically numbered row has a cue, so the queue of numbers never runs out.
  claim equation_count(events_of(result.cues)) == findings.numbered_rows(result.spans)

  scanned = scan_source(text, open_block?.name) else return Findings {}
  open_block = none
  if scanned.unfinished_block is some(token) and token.kind is :unfinished_block(name) {
    location = start.after(text[..token.start])
    open_block = OpenBlock { name, problem: problem_at(text, unmatched(token), location) }
  }

  scanned.found
}

// Takes the printer and the ledger through a paragraph's cues. Returns what its automatically
// numbered rows print, in order.
fn follow_cues(
  text: Str,
  found: [Cue],
  start: Location,
  edit printer: Printer,
  edit ledger: Ledger,
  before: ProofOnly<Sequence>,
) -> List<Serial> {
  proved require printer.has_reached(before)

  spec after = replay(before, events_of(found))
  claim printer.has_reached(after)
  claim after.given == before.given + result.map(serial => serial.parts())
  claim ledger.row_labels() == (old ledger).row_labels()

  var serials = List<Serial>(), locator = Locator.new(text, start)
  for at, cue in found {
    spec so_far = replay(before, events_of(found[..at]))

    invariant printer.has_reached(so_far)
    invariant so_far.given == before.given + serials.map(serial => serial.parts())

    printer.follow(cue.event)
    ledger.follow(cue, printer, text, edit locator)
    if cue.event is :equation { serials.push(printer.last) }
  }

  serials
}

fn problems_in(text: Str, faults: [Fault], start: Location) -> List<Problem> {
  claim result.size == faults.size
  claim every i, fault in faults { history.reports(result[i], fault, text.bytes, start.offset) }

  var problems = List<Problem>(), locator = Locator.new(text, start)
  problems.reserve(faults.size)
  for fault in faults {
    problems.push(problem_at(text, fault, locator.locate(fault.token.start)))
  }

  problems
}

fn problem_at(text: Str, fault: Fault, location: Location) -> Problem {
  Problem { flaw: fault.flaw, delimiter: text[fault.token.start..fault.token.end], location }
}

spec fn Separator.done_since(self, earlier: Separator) -> [Paragraph] {
  @done[min(earlier.done.size, @done.size)..]
}

spec fn Output.is_made_from(self, paragraphs: [Paragraph]) -> Bool {
  @text.bytes == history.page(paragraphs) and @problems == history.problems(paragraphs)
}

// Whether `last` is a right reading of what's pending, and `output` is made from it.
spec fn Separator.ends_with(self, last: Paragraph, output: Output) -> Bool {
  last.source == @buffer.pending
    and history.is_faithful(@done + [last])
    and history.has_no_gaps(@done + [last])
    and history.is_printed(@done + [last], @scheme)
    and history.is_listed_in(@done + [last], output.labels)
    and output.text.bytes == history.page([last])
    and last.problems.is_prefix_of(output.problems)
}
