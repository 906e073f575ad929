// Separates the formulas in an article's LaTeX source from its prose, numbers the equations, hands
// each formula to the caller's renderer, and splices the replacements back in.

import ./scan/findings { Fault, Span, unmatched }
import ./scan/paragraph { Findings }
import ./scan/source { scan_source }
import ./stream/buffer { Buffer }
import ./stream/locations { Locator }
import ./stream/numbering { Counter }
import ./stream/splicing

pub type Location = locations.Location
pub type Row = numbering.Row
pub type Style = findings.Style
pub type Flaw = findings.Flaw

// What the renderer is given.
pub data Formula {
  // The formula as it was written, with its delimiters. Return this to leave it as it is.
  source: Text,
  // What's between the delimiters, with any comments and nested prose.
  body: Text,
  style: Style,
  // The name of the environment that opened it, such as `align*`, if one did.
  environment: Text?,
  // A display's equations, with their numbers. It has at least one, and an inline formula has none.
  rows: List<Row>,
  // Where its opening delimiter starts.
  location: Location,
}

// A broken delimiter.
pub data Problem {
  flaw: Flaw,
  // The delimiter as it was written, such as `$` or `\end{align}`.
  delimiter: Text,
  location: Location,
}

Problem is Shown {
  fn text(self) -> Text { "{@location}: {@flaw.name} {@delimiter}" }
}

// The part of the article that a call has finished, which may be empty.
pub data Output {
  // The prose as it was written, with a replacement in place of each formula.
  text: Text = "",
  // The broken delimiters, in the order of the source.
  problems: List<Problem> = [],
}

// Works through one article. It holds only the paragraph that hasn't ended yet.
pub unique type Separator {
  buffer: Buffer,
  // Where that paragraph starts.
  location: Location,
  counter: Counter,
  open_block: OpenBlock? = none,
}

// A verbatim block that began in an earlier paragraph, and what to report if it never ends.
data OpenBlock { name: Text, problem: Problem }

export fn Separator.new() -> Separator {
  Separator { buffer: Buffer.new(), location: locations.article_start, counter: Counter.new() }
}

// Takes the next chunk of source, which may be cut anywhere, and returns the paragraphs that it
// completes. `render` is called once for each of their formulas, in order.
export fn Separator.push(edit self, chunk: Str, render: fn(Formula) -> Text) -> Output {
  // No prose is lost or changed: what hasn't come out yet is still waiting.
  claim if keeps_formulas(render) {
    result.text.bytes + @buffer.pending.bytes == (old @buffer.pending).bytes + chunk.bytes
  }

  var output = Output {}
  paragraphs = @buffer.push(chunk)
  for index, paragraph in paragraphs {
    invariant if keeps_formulas(render) { output.text.bytes == buffer.joined(paragraphs[..index]) }

    @add_paragraph(paragraph, render, edit output)
  }

  output
}

// Ends the article, and returns its last paragraph.
export fn Separator.finish(take self, render: fn(Formula) -> Text) -> Output {
  claim if keeps_formulas(render) { result.text == old @buffer.pending }

  var output = Output {}
  @add_paragraph(@buffer.pending, render, edit output)
  if @open_block is some(block) { output.problems.push(block.problem) }
  output
}

// Does a whole article in one call.
export fn separate(article: Str, render: fn(Formula) -> Text) -> Output {
  claim if keeps_formulas(render) { result.text == article }

  var separator = Separator.new()
  var output = separator.push(article, render)
  last = separator.finish(render)
  output.text.add(last.text)
  output.problems.extend(last.problems)
  output
}

fn Separator.add_paragraph(edit self, text: Str, render: fn(Formula) -> Text, edit output: Output) {
  claim if keeps_formulas(render) { output.text.bytes == (old output.text).bytes + text.bytes }

  found = scan_paragraph(text, @location, edit @open_block)

  var replacements = List<Text>(), locator = Locator.new(text, @location)
  for index, span in found.spans {
    invariant if keeps_formulas(render) {
      every i in 0..index {
        splicing.is_source(replacements[i].bytes, text.bytes, found.spans[i])
      }
    }

    rows = @counter.number(span.rows)
    replacements.push(render(formula_at(text, span, rows, locator.locate(span.open.start))))
  }

  output.text.add(splicing.splice(text, found.spans, replacements))
  output.problems.append(problems_in(text, found.faults, @location))
  @location = locator.locate(text.size)
}

// Scans what follows any verbatim text that the paragraph starts with.
fn scan_paragraph(text: Str, start: Location, edit open_block: OpenBlock?) -> Findings {
  scanned = scan_source(text, open_block?.name) else return Findings {}
  open_block = none
  if scanned.unfinished_block is some(token) and token.kind is :unfinished_block(name) {
    location = start.after(text[..token.start])
    open_block = OpenBlock { name, problem: problem_at(text, unmatched(token), location) }
  }

  scanned.found
}

fn formula_at(text: Str, span: Span, take rows: List<Row>, location: Location) -> Formula {
  Formula {
    source: text[span.open.start..span.close.end],
    body: text[span.open.end..span.close.start],
    style: span.style,
    environment: if span.open.kind is :open(:math(environment)) {
      environment.name()
    } else {
      none
    },
    rows,
    location,
  }
}

fn problems_in(text: Str, faults: [Fault], start: Location) -> List<Problem> {
  var locator = Locator.new(text, start)
  faults.map(fault => problem_at(text, fault, locator.locate(fault.token.start)))
}

fn problem_at(text: Str, fault: Fault, location: Location) -> Problem {
  Problem { flaw: fault.flaw, delimiter: text[fault.token.start..fault.token.end], location }
}

// Whether the renderer returns every formula as it was written.
spec fn keeps_formulas(render: fn(Formula) -> Text) -> Bool {
  every formula: Formula { render(formula) == formula.source }
}
