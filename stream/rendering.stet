// Hands a paragraph's formulas to the caller's renderer.

import /scan/findings { Span, numbered_rows }
import /separator { Formula }
import ./ledger { Ledger, lists_the_keys }
import ./locations { Location, Locator }
import ./numbering { NumberQueue, Row, print_the_serials }
import ./spec/history

// What the renderer was given for each span, and what it returned.
pub data Rendered { formulas: ProofOnly<List<Formula>>, replacements: List<Text> }

// Numbers each formula, lists its labels and renders it. Only one formula is in memory at a time.
pub fn render_formulas(
  text: Str,
  spans: [Span],
  edit locator: Locator,
  edit numbers: NumberQueue,
  edit ledger: Ledger,
  render: fn(Formula) -> Text,
) -> Rendered {
  proved require numbers.taken == 0 and numbers.serials.size == numbered_rows(spans)

  // Each span is rendered as the formula that it is.
  claim result.formulas.size == spans.size and result.replacements.size == spans.size
  claim every i in 0..spans.size { result.replacements[i] == render(result.formulas[i]) }
  claim are_made_from(result.formulas, spans, text.bytes, (old locator).origin())
  claim locator.origin() == (old locator).origin()

  // The formulas use up the queue, in order.
  claim numbers.taken == numbered_rows(spans)
  claim are_numbered_from(result.formulas, spans, old numbers)

  // Their keys are added to the ledger, which loses none.
  claim (old ledger).row_labels().is_prefix_of(ledger.row_labels())
  claim every formula in result.formulas { lists_the_keys(ledger.row_labels(), formula.rows) }

  var replacements = List<Text>()
  spec var formulas: List<Formula> = []
  for index, span in spans {
    invariant formulas.size == index and replacements.size == index
    invariant numbers.taken == numbered_rows(spans[..index])
    invariant are_numbered_from(formulas, spans, old numbers)

    rows = numbers.number_rows(span.rows)
    formula = formula_at(text, span, rows, locator.locate(span.open.start))
    spec formulas += [formula]
    ledger.add_rows(span, formula)
    replacements.push(render(formula))
  }

  Rendered { formulas: proof_only(formulas), replacements }
}

fn formula_at(text: Str, span: Span, take rows: List<Row>, location: Location) -> Formula {
  claim history.describes(result, span, text.bytes, location.offset - span.open.start)
  claim result.rows == rows

  Formula {
    source: text[span.open.start..span.close.end],
    body: text[span.open.end..span.close.start],
    style: span.style,
    environment: span.environment(),
    rows,
    location,
  }
}

// Whether these are the formulas of the first spans, in a paragraph that starts at `offset`.
pub spec fn are_made_from(formulas: [Formula], spans: [Span], text: [u8], offset: Int) -> Bool {
  formulas.size <= spans.size
    and every i, formula in formulas { history.describes(formula, spans[i], text, offset) }
}

// Whether the formulas of the first spans have the first of a queue's numbers, with no gap.
pub spec fn are_numbered_from(formulas: [Formula], spans: [Span], queue: NumberQueue) -> Bool {
  first = queue.number_before + 1
  history.has_its_rows(formulas, spans, queue.number_before)
    and history.numbers_in(formulas)
      == range_list(first, first + numbered_rows(spans[..formulas.size]))
    and every formula in formulas {
      print_the_serials(formula.rows, queue.serials, queue.number_before)
    }
}
