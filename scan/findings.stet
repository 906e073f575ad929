// What a scan finds in a paragraph. Positions are byte offsets from the paragraph's start.

import ./tokens { Token }

// Whether a formula runs in the line of text, or is set apart from it.
pub type Style = inline | display

// An equation's number as a reader sees it.
pub data PrintedNumber {
  // Such as `2.1a`, or what's in a `\tag`'s braces, which is LaTeX source. No parentheses are
  // added.
  text: Text,
  // Whether it's to be shown without parentheses, as `\tag*` asks.
  is_bare: Bool = false,
}

// A `\label`, up to the brace that closes its key.
pub data LabelSpan { key: Text, start: Size, end: Size }

// One equation of a display. Its positions count from the start of the display's body.
pub data RowSpan {
  start: Size,
  end: Size,
  is_numbered: Bool,
  tag: PrintedNumber? = none,
  // Those that stand in it or were passed on to it. Their positions are in the paragraph.
  labels: List<LabelSpan> = [],
}

// A formula, by its two delimiters. Only a display has rows.
pub data Span { open: Token, close: Token, style: Style, rows: List<RowSpan> = [] }

// The name of the environment that opened it, if one did.
pub fn Span.environment(self) -> Text? {
  if @open.kind is :open(:math(environment)) { environment.name() } else { none }
}

// The formula that a token is inside. The spans have to be in order.
pub fn span_around(spans: [Span], token: Token) -> read Span? {
  span = try spans.get(spans.partition_point(span => span.close.end <= token.start))
  if span.open.start < token.start { span } else { none }
}

// What's wrong with a broken delimiter, a label or a command.
pub type Flaw =
  // It opens something that isn't closed in time.
  | unclosed
  // It closes something that isn't open.
  | unopened
  // It's the label of a row or a set, and finds no number.
  | unnumbered
  // It's a label whose key an earlier one had, or a section whose equations carry on from earlier
  // ones with its number.
  | repeated
  // It's a `\setcounter{section}` that can't be followed.
  | ignored

// A broken delimiter.
pub data Fault { token: Token, flaw: Flaw }

// The fault of a token that has no partner.
pub fn unmatched(token: Token) -> Fault {
  Fault { token, flaw: if token.kind is :close(_) { :unopened } else { :unclosed } }
}

pub spec fn is_in_a_formula(spans: [Span], token: Token) -> Bool {
  any span in spans {
    span.open.start <= token.start and token.end <= span.close.end
  }
}

// A dollar sign may be reported as half of a `$$`.
pub spec fn is_reported(faults: [Fault], token: Token) -> Bool {
  any fault in faults {
    fault.token.start <= token.start and token.end <= fault.token.end
  }
}

pub spec fn numbered_rows(spans: [Span]) -> Int {
  spans.sum(span => span.rows.count(row => row.is_numbered))
}
