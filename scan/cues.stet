// The things in a paragraph that printed numbers and labels depend on.

import ./annotations { read_label }
import ./findings { Span, span_around }
import ./spec/event_order { commands_in, equations, events_of }
import ./tokens { SectionCounterValue, Kind, Token }

pub type Event =
  | equation  // A row that gets an automatic number.
  | section
  | appendix
  | section_counter(SectionCounterValue?)
  // The two ends of a set, which is a `subequations` environment.
  | set_start
  | set_end
  | label(Text)  // One outside the displays, with its key.

// An event, which takes up the bytes `start..end` of its paragraph. For an equation, those are its
// whole display's.
pub data Cue { event: Event, start: Size, end: Size }

fn event_of(kind: Kind) -> Event? {
  match kind {
    :section => :section
    :appendix | :open(:environment("appendix" | "appendices")) => :appendix
    :section_counter(value) => :section_counter(value)
    :open(:environment("subequations")) => :set_start
    :close(:environment("subequations")) => :set_end
    else => none
  }
}

// Adds those of running text. They count between inline delimiters too, or an unclosed formula
// could hide a section, and change every number after it.
pub fn add_commands(edit cues: List<Cue>, text: Str, tokens: [Token], formulas: [Span]) {
  claim events_of(cues) == events_of(old cues) + commands_in(tokens)

  for at, token in tokens {
    invariant events_of(cues) == events_of(old cues) + commands_in(tokens[..at])

    if event_of(token.kind) is some(event) {
      cues.push(Cue { event, start: token.start, end: token.end })
    } else if read_label(text, token) is some(label) {
      if span_around(formulas, token)?.style == :display { continue }  // It's a `$$` row's.
      cues.push(Cue { event: :label(label.key), start: label.start, end: label.end })
    }
  }
}

pub fn add_equations(edit cues: List<Cue>, display: Span) {
  claim events_of(cues)
    == events_of(old cues) + equations(display.rows.count(row => row.is_numbered))

  for at, row in display.rows {
    invariant events_of(cues)
      == events_of(old cues) + equations(display.rows[..at].count(seen => seen.is_numbered))

    if not row.is_numbered { continue }
    cues.push(Cue { event: :equation, start: display.open.start, end: display.close.end })
  }
}
