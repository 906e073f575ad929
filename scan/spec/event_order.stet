// Says for the claims which events a paragraph's printed numbers follow, and proves that its
// running-text delimiters can't change them. A scan is proved to agree.

import ../cues { Cue, Event }
import ../paragraph { cuts_off_a_display }
import ../tokens { Kind, Token, is_running_text_delimiter }
import ./containment {
  intertext_displays, numbers_used, open_display, outline, the_same_display_is_open,
}

// The events of some cues, without the labels, which change no number.
pub spec fn events_of(found: [Cue]) -> [Event] {
  found.filter_map(cue => if cue.event is :label(_) { none } else { some(cue.event) })
}

// `all` reads a display that's still open as prose, and `before_display` stops at its start.
pub spec data Events { all: List<Event> = [], before_display: List<Event> = [] }

pub spec fn events_in(text: [u8], tokens: [Token]) -> Events {
  token = tokens.last() else return Events {}
  earlier = tokens[..tokens.size - 1]
  events = events_in(text, earlier)
  if open_display(earlier) is some(open) and token.closes(earlier[open]) {
    count = numbers_used(text, tokens) - numbers_used(text, earlier)
    Events { all: events.before_display + equations(count) }
  } else if cuts_off_a_display(token.kind) {
    Events { all: events.all, before_display: events.all }
  } else {
    Events { ..events, all: events.all + command(token.kind) }
  }
}

pub spec fn equations(count: Int) -> [Event] {
  claim equation_count(result) == max(count, 0)

  if count <= 0 { [] } else { equations(count - 1) + [Event.equation] }
}

pub spec fn equation_count(events: [Event]) -> Int { events.count(event => event is :equation) }

pub spec fn commands_in(tokens: [Token]) -> [Event] {
  claim equation_count(result) == 0

  token = tokens.last() else return []
  commands_in(tokens[..tokens.size - 1]) + command(token.kind)
}

pub spec fn command(kind: Kind) -> [Event] {
  match kind {
    :section => [Event.section]
    :appendix | :open(:environment("appendix" | "appendices")) => [Event.appendix]
    :section_counter(value) => [Event.section_counter(value)]
    :open(:environment("subequations")) => [Event.set_start]
    :close(:environment("subequations")) => [Event.set_end]
    else => []
  }
}

pub proof fn the_outline_decides_the_events(a_text: [u8], a: [Token], b_text: [u8], b: [Token]) {
  require outline(a) == outline(b)
  require intertext_displays(a_text, a) == intertext_displays(b_text, b)
  decreases a.size + b.size
  claim events_in(a_text, a) == events_in(b_text, b)

  a_earlier = a[..max(a.size - 1, 0)]
  b_earlier = b[..max(b.size - 1, 0)]
  the_same_display_is_open(a_earlier)
  the_same_display_is_open(b_earlier)
  if a.last() is some(token) and is_running_text_delimiter(token.kind) {
    the_outline_decides_the_events(a_text, a_earlier, b_text, b)
  } else if b.last() is some(token) and is_running_text_delimiter(token.kind) {
    the_outline_decides_the_events(a_text, a, b_text, b_earlier)
  } else if a.size > 0 and b.size > 0 {
    prove outline(a) == outline(a_earlier) + [a[a.size - 1].kind]
    prove outline(b) == outline(b_earlier) + [b[b.size - 1].kind]
    prove outline(a_earlier) == outline(b_earlier) and a[a.size - 1].kind == b[b.size - 1].kind
    the_outline_decides_the_events(a_text, a_earlier, b_text, b_earlier)
    prove numbers_used(a_text, a) == numbers_used(b_text, b)
    prove numbers_used(a_text, a_earlier) == numbers_used(b_text, b_earlier)
  }
}
