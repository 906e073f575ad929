// Works out what each automatically numbered row prints.

import /scan/cues { Event }
import /scan/tokens { SectionCounterValue }
import ./numbering { Numbering, Section, Serial }
import ./spec/sequence { Sequence, last_ordinal }

// A set takes its number at its first equation.
pub type SetState = closed | empty | numbered

pub type Printer {
  // The latest equation's number, or at a section's start, where its count carries on from.
  pub readonly last: Serial,
  next_section: Section = Section { ordinal: 1 },
  // The last ordinal of each section that had any when it ended. If the author sets the counter
  // back to one of these, its count carries on, or two rows would print the same number.
  last_ordinals: Map<Section, Size> = Map(),
  set: SetState = :closed,
}

pub fn Printer.new(scheme: Numbering) -> Printer {
  Printer { last: Serial { section: if scheme is :by_section { Section {} } else { none } } }
}

pub fn Printer.follow(edit self, event: Event) {
  match event {
    :equation => @count_equation()
    :section => @start_section()
    :appendix => if not @next_section.is_appendix {
      @next_section = Section { is_appendix: true, ordinal: 1 }
    }
    :section_counter(value) => if @section_after(value) is some(section) { @next_section = section }
    :set_start => @set = :empty
    :set_end => @set = :closed
    :label(_) => {}
  }
}

// At a section's start, whether its count carries on from earlier equations with its number.
pub fn Printer.carries_on(self) -> Bool { @last.section is not none and @last.ordinal > 0 }

// Whether numbers run by section, and this value of the counter can't be followed.
pub fn Printer.ignores(self, value: SectionCounterValue?) -> Bool {
  @last.section is not none and @section_after(value) is none
}

// The section that follows this value of the counter, if there is one. No letter comes before A.
fn Printer.section_after(self, value: SectionCounterValue?) -> Section? {
  ordinal = 1 + try value
  if ordinal == 0 and @next_section.is_appendix { return none }
  Section { ..@next_section, ordinal }
}

fn Printer.count_equation(edit self) {
  match @set {
    :closed => @last = Serial { ..@last, ordinal: @last.ordinal + 1, letter: 0 }
    :empty => {
      @last = Serial { ..@last, ordinal: @last.ordinal + 1, letter: 1 }
      @set = :numbered
    }
    :numbered => @last.letter += 1
  }
}

fn Printer.start_section(edit self) {
  @set = :closed
  previous = @last.section else return
  if @last.ordinal > 0 { @last_ordinals[previous] = @last.ordinal }
  @last = Serial { section: @next_section, ordinal: @last_ordinals.get(@next_section) else 0 }
  @next_section.ordinal += 1
}

pub spec fn Printer.has_reached(self, state: Sequence) -> Bool {
  @last.parts() == state.last
    and @next_section.is_appendix == state.is_past_appendix
    and @next_section.ordinal == state.section_counter + 1
    and @set == state.set
    and every section: Section {
      kept = @last_ordinals.get(section) else 0
      reached = last_ordinal(state.given, section.is_appendix, section.ordinal)
      if @last.section is some(current) {
        if section == current {
          kept <= reached and reached == @last.ordinal
        } else {
          kept == reached
        }
      }
    }
}
