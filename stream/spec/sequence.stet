// Says for the claims which numbers a series of events gives out, and proves that they have no gap
// or repeat, and when their sections are in order. None of this is kept at run time.

import /scan/cues { Event }
import /scan/spec/event_order { equation_count }
import ../numbering { Numbering }
import ../printing { SetState }

// The parts of a printed number. Its letter is 0 outside a set.
pub spec data Number {
  has_section: Bool,
  is_appendix: Bool = false,
  section: Int = 0,
  ordinal: Int = 0,
  letter: Int = 0,
}

pub spec data Sequence {
  // What each automatic number so far prints as.
  given: List<Number> = [],
  last: Number,
  is_past_appendix: Bool = false,
  // As in LaTeX, this is one less than the next section's number.
  section_counter: Int = 0,
  set: SetState = :closed,
}

spec fn zero(scheme: Numbering) -> Number { Number { has_section: scheme is :by_section } }

pub spec fn article_start(scheme: Numbering) -> Sequence { Sequence { last: zero(scheme) } }

pub spec fn Sequence.after(self, event: Event) -> Sequence {
  match event {
    :equation => {
      next = if @set is :numbered {
        Number { ..@last, letter: @last.letter + 1 }
      } else {
        Number { ..@last, ordinal: @last.ordinal + 1, letter: if @set is :empty { 1 } else { 0 } }
      }

      set: SetState = if @set is :closed { :closed } else { :numbered }
      Sequence { ..self, given: @given + [next], last: next, set }
    }
    :section => {
      if not @last.has_section { return Sequence { ..self, set: :closed } }
      section = @section_counter + 1
      start = Number { has_section: true, is_appendix: @is_past_appendix, section }
      last = Number { ..start, ordinal: last_ordinal(@given, @is_past_appendix, section) }
      Sequence { ..self, last, section_counter: section, set: :closed }
    }
    :appendix if not @is_past_appendix => {
      Sequence { ..self, is_past_appendix: true, section_counter: 0 }
    }
    :section_counter(some(value)) if value >= 0 or not @is_past_appendix => {
      Sequence { ..self, section_counter: value }
    }
    :set_start => Sequence { ..self, set: :empty }
    :set_end => Sequence { ..self, set: :closed }
    :appendix | :section_counter(_) | :label(_) => self
  }
}

// The ordinal of the last of these numbers that's in a section, or 0 if none is.
pub spec fn last_ordinal(numbers: [Number], is_appendix: Bool, section: Int) -> Int {
  claim if every number in numbers { number.ordinal >= 0 } { result >= 0 }

  last = numbers.last() else return 0
  if last.is_appendix == is_appendix and last.section == section { return last.ordinal }
  last_ordinal(numbers[..numbers.size - 1], is_appendix, section)
}

pub spec fn replay(start: Sequence, events: [Event]) -> Sequence {
  claim start.given.is_prefix_of(result.given)
  claim result.given.size == start.given.size + equation_count(events)

  event = events.last() else return start
  replay(start, events[..events.size - 1]).after(event)
}

// Whether `next` may come after these numbers: as the next number of its section or article, which
// starts at 1, or as the next letter after the last of them.
pub spec fn leaves_no_gap(earlier: [Number], next: Number) -> Bool {
  if 0 <= next.letter <= 1 {
    return next.ordinal == last_ordinal(earlier, next.is_appendix, next.section) + 1
  }

  next.letter > 1 and earlier.last() == Number { ..next, letter: next.letter - 1 }
}

pub spec fn run_without_gaps(numbers: [Number]) -> Bool {
  every i, number in numbers { leaves_no_gap(numbers[..i], number) }
}

pub spec fn keep_sections_in_order(numbers: [Number]) -> Bool {
  every i in 1..numbers.size { not is_in_earlier_section(numbers[i], numbers[i - 1]) }
}

spec fn share_a_section(a: Number, b: Number) -> Bool {
  a.is_appendix == b.is_appendix and a.section == b.section
}

spec fn is_in_earlier_section(a: Number, b: Number) -> Bool {
  if a.is_appendix == b.is_appendix { a.section < b.section } else { b.is_appendix }
}

// Whether `a` is before `b`, if they share a section.
spec fn may_precede(a: Number, b: Number) -> Bool {
  if not share_a_section(a, b) { return true }
  if a.ordinal == b.ordinal { a.letter < b.letter } else { a.ordinal < b.ordinal }
}

pub spec fn Number.suits(self, scheme: Numbering) -> Bool {
  @has_section == (scheme is :by_section)
    and (@has_section or share_a_section(self, zero(scheme)))
    and @section >= 0
    and @ordinal >= 0
    and @letter >= 0
}

pub spec fn Sequence.is_sound(self, scheme: Numbering) -> Bool {
  run_without_gaps(@given)
    and (every j in 0..@given.size {
      every i in 0..j { may_precede(@given[i], @given[j]) }
    })
    and (every number in @given {
      number.suits(scheme)
        and number.ordinal <= last_ordinal(@given, number.is_appendix, number.section)
    })
    and @last.suits(scheme)
    and @last.ordinal == last_ordinal(@given, @last.is_appendix, @last.section)
    and @section_counter >= -1
    and (@is_past_appendix or not @last.is_appendix)
    and if @set is :numbered { @given.last() == @last and @last.letter > 0 }
}

pub proof fn it_stays_sound(start: Sequence, events: [Event], scheme: Numbering) {
  require start.is_sound(scheme)
  claim replay(start, events).is_sound(scheme)

  if events.last() is some(event) { it_stays_sound(start, events[..events.size - 1], scheme) }
}

// Whether no `\setcounter` among these events lowers the counter.
pub spec fn never_lower_the_counter(start: Sequence, events: [Event]) -> Bool {
  event = events.last() else return true
  earlier = events[..events.size - 1]
  never_lower_the_counter(start, earlier)
    and if event is :section_counter(_) {
      replay(start, events).section_counter >= replay(start, earlier).section_counter
    }
}

// Whether the counter has been lowered so far that the next section will come before this one.
pub spec fn Sequence.is_set_back(self) -> Bool {
  @last.is_appendix == @is_past_appendix and @section_counter + 1 < @last.section
}

// Whether the sections are in order after the first `count` numbers, and the next will be too.
pub spec fn Sequence.goes_forward_after(self, count: Int) -> Bool {
  0 <= count <= @given.size
    and keep_sections_in_order(@given[count..])
    and (if @given.size > count { not is_in_earlier_section(@last, @given[@given.size - 1]) })
    and not @is_set_back()
}

pub proof fn it_goes_forward(start: Sequence, events: [Event], scheme: Numbering) {
  require start.is_sound(scheme) and never_lower_the_counter(start, events)
  require events.first() == :section or not start.is_set_back()
  claim replay(start, events).goes_forward_after(start.given.size)

  if events.last() is some(event) {
    earlier = events[..events.size - 1]
    it_stays_sound(start, earlier, scheme)
    if earlier.size > 0 { it_goes_forward(start, earlier, scheme) }
  }
}

pub proof fn replay_in_two_parts(start: Sequence, first: [Event], second: [Event]) {
  claim replay(start, first + second) == replay(replay(start, first), second)

  if second.size > 0 { replay_in_two_parts(start, first, second[..second.size - 1]) }
}
