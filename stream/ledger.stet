// Keeps what isn't settled until the article ends.

import /scan/cues { Cue }
import /separator { Problem }
import ./locations { Locator }

pub type Ledger {
  // What to report if the set that's open isn't closed.
  open_set: Problem? = none,
  broken_sets: List<Problem> = [],
}

pub fn Ledger.new() -> Ledger { Ledger {} }

// `text` and `locator` are those of the cue's paragraph.
pub fn Ledger.follow(edit self, cue: Cue, text: Str, edit locator: Locator) {
  match cue.event {
    :set_start => {
      @abandon_set()
      location = locator.locate(cue.start)
      @open_set = Problem { flaw: :unclosed, delimiter: text[cue.start..cue.end], location }
    }
    :set_end => if @open_set.take() is none {
      location = locator.locate(cue.start)
      @broken_sets.push(Problem { flaw: :unopened, delimiter: text[cue.start..cue.end], location })
    }
    :section => @abandon_set()
    :equation | :appendix => {}
  }
}

fn Ledger.abandon_set(edit self) {
  if @open_set.take() is some(problem) { @broken_sets.push(problem) }
}

// Ends the article, and returns its problems in the order of the source.
pub fn Ledger.close(take self) -> List<Problem> {
  @abandon_set()
  @broken_sets
}
