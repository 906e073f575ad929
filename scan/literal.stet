// Finds where literal text ends. In such text, `$`, `%` and `\` are ordinary characters. It has
// three forms: fenced text, an address and a verbatim block.

import ./spec/reading
import ./tokens { letters, skip_blanks, spaces }

// The commands that take literal text. One that `cuts_off_others` is never part of an address or of
// options, so it shows that they weren't closed. TikZ has a `\path` too, whose nodes hold real
// formulas, so that command's text has to come at once.
pub table Command | fence: Fence   | address: Address | cuts_off_others: Bool {
  verb            | :any_character | :not_taken       | false
  url             | :at_once       | :after_options   | true
  href            | :not_taken     | :after_options   | true
  nolinkurl       | :not_taken     | :after_options   | false
  path            | :at_once       | :at_once         | false
  lstinline       | :after_options | :after_options   | false
}

// Where a command's fenced text may open. This is tried before its address.
pub type Fence =
  | not_taken
  | any_character  // Whatever follows the command and any star is the fence.
  | at_once        // A `|` or `!` straight after the command.
  | after_options  // The same, or straight after its `[options]`.

// Where a command's address, which is a group in braces, may open.
pub type Address =
  | not_taken
  | at_once        // Straight after the command.
  | after_options  // After any white space and `[options]`.

const block_names = [
  "verbatim", "verbatim*", "Verbatim", "Verbatim*", "lstlisting", "minted", "comment",
]

pub fn is_block(name: Str) -> Bool {
  claim result == reading.is_verbatim(name.bytes)

  block_names.any(block => block == name)
}

// The position after the block's `\end`, or none if the block goes on past this text.
pub fn block_end(text: Str, at: Size, name: Str) -> Size? {
  require at <= text.size
  claim result == reading.ending_of(text.bytes, at, name.bytes)

  ending = "\\end\{{name}}"
  at + (try text.bytes[at..].find_bytes(ending)) + ending.size
}

// Where the first fence is, if the `command` that ends at `at` has fenced text.
pub fn opening_fence(text: Str, at: Size, command: Command) -> Size? {
  require at <= text.size

  fence = match command.fence {
    :not_taken => return none
    :any_character => return if text.get(at) == '*' { at + 1 } else { at }
    :at_once => at
    :after_options => try options_end(text, at, command)
  }

  if text.get(fence) is some('|' | '!') { fence } else { none }
}

// The position after the twin of the fence at `start`, or none if its line doesn't have one.
pub fn fence_end(text: Str, start: Size) -> Size? {
  fence = try text.get(start)
  if fence is '\\' | '\n' | 128..=255 { return none }

  end = start + 1 + try text.bytes[start + 1..].find_where(byte => byte == fence or byte == '\n')
  if text[end] == fence { end + 1 } else { none }
}

// The position after the `{…}` of the `command` that ends at `at`, or none if it has no address.
pub fn address_end(text: Str, at: Size, command: Command) -> Size? {
  require at <= text.size
  claim if reading.takes_an_address(text.bytes, at, command.name.bytes) {
    result == reading.address_end(text.bytes, at, command.name.bytes)
  } else {
    result is none
  }

  brace = match command.address {
    :not_taken => return none
    :at_once => at
    :after_options => text.bytes.skip(try options_end(text, at, command), spaces)
  }

  if text.get(brace) == '{' { argument_end(text.bytes, brace + 1, '}', command) } else { none }
}

// Passes over any options, as in `\href[page=2]{…}`. Returns none if they aren't closed.
fn options_end(text: Str, at: Size, command: Command) -> Size? {
  require at <= text.size

  bracket = text.bytes.skip(at, spaces)
  if text.get(bracket) == '[' { argument_end(text.bytes, bracket + 1, ']', command) } else { at }
}

// The position after the first `closer` from `start` on that isn't escaped or in braces.
fn argument_end(text: [u8], start: Size, closer: u8, command: Command) -> Size? {
  claim result == reading.argument_end(text, start, closer, 0, command.name.bytes)

  var at = start, depth = 0
  while text.get(at) is some(byte) {
    invariant reading.argument_end(text, at, closer, depth, command.name.bytes)
      == reading.argument_end(text, start, closer, 0, command.name.bytes)

    at += 1
    if byte == closer and depth == 0 { return at }
    match byte {
      '{' => depth += 1
      '}' => if depth == 0 { return none } else { depth -= 1 }
      '\\' => {
        if cuts_off_an_argument(text, at, command) { return none }
        at += 1
      }
      else => {}
    }
  }

  none
}

// Whether the word at `at`, after a backslash, shows that an argument of `command` wasn't closed.
// Stopping there keeps it from swallowing a numbered equation, and keeps many such arguments from
// each reading the whole paragraph.
fn cuts_off_an_argument(text: [u8], at: Size, command: Command) -> Bool {
  require 0 < at <= text.size
  claim result == reading.is_never_in_a_link(text, at - 1, command.name.bytes)

  end = text.skip(at, letters)
  word = text[at..end]
  word == "par"
    or Command.all.any(other => other.cuts_off_others and word == other.name.bytes)
    or (word == "end" and not names_inline_math(text, end))
    or (word == command.name.bytes and text.get(text.skip(end, spaces)) is some('{' | '['))
}

// Whether the `\end` that ends at `at` is an inline delimiter. This looks no further than the next
// `\end`, or a line of many `\end%` would be read once for each.
fn names_inline_math(text: [u8], at: Size) -> Bool {
  require at <= text.size
  claim result == reading.names_inline_math(text, at)

  (rest, _) = text[at..].cut_bytes(`\end`)
  name = rest[skip_blanks(rest, 0)..]
  name.starts_with(`{math}`) or name.starts_with(`{math*}`)
}
