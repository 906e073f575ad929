// Finds where literal text ends. In such text, `$`, `%` and `\` are ordinary characters.

import ./reading
import ./tokens { letters, spaces }

const block_names = ["verbatim", "verbatim*", "Verbatim", "lstlisting", "minted", "comment"]

pub fn is_block(name: Str) -> Bool {
  claim result == reading.is_verbatim(name.bytes)

  block_names.any(block => block == name)
}

// The position after the block's `\end`, or none if the block goes on past this text.
pub fn block_end(text: Str, at: Size, name: Str) -> Size? {
  require at <= text.size
  claim result == reading.ending_of(text.bytes, at, name.bytes)

  ending = "\\end\{{name}}"
  at + (try text.bytes[at..].find_bytes(ending)) + ending.size
}

// The position after the `|…|` or `*|…|` that follows `\verb`, or none if its line doesn't close
// it.
pub fn verb_end(text: Str, at: Size) -> Size? {
  start = if text.get(at) == '*' { at + 1 } else { at }
  fence = try text.get(start)
  if fence is '\\' | '\n' | 128..=255 { return none }

  end = start + 1 + try text.bytes[start + 1..].find_where(byte => byte == fence or byte == '\n')
  if text[end] == fence { end + 1 } else { none }
}

// The position after the `{…}` that follows `\url` or `\href`, or none if there's no such address.
pub fn url_end(text: Str, at: Size) -> Size? {
  require at <= text.size
  claim result == reading.address_end(text.bytes, at, "url")

  var next = text.bytes.skip(at, spaces)
  if text.get(next) == '[' {  // As in `\href[page=2]{…}`.
    next = text.bytes.skip(try argument_end(text.bytes, next + 1, ']'), spaces)
  }

  if text.get(next) == '{' { argument_end(text.bytes, next + 1, '}') } else { none }
}

// The position after the first `closer` from `start` on that isn't escaped or in braces.
fn argument_end(text: [u8], start: Size, closer: u8) -> Size? {
  claim result == reading.argument_end(text, start, closer, 0, "url")

  var at = start, depth = 0
  while text.get(at) is some(byte) {
    invariant reading.argument_end(text, at, closer, depth, "url")
      == reading.argument_end(text, start, closer, 0, "url")

    at += 1
    if byte == closer and depth == 0 { return at }
    match byte {
      '{' => depth += 1
      '}' => if depth == 0 { return none } else { depth -= 1 }
      '\\' => {
        // These show that the link wasn't closed. Stopping at them keeps it from swallowing a
        // numbered equation, and keeps many such links from each reading the whole paragraph.
        if text[at..text.skip(at, letters)] is "end" | "par" | "url" | "href" { return none }
        at += 1
      }
      else => {}
    }
  }

  none
}
