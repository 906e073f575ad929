// Finds where literal text ends. In such text, `$`, `%` and `\` are ordinary characters.

import ./reading
import ./tokens { letters, spaces }

const block_names = ["verbatim", "verbatim*", "Verbatim", "lstlisting", "minted", "comment"]

pub fn is_block(name: Str) -> Bool {
  claim result == reading.is_verbatim(name.bytes)

  block_names.any(block => block == name)
}

// The position after the block's `\end`, or none if the block goes on past this text.
pub fn block_end(text: Str, at: Size, name: Str) -> Size? {
  require at <= text.size
  claim result == reading.ending_of(text.bytes, at, name.bytes)

  ending = "\\end\{{name}}"
  at + (try text.bytes[at..].find_bytes(ending)) + ending.size
}

// The position after the `|…|` or `*|…|` that follows `\verb`, or none if its line doesn't close
// it.
pub fn verb_end(text: Str, at: Size) -> Size? {
  start = if text.get(at) == '*' { at + 1 } else { at }
  fence = try text.get(start)
  if fence is '\\' | '\n' | 128..=255 { return none }

  end = start + 1 + try text.bytes[start + 1..].find_where(byte => byte == fence or byte == '\n')
  if text[end] == fence { end + 1 } else { none }
}

// The position after the `{…}` that follows `\url` or `\href`, or none if there's no such address.
pub fn url_end(text: Str, at: Size) -> Size? {
  require at <= text.size
  claim result == reading.address_end(text.bytes, at)

  brace = text.bytes.skip(skip_options(text, text.bytes.skip(at, spaces)), spaces)
  if text.get(brace) != '{' { return none }

  var end = brace + 1, depth = 1
  while text.get(end) is some(byte) {
    end += 1
    match byte {
      '{' => depth += 1
      '}' => if depth == 1 { return end } else { depth -= 1 }
      '\\' => {
        // These show that the address wasn't closed. Stopping at them keeps it from swallowing a
        // numbered equation, and keeps many such links from each reading the whole paragraph.
        word = text.bytes[end..text.bytes.skip(end, letters)]
        if word is "begin" | "end" | "par" | "url" | "href" { return none }
        end += 1
      }
      else => {}
    }
  }

  none
}

const ends_options = ascii_set("]\\$%")

// Passes over any `[…]` at `at`, as in `\href[page=2]{…}`.
fn skip_options(text: Str, at: Size) -> Size {
  require at <= text.size

  if text.get(at) != '[' { return at }
  end = at + text.bytes[at..].find_in_or_end(ends_options)
  if text.get(end) == ']' { end + 1 } else { at }
}
