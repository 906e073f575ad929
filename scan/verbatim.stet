// Finds where literal text ends. In such text, `$`, `%` and `\` are ordinary characters.

import ./reading

const block_names = ["verbatim", "verbatim*", "Verbatim", "lstlisting", "minted", "comment"]

pub fn is_block(name: Str) -> Bool {
  claim result == reading.is_verbatim(name.bytes)

  block_names.any(block => block == name)
}

// The position after the block's `\end`, or none if the block goes on past this text.
pub fn block_end(text: Str, at: Size, name: Str) -> Size? {
  require at <= text.size
  claim result == reading.ending_of(text.bytes, at, name.bytes)

  ending = "\\end\{{name}}"
  at + (try text.bytes[at..].find_bytes(ending)) + ending.size
}

// The position after the `|…|` or `*|…|` that follows `\verb`, or none if its line doesn't close
// it.
pub fn verb_end(text: Str, at: Size) -> Size? {
  start = if text.get(at) == '*' { at + 1 } else { at }
  fence = try text.get(start)
  if fence is '\\' | '\n' | 128..=255 { return none }

  end = start + 1 + try text.bytes[start + 1..].find_where(byte => byte == fence or byte == '\n')
  if text[end] == fence { end + 1 } else { none }
}

const ends_url = ascii_set("\{}\\\n")

// The position after the `{…}` that follows `\url` or `\href`, or none if it isn't a plain address.
pub fn url_end(text: Str, at: Size) -> Size? {
  require at <= text.size
  claim result == reading.address_end(text.bytes, at)

  if text.get(at) != '{' { return none }
  end = at + 1 + text.bytes[at + 1..].find_in_or_end(ends_url)
  if text.get(end) == '}' { end + 1 } else { none }
}
