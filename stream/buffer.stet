// Turns chunks that are cut anywhere into whole paragraphs. Everything after this step sees one
// paragraph at a time, so neither the cuts nor a broken formula in another paragraph can affect it.

pub type Buffer {
  // The paragraph so far.
  pub readonly pending: Text = "",
  // Whether its last line is blank so far, which saves reading that line again for each chunk.
  is_line_blank: Bool = true,
}
  claim @is_line_blank == last_line_is_blank(@pending.bytes)
  claim has_no_blank_line(@pending.bytes)

pub fn Buffer.new() -> Buffer { Buffer {} }

// Returns the paragraphs that this chunk completes. Each includes the blank line that ends it.
pub fn Buffer.push(edit self, chunk: Str) -> List<Text> {
  // No byte is lost, repeated or moved.
  claim joined(result) + @pending.bytes == (old @pending).bytes + chunk.bytes

  // The cuts are at blank lines, and at all of them.
  claim every paragraph in result { is_paragraph(paragraph.bytes) }

  var paragraphs = List<Text>(), at = 0
  while at < chunk.size {
    end = at + chunk.bytes[at..].find_or_end('\n')
    part = chunk[at..end]
    proof adding_to_a_line(@pending.bytes, part.bytes)
    @pending.add(part)
    @is_line_blank = @is_line_blank and part.bytes.all(byte => byte is ' ' | '\t' | '\r')
    at = end
    if at == chunk.size { break }

    @pending.push('\n')
    at += 1
    if @is_line_blank { paragraphs.push(replace(edit @pending, "")) }
    @is_line_blank = true
  }

  paragraphs
}

pub spec fn joined(texts: [Text]) -> [u8] { texts.flat_map(text => text.bytes) }

// Whether there's only white space since the last newline, or since the start if there's none.
pub spec fn last_line_is_blank(text: [u8]) -> Bool {
  last = text.last() else return true
  last == '\n' or (last is ' ' | '\t' | '\r' and last_line_is_blank(text[..text.size - 1]))
}

pub spec fn has_no_blank_line(text: [u8]) -> Bool {
  last = text.last() else return true
  earlier = text[..text.size - 1]
  has_no_blank_line(earlier) and not (last == '\n' and last_line_is_blank(earlier))
}

// Whether the text ends with a blank line, and has no other.
pub spec fn is_paragraph(text: [u8]) -> Bool {
  last = text.last() else return false
  earlier = text[..text.size - 1]
  last == '\n' and last_line_is_blank(earlier) and has_no_blank_line(earlier)
}

proof fn adding_to_a_line(text: [u8], part: [u8]) {
  require not part.has('\n')
  claim has_no_blank_line(text + part) == has_no_blank_line(text)
  claim last_line_is_blank(text + part)
    == (last_line_is_blank(text) and part.all(byte => byte is ' ' | '\t' | '\r'))

  if part.size > 0 { adding_to_a_line(text, part[..part.size - 1]) }
}
