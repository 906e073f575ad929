// Turns chunks that are cut anywhere into whole paragraphs. Everything after this step sees one
// paragraph at a time, so neither the cuts nor a broken formula in another paragraph can affect it.

pub type Buffer {
  // The paragraph so far.
  pub readonly pending: Text = "",
  // Whether its last line is blank so far, which saves reading that line again for each chunk.
  is_line_blank: Bool = true,
}

const blanks = ascii_set(" \t\r\n")

pub fn Buffer.new() -> Buffer { Buffer {} }

// Returns the paragraphs that this chunk completes. Each includes the blank line that ends it.
pub fn Buffer.push(edit self, chunk: Str) -> List<Text> {
  var paragraphs = List<Text>()
  for part in chunk.split_inclusive('\n') {
    @pending.add(part)
    @is_line_blank = @is_line_blank and part.bytes.skip(0, blanks) == part.size
    if part.ends_with("\n") {
      if @is_line_blank { paragraphs.push(replace(edit @pending, "")) }
      @is_line_blank = true
    }
  }

  paragraphs
}
