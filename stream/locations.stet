// Turns offsets in a paragraph into places in the article.

// A place in the article's source.
pub data Location {
  // How many bytes come before it.
  offset: Size,
  // The first line is 1.
  line: Size,
  // The first column is 1, and each Unicode scalar value takes up one.
  column: Size,
}

Location is Shown {
  fn text(self) -> Text { "{@line}:{@column}" }
}

pub const article_start = Location { offset: 0, line: 1, column: 1 }

// Where `text` ends, if it starts here.
pub fn Location.after(self, text: Str) -> Location {
  offset = @offset + text.size
  newline = text.bytes.find_last('\n')
    else return Location { offset, line: @line, column: @column + text.char_count() }

  line = @line + text.bytes.count(byte => byte == '\n')
  Location { offset, line, column: 1 + text[newline + 1..].char_count() }
}

// Walks forward through a paragraph, so that locating any number of things reads it only once.
pub type Locator { paragraph: Str, at: Size, location: Location }

pub fn Locator.new(paragraph: Str, start: Location) -> Locator {
  Locator { paragraph, at: 0, location: start }
}

// `at` can't be less than it was in the last call.
pub fn Locator.locate(edit self, at: Size) -> Location {
  claim @origin() == (old self).origin() and result.offset == @origin() + at

  @location = @location.after(@paragraph[@at..at])
  @at = at
  @location
}

// The offset of the paragraph's start in the article.
pub spec fn Locator.origin(self) -> Int { @location.offset - @at }
