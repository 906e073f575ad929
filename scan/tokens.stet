// Finds the marks in a paragraph that matter to its formulas, and passes over escapes, comments and
// literal text. It doesn't know whether it's in a formula, so a broken one can't change how the
// rest is read.

import ./environments { MathEnvironment }
import ./literal
import ./spec/reading { is_live, is_skippable, is_read_as, is_sign, sign_at }

// Something that's opened by one mark and closed by another.
pub type Pair =
  | braces
  | parentheses  // \( and \)
  | brackets     // \[ and \]
  | math(MathEnvironment)
  | environment(Text)  // Any other, such as `cases` or `theorem`.

// Whether this is a display that has different marks for its start and its end, unlike `$$`.
pub fn Pair.is_display(self) -> Bool {
  self is :brackets or (self is :math(environment) and environment.family.is_display)
}

pub type Kind =
  | dollar
  // Pairing makes this from two dollars, since only it can tell `$a$$b$` from `$$`.
  | double_dollar
  | open(Pair)
  | close(Pair)
  | paragraph_break  // `\par`, or a whole verbatim block.
  // Opens a verbatim block that outlasts the paragraph. No token follows it.
  | unfinished_block(Text)
  | unclosed_fence  // A command such as `\verb`, whose line doesn't close its literal text.
  | row_break
  | intertext  // `\intertext` or `\shortintertext`, without the prose that follows it.
  // Each of these keeps its equation from getting an automatic number.
  | no_number  // `\notag` or `\nonumber`
  | tag  // `\tag`, without its star or braces.
  // Each of these ends the inline formula or `$$` display that's open beside it.
  | section  // `\section`, if a title follows it, with no star.
  | barrier  // Any other `\section`, even a mere mention, a lesser heading, `\item` or `\bibitem`.
  | appendix
  | label  // `\label`, without its key.
  // `\setcounter{section}`, with the value that follows it if that's well formed.
  | section_counter(SectionCounterValue?)

pub type SectionCounterValue = Int where -1 <= it <= 999

// Whether this opens or closes an inline formula: `$`, `\(`, `\)` or an end of `math`.
pub fn is_inline_delimiter(kind: Kind) -> Bool {
  match kind {
    :dollar | :open(:parentheses) | :close(:parentheses) => true
    :open(:math(environment)) | :close(:math(environment)) => not environment.family.is_display
    else => false
  }
}

// Whether this is paired in running text, after `\[` and the display environments have been.
pub fn is_running_text_delimiter(kind: Kind) -> Bool {
  is_inline_delimiter(kind) or kind is :double_dollar
}

// A mark, which takes up the bytes `start..end` of its paragraph.
pub data Token { kind: Kind, start: Size, end: Size } where start < end

pub fn Token.closes(self, opener: Token) -> Bool {
  match opener.kind {
    :dollar | :double_dollar => @kind == opener.kind
    :open(opened) => @kind is :close(closed) and closed == opened
    else => false
  }
}

// Makes the tokens' positions count from `origin`.
pub fn move_origin(edit tokens: [Token], origin: Size) {
  proved require every token in tokens { origin <= token.start }
  claim never panics
  claim tokens == relative_to(old tokens, origin)

  for edit token in tokens {
    token.start -= origin
    token.end -= origin
  }
}

// What was read at one position: where to go on from, and the kind of token if it was one.
data Step { end: Size, kind: Kind? = none }

const special = ascii_set("\\$%\{}")
pub const letters = ascii_set_where(c => c is 'a'..='z' | 'A'..='Z')
pub const spaces = ascii_set(" \t\r\n")
const ends_name = ascii_set("\\$%\{}\n")
const digits_and_minus = ascii_set("-0123456789")

pub fn tokenize(text: Str, start: Size = 0) -> List<Token> {
  proved require not is_escaped(text.bytes, start)
  claim is_as_read(result) and every token in result { token.end <= text.size }
  claim every i in 0..result.size - 1 { result[i].kind is not :unfinished_block(_) }
  claim every token in result {
    text.get(token.start) is some('$' | '\\' | '{' | '}')
      and if token.kind is :dollar { token.end == token.start + 1 }
  }

  claim every token in result { not is_escaped(text.bytes, token.start) }

  // Nothing that's escaped, in a comment or in literal text is a token, and every other sign is.
  claim every token in result {
    is_live(text.bytes, start, token.start) and is_read_as(text.bytes, token.start, token.kind)
  }

  claim every at in 0..text.size {
    if is_live(text.bytes, start, at) and sign_at(text.bytes, at) is not none {
      starts_a_token(result, at) or is_in_unfinished_block(result, at)
    }
  }

  var tokens = List<Token>(), at = start
  while at < text.size {
    // A backslash is read together with what it escapes, so reading never stops between the two.
    invariant not is_escaped(text.bytes, at)

    // What's read from here on is just what reading from the start would reach.
    invariant every later in at..=text.size {
      is_live(text.bytes, start, later) == is_live(text.bytes, at, later)
    }

    step = read_step(text, at)
    proof reading.one_step(text.bytes, at, step.end)
    if step.kind is some(kind) { tokens.push(Token { kind, start: at, end: step.end }) }
    if step.kind is some(:unfinished_block(_)) { break }
    at = step.end
  }

  tokens
}

fn read_step(text: Str, at: Size) -> Step {
  require at < text.size
  claim if not is_escaped(text.bytes, at) { not is_escaped(text.bytes, result.end) }
  claim at < result.end <= text.size
  claim is_read_as(text.bytes, at, result.kind)
  claim is_skippable(text.bytes, reading.next_stop(text.bytes, at), result.end)

  match text[at] {
    '$' => Step { end: at + 1, kind: :dollar }
    '{' => Step { end: at + 1, kind: :open(:braces) }
    '}' => Step { end: at + 1, kind: :close(:braces) }
    '%' => Step { end: comment_end(text.bytes, at) }
    '\\' => read_command(text, at + 1)
    else => Step { end: at + text.bytes[at..].find_in_or_end(special) }
  }
}

fn comment_end(text: [u8], at: Size) -> Size {
  require at < text.size

  if text[at..].find('\n') is some(n) { at + n + 1 } else { text.size }
}

// Passes over white space and comments.
pub fn skip_blanks(text: [u8], start: Size) -> Size {
  claim result == reading.blanks_end(text, start)

  var at = start
  while text.get(at) is some(byte) and (byte == '%' or spaces.has(byte)) {
    at = if byte == '%' { comment_end(text, at) } else { at + 1 }
  }

  at
}

// Reads what follows a backslash: a word, or else one byte, which is how `\$` and `\%` are escaped.
fn read_command(text: Str, at: Size) -> Step {
  require at <= text.size
  proved require at > 0 and text[at - 1] == '\\'
  claim at <= result.end <= text.size
  claim is_read_as(text.bytes, at - 1, result.kind)
  claim is_skippable(text.bytes, reading.next_stop(text.bytes, at - 1), result.end)

  symbol = text.get(at) else return Step { end: at }
  if not letters.has(symbol) { return Step { end: at + 1, kind: symbol_kind(symbol) } }

  end = text.bytes.skip(at, letters)
  match text[at..end] {
    "begin" => read_environment(text, end, is_opening: true)
    "end" => read_environment(text, end, is_opening: false)
    "nonumber" | "notag" => Step { end, kind: :no_number }
    "tag" => Step { end, kind: :tag }
    "intertext" | "shortintertext" => Step { end, kind: :intertext }
    "section" => {
      has_title = text.get(skip_blanks(text.bytes, end)) is some('{' | '[')
      Step { end, kind: if has_title { :section } else { :barrier } }
    }
    "subsection" | "subsubsection" | "paragraph" | "item" | "bibitem" => Step {
      end,
      kind: :barrier,
    }
    "appendix" => Step { end, kind: :appendix }
    "setcounter" => read_section_counter(text, end)
    "label" => Step { end, kind: :label }
    "par" => Step { end, kind: :paragraph_break }
    else => {
      command = literal.Command.from_name(text[at..end]) else return Step { end }
      read_literal(text, end, command)
    }
  }
}

// Reads the name after the `\setcounter` that ends at `at`. With any other counter than `section`,
// the command is just another word.
fn read_section_counter(text: Str, at: Size) -> Step {
  require at <= text.size
  claim at <= result.end <= text.size and is_skippable(text.bytes, at, result.end)
  claim if result.kind is some(kind) { kind is :section_counter(_) }

  name = `{section}`
  brace = skip_blanks(text.bytes, at)
  if not text.bytes[brace..].starts_with(name) { return Step { end: at } }

  end = brace + name.size
  proof reading.blanks_are_skippable(text.bytes, at, end)
  Step { end, kind: :section_counter(counter_value(text.bytes[skip_blanks(text.bytes, end)..])) }
}

// The value of the `{n}` that `text` starts with.
fn counter_value(text: [u8]) -> SectionCounterValue? {
  if text.first() != '{' { return none }
  start = text.skip(1, " ")
  end = text.skip(start, digits_and_minus)
  if text.get(text.skip(end, " ")) != '}' { return none }

  value = text[start..end]
  if value == "-1" { return -1 }
  if value.size > 3 { return none }
  SectionCounterValue.of(try value.parse_digits(10))
}

// Passes over the literal text of the `command` that ends at `at`, if it has any.
fn read_literal(text: Str, at: Size, command: literal.Command) -> Step {
  require at <= text.size

  if literal.opening_fence(text, at, command) is some(fence) {
    end = literal.fence_end(text, fence) else return Step { end: at, kind: :unclosed_fence }
    return Step { end }
  }

  Step { end: literal.address_end(text, at, command) else at }
}

table symbol_kind(symbol: u8) -> Kind? {
  '('  => :open(:parentheses)
  ')'  => :close(:parentheses)
  '['  => :open(:brackets)
  ']'  => :close(:brackets)
  '\\' => :row_break
  else => none
}

// Reads the `{name}` after `\begin` or `\end`. Without one, the command is just another word.
fn read_environment(text: Str, at: Size, is_opening: Bool) -> Step {
  require at <= text.size
  claim at <= result.end <= text.size
  claim if result.kind is some(kind) { not is_sign(kind) }
  claim if is_opening and reading.verbatim_end(text.bytes, at) is some(end) {
    result.end == end
  } else {
    is_skippable(text.bytes, at, result.end)
  }

  brace = skip_blanks(text.bytes, at)
  if text.get(brace) != '{' { return Step { end: at } }
  name_end = brace + 1 + text.bytes[brace + 1..].find_in_or_end(ends_name)
  if text.get(name_end) != '}' { return Step { end: at } }

  name = text[brace + 1..name_end]
  end = name_end + 1
  proof reading.blanks_are_skippable(text.bytes, at, end)
  if is_opening and literal.is_block(name) {
    after = literal.block_end(text, end, name)
      else return Step { end, kind: :unfinished_block(name) }
    return Step { end: after, kind: :paragraph_break }
  }

  pair: Pair = if environments.find(name) is some(math) { :math(math) } else { :environment(name) }
  Step { end, kind: if is_opening { :open(pair) } else { :close(pair) } }
}

// Whether the byte at `at` comes straight after an odd number of backslashes.
pub spec fn is_escaped(text: [u8], at: Int) -> Bool {
  0 < at < text.size and text[at - 1] == '\\' and not is_escaped(text, at - 1)
}

pub spec fn starts_a_token(tokens: [Token], at: Int) -> Bool {
  any token in tokens { token.start == at }
}

// Whether the tokens are in order, and none was made by pairing.
pub spec fn is_as_read(tokens: [Token]) -> Bool {
  is_in_order(tokens) and every token in tokens { token.kind is not :double_dollar }
}

// Whether the tokens are in order, and inside `text`.
pub spec fn are_tokens_of(text: [u8], tokens: [Token]) -> Bool {
  is_in_order(tokens) and every token in tokens { token.end <= text.size }
}

// Whether each token ends before any later one starts.
pub spec fn is_in_order(tokens: [Token]) -> Bool {
  every i in 0..tokens.size {
    every j in 0..i { tokens[j].end <= tokens[i].start }
  }
}

// Whether `at` is in a verbatim block that outlasts the paragraph.
pub spec fn is_in_unfinished_block(tokens: [Token], at: Int) -> Bool {
  tokens.last() is some(last) and last.kind is :unfinished_block(_) and last.end <= at
}

pub spec fn relative_to(tokens: [Token], origin: Size) -> [Token] {
  tokens.map(token => if token.start < origin {
    token
  } else {
    Token { ..token, start: token.start - origin, end: token.end - origin }
  })
}
