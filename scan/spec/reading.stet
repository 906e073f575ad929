// Says for the claims, a character at a time, which parts of a paragraph count as source. It shares
// no code with the tokenizer, which is proved against it.

import ../tokens { Kind, is_escaped }

// Whether reading from `start` stops at `at`, which it does unless that's escaped, in a comment or
// in literal text.
pub spec fn is_live(text: [u8], start: Int, at: Int) -> Bool {
  decreases max(text.size - start, 0)

  if not (0 <= start < text.size and start < at) { return start == at }
  is_live(text, next_stop(text, start), at)
}

pub spec fn next_stop(text: [u8], at: Int) -> Int {
  require 0 <= at < text.size
  claim at < result <= text.size

  match text[at] {
    '%' => min(at + text[at..].find_or_end('\n') + 1, text.size)
    '\\' => literal_end(text, at) else min(at + 2, text.size)
    else => at + 1
  }
}

// The delimiter, row break or mark that's written at `at`, leaving out environments.
pub spec fn sign_at(text: [u8], at: Int) -> Kind? {
  if text.get(at) == '$' { return :dollar }
  if text.get(at) != '\\' { return none }
  word = word_after(text, at)
  if word == "notag" or word == "nonumber" { return :no_number }
  if word == "tag" { return :tag }
  match try text.get(at + 1) {
    '(' => :open(:parentheses)
    ')' => :close(:parentheses)
    '[' => :open(:brackets)
    ']' => :close(:brackets)
    '\\' => :row_break
    else => none
  }
}

pub spec fn is_sign(kind: Kind) -> Bool {
  match kind {
    :dollar | :double_dollar | :no_number | :tag | :row_break => true
    :open(pair) | :close(pair) => pair is :parentheses | :brackets
    else => false
  }
}

// Where the command at `at` ends, if it holds literal text.
pub spec fn literal_end(text: [u8], at: Int) -> Int? {
  require 0 <= at < text.size
  claim if result is some(end) { at < end <= text.size and text[end - 1] != '\\' }

  word = word_after(text, at)
  end = at + 1 + word.size
  if word == "verb" {
    return fence_end(text, if text.get(end) == '*' { end + 1 } else { end })
  }

  if opening_fence(text, end, word) is some(fence) { return fence_end(text, fence) }
  if takes_an_address(text, end, word) { return address_end(text, end, word) }

  if word == "begin" { verbatim_end(text, end) } else { none }
}

const letters = ascii_set("abcdefghijklmnopqrstuvwxyzABCDEFGHIJKLMNOPQRSTUVWXYZ")
const white_space = ascii_set(" \t\r\n")
const not_in_a_name = ascii_set("\{}\\\n$%")

pub spec fn word_after(text: [u8], at: Int) -> [u8] {
  require 0 <= at < text.size

  text[at + 1..text.skip(at + 1, letters)]
}

// Where a `|` or `!` opens the literal text of the `command` that ends at `at`, if one does.
pub spec fn opening_fence(text: [u8], at: Int, command: [u8]) -> Int? {
  require 0 <= at <= text.size

  if command != "url" and command != "path" and command != "lstinline" { return none }
  first = text.skip(at, white_space)
  fence = if command == "lstinline" and text.get(first) == '[' {
    try argument_end(text, first + 1, ']', 0, command)
  } else {
    at
  }

  if text.get(fence) is some('|' | '!') { fence } else { none }
}

// Whether the `command` that ends at `at` may have an address.
pub spec fn takes_an_address(text: [u8], at: Int, command: [u8]) -> Bool {
  command == "url"
    or command == "href"
    or command == "nolinkurl"
    or command == "lstinline"
    or (command == "path" and text.get(at) == '{')
}

// An address is the command's argument: a group in braces, after any white space and options.
pub spec fn address_end(text: [u8], at: Int, command: [u8]) -> Int? {
  require 0 <= at <= text.size

  first = text.skip(at, white_space)
  options_end = if text.get(first) == '[' {
    try argument_end(text, first + 1, ']', 0, command)
  } else {
    first
  }

  brace = text.skip(options_end, white_space)
  if text.get(brace) == '{' { argument_end(text, brace + 1, '}', 0, command) } else { none }
}

// The position after the `closer` that ends a link's argument, in which `depth` braces are open.
pub spec fn argument_end(text: [u8], at: Int, closer: u8, depth: Int, command: [u8]) -> Int? {
  decreases max(text.size - at, 0)
  claim if result is some(end) { 0 <= at < end <= text.size and text[end - 1] == closer }

  byte = try text.get(at)
  if byte == closer and depth == 0 { return at + 1 }
  if byte == '\\' and is_never_in_a_link(text, at, command) { return none }
  match byte {
    '{' => argument_end(text, at + 1, closer, depth + 1, command)
    '}' => if depth == 0 { none } else { argument_end(text, at + 1, closer, depth - 1, command) }
    '\\' => argument_end(text, at + 2, closer, depth, command)
    else => argument_end(text, at + 1, closer, depth, command)
  }
}

// Whether the command at `at` shows that an argument of `command` wasn't closed.
pub spec fn is_never_in_a_link(text: [u8], at: Int, command: [u8]) -> Bool {
  require 0 <= at < text.size

  word = word_after(text, at)
  has_argument = text.get(text.skip(at + 1 + word.size, white_space)) is some('{' | '[')
  word == "url"
    or word == "href"
    or (word == "end" and not names_inline_math(text, at + 1 + word.size))
    or word == "par"
    or (word == command and has_argument)
}

// Whether `{math}` follows the `\end` that ends at `at`, with no other `\end` between them.
pub spec fn names_inline_math(text: [u8], at: Int) -> Bool {
  require 0 <= at <= text.size

  rest = text[at..at + (text[at..].find_bytes(`\end`) else text.size - at)]
  name = rest[blanks_end(rest, 0)..]
  name.starts_with(`{math}`) or name.starts_with(`{math*}`)
}

pub spec fn fence_end(text: [u8], at: Int) -> Int? {
  fence = try text.get(at)
  if fence == '\\' or fence == '\n' or fence >= 128 { return none }
  end = at + 1 + try text[at + 1..].find(fence)
  if text[at + 1..end].has('\n') { none } else { end + 1 }
}

// The position after any white space and comments at `at`.
pub spec fn blanks_end(text: [u8], at: Int) -> Int {
  decreases max(text.size - at, 0)
  claim at <= result and if at <= text.size { result <= text.size }

  byte = text.get(at) else return at
  if byte == '%' {
    return blanks_end(text, min(at + text[at..].find_or_end('\n') + 1, text.size))
  }

  if white_space.has(byte) { blanks_end(text, at + 1) } else { at }
}

// `at` is just after a `\begin`.
pub spec fn verbatim_end(text: [u8], at: Int) -> Int? {
  require 0 <= at <= text.size

  brace = blanks_end(text, at)
  if text.get(brace) != '{' { return none }
  end = brace + 1 + text[brace + 1..].find_in_or_end(not_in_a_name)
  name = text[brace + 1..end]
  if text.get(end) == '}' and is_verbatim(name) { ending_of(text, end + 1, name) } else { none }
}

pub spec fn is_verbatim(name: [u8]) -> Bool {
  name == "verbatim"
    or name == "verbatim*"
    or name == "Verbatim"
    or name == "Verbatim*"
    or name == "lstlisting"
    or name == "minted"
    or name == "comment"
}

// The position after the first `\end{name}` from `at` on.
pub spec fn ending_of(text: [u8], at: Int, name: [u8]) -> Int? {
  require 0 <= at <= text.size

  ending = `\end{`.bytes + name + `}`.bytes
  at + (try text[at..].find_bytes(ending)) + ending.size
}

// Whether `kind` is the sign that's written at `at`, or else isn't a sign at all.
pub spec fn is_read_as(text: [u8], at: Int, kind: Kind?) -> Bool {
  sign_at(text, at) == if kind is some(found) and is_sign(found) { kind } else { none }
}

// Whether no sign, escape or comment starts in `start..end`.
pub spec fn is_plain(text: [u8], start: Int, end: Int) -> Bool {
  0 <= start <= end <= text.size and every at in start..end { text[at] is not '$' | '\\' | '%' }
}

// Whether `start..end` holds just plain text and whole comments.
pub spec fn is_skippable(text: [u8], start: Int, end: Int) -> Bool {
  decreases max(text.size - start, 0)

  is_plain(text, start, end)
    or (0 <= start < end <= text.size
      and text[start] is not '$' | '\\'
      and is_skippable(text, next_stop(text, start), end))
}

// That includes the white space and comments at `start`, with any plain text after them.
pub proof fn blanks_are_skippable(text: [u8], start: Int, end: Int) {
  require 0 <= start and is_plain(text, blanks_end(text, start), end)
  decreases text.size - start
  claim is_skippable(text, start, end)

  if start < blanks_end(text, start) { blanks_are_skippable(text, next_stop(text, start), end) }
}

// A step that goes on over such text stays on course, and misses no sign.
pub proof fn one_step(text: [u8], start: Int, end: Int) {
  require 0 <= start < text.size and is_skippable(text, next_stop(text, start), end)
  claim every at in end..=text.size { is_live(text, start, at) == is_live(text, end, at) }
  claim every at in start + 1..end {
    if is_live(text, start, at) { sign_at(text, at) is none }
  }
}

// The two rules below say what `is_live` means to an author, who looks back along the line.

// Nothing is read between an unescaped `%` and the end of its line, unless that `%` is literal.
pub proof fn a_comment_is_never_read(text: [u8], start: Int, percent: Int, at: Int) {
  require 0 <= start <= percent < at < text.size and not is_escaped(text, start)
  require comments_out(text, percent, at) and not may_be_literal(text, percent)
  decreases text.size - start
  claim not is_live(text, start, at)

  next = next_stop(text, start)
  if next <= percent { a_comment_is_never_read(text, next, percent, at) }
}

// All that isn't escaped, commented out or literal is read.
pub proof fn the_rest_is_read(text: [u8], start: Int, at: Int) {
  require 0 <= start <= at < text.size and not is_escaped(text, start)
  require not is_escaped(text, at) and not may_be_literal(text, at)
  require every percent in 0..at { not comments_out(text, percent, at) }
  decreases text.size - start
  claim is_live(text, start, at)

  if start < at { the_rest_is_read(text, next_stop(text, start), at) }
}

pub spec fn comments_out(text: [u8], percent: Int, at: Int) -> Bool {
  require 0 <= percent < at <= text.size

  text[percent] == '%' and not is_escaped(text, percent) and not text[percent..at].has('\n')
}

// Whether `at` is inside what looks like fenced text, an address or a verbatim block.
pub spec fn may_be_literal(text: [u8], at: Int) -> Bool {
  require at <= text.size

  any command in 0..at {
    text[command] == '\\' and literal_end(text, command) is some(end) and at < end
  }
}
