// Says for the claims how many equation numbers a paragraph uses up, in a way that can't see its
// running-text delimiters. A scan is proved to agree, so an unclosed formula shifts no later
// number.

import ../bare_display { bare_text, bare_tokens }
import ../empty_rows { prose_that_ends_rows }
import ../groups { depth_change, groups_in, is_group, kept, partners_of }
import ../paragraph { cuts_off_a_display }
import ../rows { numbers_its_rows }
import ../tokens { Kind, Token, are_tokens_of, is_running_text_delimiter, relative_to }

pub spec fn numbers_used(text: [u8], tokens: [Token]) -> Int {
  opaque

  tally(outline(tokens)).used + intertext_displays(text, tokens).sum(numbers_in_display)
}

// The kinds of the tokens, without `$`, `$$`, `\(`, `\)` and the ends of a `math` environment.
pub spec fn outline(tokens: [Token]) -> [Kind] {
  tokens.filter_map(token => {
    if is_running_text_delimiter(token.kind) { none } else { some(token.kind) }
  })
}

// The numbers used by the displays that have no `\intertext`, and the display that's still open.
pub spec data Tally { used: Int, opener: Kind? = none, body: List<Kind> = [] }

pub spec fn tally(kinds: [Kind]) -> Tally {
  kind = kinds.last() else return Tally { used: 0 }
  earlier = tally(kinds[..kinds.size - 1])
  if earlier.opener is some(:open(opened)) and kind is :close(closed) and closed == opened {
    Tally { used: earlier.used + numbers_in_outline(:open(opened), earlier.body) }
  } else if cuts_off_a_display(kind) {
    Tally { used: earlier.used, opener: if kind is :open(_) { kind } else { none } }
  } else {
    Tally { ..earlier, body: earlier.body + [kind] }
  }
}

pub spec fn numbers_in_outline(opener: Kind, body: [Kind]) -> Int {
  if body.has(:intertext) { return 0 }
  unmarked_rows(opener, kept_kinds(body, partners_of(body.filter(is_group))), [])
}

// How many rows get a number, if the groups are balanced and each `\\` outside them ends a row.
// So does each `\intertext` whose item in `prose_ends_row` is true.
pub spec fn unmarked_rows(opener: Kind, body: [Kind], prose_ends_row: [Bool]) -> Int {
  if not numbers_its_rows(opener) { return 0 }
  count = count_rows(opener, body, prose_ends_row)
  count.unmarked + if count.is_marked { 0 } else { 1 }
}

// The unmarked rows that have ended, and the state of the one that hasn't.
pub spec data RowCount { unmarked: Int = 0, is_marked: Bool = false, depth: Int = 0 }

pub spec fn count_rows(opener: Kind, body: [Kind], prose_ends_row: [Bool]) -> RowCount {
  kind = body.last() else return RowCount {}
  earlier = count_rows(opener, body[..body.size - 1], prose_ends_row)
  has_rows = opener is :open(:math(math)) and math.family is not :equation | :multline
  is_break =
    kind is :row_break or (kind is :intertext and prose_ends_row.get(body.size - 1) == true)
  if is_break and has_rows and earlier.depth == 0 {
    return RowCount { unmarked: earlier.unmarked + if earlier.is_marked { 0 } else { 1 } }
  }

  RowCount {
    unmarked: earlier.unmarked,
    is_marked: earlier.is_marked or kind is :no_number | :tag,
    depth: earlier.depth + depth_change(kind),
  }
}

spec fn kept_kinds(kinds: [Kind], has_partner: [Bool]) -> [Kind] {
  kind = kinds.last() else return []
  earlier = kinds[..kinds.size - 1]
  is_loose = is_group(kind) and has_partner.get(earlier.filter(is_group).size) != true
  kept_kinds(earlier, has_partner) + if is_loose { [] } else { [kind] }
}

// Whether an `\intertext` ends a row depends on the very text before it. So a display that has one
// is described in full, though without its running-text delimiters or its place in the paragraph.
pub spec data Display { opener: Kind, outline: List<Kind>, body: List<u8>, tokens: List<Token> }

pub spec fn intertext_displays(text: [u8], tokens: [Token]) -> [Display] {
  close = tokens.last() else return []
  earlier = tokens[..tokens.size - 1]
  displays = intertext_displays(text, earlier)
  open = open_display(earlier) else return displays
  body = earlier[open + 1..]
  if not (close.closes(earlier[open]) and outline(body).has(:intertext)) { return displays }
  displays + [display_of(text, earlier[open], body, close)]
}

// The index of the display that's open after these tokens.
pub spec fn open_display(tokens: [Token]) -> Int? {
  claim if result is some(open) { 0 <= open < tokens.size }

  token = try tokens.last()
  earlier = tokens[..tokens.size - 1]
  if cuts_off_a_display(token.kind) {
    return if token.kind is :open(_) { earlier.size } else { none }
  }

  open = try open_display(earlier)
  if token.closes(earlier[open]) { none } else { open }
}

pub spec fn display_of(text: [u8], open: Token, body: [Token], close: Token) -> Display {
  balanced = relative_to(kept(body, partners_of(groups_in(body))), open.end)
  bare_form(open.kind, text.slice(open.end, close.start) else [], balanced)
}

pub spec fn bare_form(opener: Kind, body: [u8], tokens: [Token]) -> Display {
  Display {
    opener,
    outline: outline(tokens),
    body: bare_text(body, tokens),
    tokens: bare_tokens(tokens),
  }
}

pub spec fn numbers_in_display(display: Display) -> Int {
  opaque

  could_be_real = max(display.body.size, display.tokens.size) <= 1 << 48
    and are_tokens_of(display.body, display.tokens)
  if not could_be_real { return 0 }
  prose_ends_row = known_ends(display.opener, display.body, display.tokens) else []
  unmarked_rows(display.opener, display.outline, prose_ends_row)
}

// To a proof, this is none if the call wouldn't return.
pub fn known_ends(opener: Kind, text: [u8], tokens: [Token]) -> List<Bool>? {
  proved require are_tokens_of(text, tokens)

  prose_that_ends_rows(opener, text, tokens)
}

// The numbers that one display adds to `numbers_used`.
pub spec fn numbers_of(text: [u8], open: Token, body: [Token], close: Token) -> Int {
  opaque

  if outline(body).has(:intertext) {
    return numbers_in_display(display_of(text, open, body, close))
  }

  numbers_in_outline(open.kind, outline(body))
}

// Only the token that closes a display adds to the numbers.
pub proof fn one_more_token(text: [u8], tokens: [Token], at: Int) {
  require 0 <= at < tokens.size

  spec added = if open_display(tokens[..at]) is some(open) and tokens[at].closes(tokens[open]) {
    numbers_of(text, tokens[open], tokens[open + 1..at], tokens[at])
  } else {
    0
  }

  claim numbers_used(text, tokens[..at + 1]) == numbers_used(text, tokens[..at]) + added

  the_same_display_is_open(tokens[..at])
  prove outline(tokens[..at + 1])
    == outline(tokens[..at])
      + if is_running_text_delimiter(tokens[at].kind) { [] } else { [tokens[at].kind] }
}

// The same ends of groups are loose, with or without the running-text delimiters.
pub proof fn balancing_follows_the_outline(tokens: [Token], has_partner: [Bool]) {
  claim groups_in(tokens) == outline(tokens).filter(is_group)
  claim outline(kept(tokens, has_partner)).has(:intertext) == outline(tokens).has(:intertext)
  claim outline(kept(tokens, has_partner)) == kept_kinds(outline(tokens), has_partner)

  if tokens.size > 0 {
    balancing_follows_the_outline(tokens[..tokens.size - 1], has_partner)
  }
}

// And wherever they stand in the paragraph.
pub proof fn balancing_ignores_positions(tokens: [Token], has_partner: [Bool], origin: Size) {
  claim outline(relative_to(kept(tokens, has_partner), origin))
    == outline(kept(tokens, has_partner))

  if tokens.size > 0 {
    balancing_ignores_positions(tokens[..tokens.size - 1], has_partner, origin)
  }
}

pub proof fn the_same_display_is_open(tokens: [Token]) {
  spec counted = tally(outline(tokens))
  claim if open_display(tokens) is some(open) {
    counted.opener == tokens[open].kind
      and tokens[open].kind is :open(pair)
      and pair.is_display()
      and counted.body == outline(tokens[open + 1..])
  } else {
    counted.opener is none
  }

  if tokens.size > 0 { the_same_display_is_open(tokens[..tokens.size - 1]) }
}
