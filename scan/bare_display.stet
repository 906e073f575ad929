// Takes the running-text delimiters out of a display's body, so that what reads it can't depend on
// them.

import ./spec/containment { outline }
import ./tokens { Token, are_tokens_of, is_running_text_delimiter }

// What's left. The tokens' positions are in `text`.
pub data BareDisplay { text: List<u8>, tokens: List<Token> }

pub fn strip_display(body: [u8], tokens: [Token]) -> BareDisplay {
  proved require are_tokens_of(body, tokens)
  claim are_tokens_of(result.text, result.tokens) and result.tokens.size == outline(tokens).size
  claim result.text == bare_text(body, tokens) and result.tokens == bare_tokens(tokens)

  var bare = BareDisplay { text: [], tokens: [] }
  var done = 0  // The bytes before this one have been copied or left out.
  for at, token in tokens {
    invariant done == if at == 0 { 0 } else { tokens[at - 1].end }
    invariant bare.text == bare_text(body[..done], tokens[..at])
    invariant bare.text.size == done - bytes_left_out(tokens[..at])
    invariant bare.tokens == bare_tokens(tokens[..at])

    bare.text.extend(body[done..token.start])
    if not is_running_text_delimiter(token.kind) {
      start = bare.text.size
      bare.text.extend(body[token.start..token.end])
      bare.tokens.push(Token { kind: token.kind, start, end: bare.text.size })
    }

    done = token.end
  }

  bare.text.extend(body[done..])
  bare
}

// The body, with the bytes of each running-text delimiter cut out.
pub spec fn bare_text(body: [u8], tokens: [Token]) -> [u8] {
  token = tokens.last() else return body
  before = body.slice(0, token.start) else []
  rest = body.slice(
    if is_running_text_delimiter(token.kind) { token.end } else { token.start },
    body.size,
  ) else []
  bare_text(before, tokens[..tokens.size - 1]) + rest
}

// The other tokens, each moved up by the bytes that were cut out before it.
pub spec fn bare_tokens(tokens: [Token]) -> [Token] {
  token = tokens.last() else return []
  earlier = tokens[..tokens.size - 1]
  shift = min(bytes_left_out(earlier), token.start)
  moved = Token { ..token, start: token.start - shift, end: token.end - shift }
  bare_tokens(earlier) + if is_running_text_delimiter(token.kind) { [] } else { [moved] }
}

spec fn bytes_left_out(tokens: [Token]) -> Int {
  claim result >= 0

  tokens.sum(token => {
    if is_running_text_delimiter(token.kind) { token.end - token.start } else { 0 }
  })
}
