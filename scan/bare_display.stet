// Takes the inline delimiters out of a display's body, so that what reads it can't depend on them.

import ./containment { outline }
import ./rows { are_tokens_of }
import ./running_text { is_delimiter }
import ./tokens { Token }

// What's left. The tokens' positions are in `text`.
pub data BareDisplay { text: List<u8>, tokens: List<Token> }

pub fn without_delimiters(body: [u8], tokens: [Token]) -> BareDisplay {
  proved require are_tokens_of(body, tokens)
  claim are_tokens_of(result.text, result.tokens) and result.tokens.size == outline(tokens).size

  var bare = BareDisplay { text: [], tokens: [] }
  var done = 0  // The bytes before this one have been copied or left out.
  for token in tokens {
    bare.text.extend(body[done..token.start])
    if not is_delimiter(token.kind) {
      start = bare.text.size
      bare.text.extend(body[token.start..token.end])
      bare.tokens.push(Token { kind: token.kind, start, end: bare.text.size })
    }

    done = token.end
  }

  bare.text.extend(body[done..])
  bare
}
