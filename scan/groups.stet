// Matches up groups: braces, and environments that don't open mathematics.

import ./tokens { Token, is_in_order }

pub data Balanced {
  // All the other tokens, in order. The groups among them nest properly.
  tokens: List<Token>,
  // The starts and ends of groups that have no partner, in order.
  loose: List<Token>,
}

pub fn is_group(token: Token) -> Bool {
  token.kind is :open(:braces | :environment(_)) | :close(:braces | :environment(_))
}

// How many more groups are open after this token than before it.
pub fn depth_change(token: Token) -> Int {
  if not is_group(token) { 0 } else if token.kind is :open(_) { 1 } else { -1 }
}

// Sets aside the loose ends of groups, so that one missing brace can't hide the delimiters after
// it.
pub fn balance(tokens: [Token]) -> Balanced {
  proved require is_in_order(tokens)
  claim is_in_order(result.tokens)

  // No token is made up, and only a group's are set aside.
  claim every token in result.tokens { tokens.has(token) }
  claim every token in tokens { is_group(token) or result.tokens.has(token) }

  has_partner = find_partners(tokens)
  var balanced = Balanced { tokens: [], loose: [] }
  for at, token in tokens {
    is_loose = is_group(token) and not has_partner[at]
    if is_loose { balanced.loose.push(token) } else { balanced.tokens.push(token) }
  }

  balanced
}

// An environment is stronger than a brace. Its end gives up on the braces that are open inside it,
// and a brace inside it can't close one from outside.
fn find_partners(tokens: [Token]) -> List<Bool> {
  var has_partner = List.filled(tokens.size, false)
  var braces = List<Size>(), environments = List<Size>()  // The indexes of those that are open.
  for at, token in tokens {
    match token.kind {
      :open(:braces) => braces.push(at)
      :open(:environment(_)) => environments.push(at)
      :close(:braces) => {
        start = braces.last() else continue
        if environments.last() is some(environment) and environment > start { continue }
        _ = braces.pop()
        has_partner[start] = true
        has_partner[at] = true
      }
      :close(:environment(name)) => {
        start = environments.last() else continue
        if not (tokens[start].kind is :open(:environment(opened)) and opened == name) { continue }
        _ = environments.pop()
        braces.truncate(braces.partition_point(brace => brace < start))
        has_partner[start] = true
        has_partner[at] = true
      }
      else => {}
    }
  }

  has_partner
}
