// Matches up groups: braces, and environments that don't open mathematics.

import ./tokens { Kind, Token, is_in_order }

pub data Balanced {
  // All the other tokens, in order. The groups among them nest properly.
  tokens: List<Token>,
  // The starts and ends of groups that have no partner, in order.
  loose: List<Token>,
}

pub fn is_group(kind: Kind) -> Bool {
  kind is :open(:braces | :environment(_)) | :close(:braces | :environment(_))
}

// How many more groups are open after such a token than before it.
pub fn depth_change(kind: Kind) -> Int {
  if not is_group(kind) { 0 } else if kind is :open(_) { 1 } else { -1 }
}

// Sets aside the loose ends of groups, so that one missing brace can't hide the delimiters after
// it.
pub fn balance(tokens: [Token]) -> Balanced {
  proved require is_in_order(tokens)
  claim is_in_order(result.tokens)

  // No token is made up, and only a group's are set aside.
  claim every token in result.tokens { tokens.has(token) }
  claim every token in tokens { is_group(token.kind) or result.tokens.has(token) }

  // What's kept depends on the groups alone.
  claim result.tokens == kept(tokens, partners_of(groups_in(tokens)))
  claim is_balanced(result.tokens)

  var groups = List<read Kind>()
  groups.reserve(tokens.size)
  for at, token in tokens {
    invariant groups == groups_in(tokens[..at])

    if is_group(token.kind) { groups.push(token.kind) }
  }

  has_partner = find_partners(groups)
  var balanced = Balanced { tokens: [], loose: [] }, groups_passed = 0
  balanced.tokens.reserve(tokens.size)
  for at, token in tokens {
    invariant groups_passed <= groups.size and groups[..groups_passed] == groups_in(tokens[..at])
    invariant groups[groups_passed..] == groups_in(tokens[at..])
    invariant depth_after(balanced.tokens) == depth_at(groups, has_partner, groups_passed)
    invariant every seen in balanced.tokens { tokens[..at].has(seen) }
    invariant balanced.tokens == kept(tokens[..at], has_partner)
    invariant every seen in tokens[..at] { is_group(seen.kind) or balanced.tokens.has(seen) }

    prove if is_group(token.kind) {
      groups_passed < groups.size and groups[groups_passed] == token.kind
    }

    prove if is_group(token.kind) { depth_at(groups, has_partner, groups_passed + 1) >= 0 }
    is_loose = is_group(token.kind) and not has_partner[groups_passed]
    if is_loose { balanced.loose.push(token) } else { balanced.tokens.push(token) }
    if is_group(token.kind) { groups_passed += 1 }
  }

  balanced
}

// An environment is stronger than a brace. Its end gives up on the braces that are open inside it,
// and a brace inside it can't close one from outside. This sees only the starts and ends of groups,
// so no formula's delimiter can change how they match.
fn find_partners(groups: [read Kind]) -> List<Bool> {
  claim result.size == groups.size
  claim nests(groups, result)

  var has_partner = List.filled(groups.size, false)
  var braces = List<Size>(), environments = List<Size>()  // The indexes of those that are open.
  for at, kind in groups {
    invariant every i in at..groups.size { not has_partner[i] }
    invariant every i in braces {
      i < at and not has_partner[i] and groups[i] is :open(:braces)
    }

    invariant every i in environments {
      i < at and not has_partner[i] and groups[i] is :open(:environment(_))
    }

    invariant is_rising(braces) and is_rising(environments)

    match kind {
      :open(:braces) => braces.push(at)
      :open(:environment(_)) => environments.push(at)
      :close(:braces) => {
        start = braces.last() else continue
        if environments.last() is some(environment) and environment > start { continue }
        _ = braces.pop()
        proof adding_a_pair(groups, has_partner, start, at)
        has_partner[start] = true
        has_partner[at] = true
      }
      :close(:environment(name)) => {
        start = environments.last() else continue
        if not (groups[start] is :open(:environment(opened)) and opened == name) { continue }
        _ = environments.pop()
        braces.truncate(braces.partition_point(brace => brace < start))
        has_partner[start] = true
        has_partner[at] = true
      }
      else => {}
    }
  }

  has_partner
}

// Whether no group closes before it opens, and none is left open.
pub spec fn is_balanced(tokens: [Token]) -> Bool {
  depth_after(tokens) == 0 and never_closes_first(tokens)
}

pub spec fn never_closes_first(tokens: [Token]) -> Bool {
  claim if result {
    every n in 0..=tokens.size { depth_after(tokens[..n]) >= 0 }
  }

  tokens.is_empty() or (depth_after(tokens) >= 0 and never_closes_first(tokens[..tokens.size - 1]))
}

pub spec fn depth_after(tokens: [Token]) -> Int { tokens.sum(token => depth_change(token.kind)) }

// The tokens without the loose ends of groups. `has_partner` has an item for each start or end.
pub spec fn kept(tokens: [Token], has_partner: [Bool]) -> [Token] {
  token = tokens.last() else return []
  earlier = tokens[..tokens.size - 1]
  is_loose = is_group(token.kind) and has_partner.get(groups_in(earlier).size) != true
  kept(earlier, has_partner) + if is_loose { [] } else { [token] }
}

pub spec fn partners_of(groups: [Kind]) -> [Bool] {
  if groups.size > 1 << 48 { return [] }  // No real list is this long.
  known_partners(groups) else []
}

// To a proof, this is none if the call wouldn't return.
fn known_partners(groups: [read Kind]) -> List<Bool>? { find_partners(groups) }

pub spec fn groups_in(tokens: [Token]) -> [Kind] {
  tokens.filter_map(token => if is_group(token.kind) { some(token.kind) } else { none })
}

// How many of the groups that have both ends are open after `count` starts and ends.
spec fn depth_at(groups: [Kind], has_partner: [Bool], count: Int) -> Int {
  require 0 <= count <= groups.size and has_partner.size == groups.size

  if count == 0 { return 0 }
  change = if has_partner[count - 1] { depth_change(groups[count - 1]) } else { 0 }
  depth_at(groups, has_partner, count - 1) + change
}

spec fn nests(groups: [Kind], has_partner: [Bool]) -> Bool {
  has_partner.size == groups.size
    and depth_at(groups, has_partner, groups.size) == 0
    and every count in 0..=groups.size { depth_at(groups, has_partner, count) >= 0 }
}

spec fn is_rising(indexes: [Size]) -> Bool {
  every i in 0..indexes.size {
    every j in 0..i { indexes[j] < indexes[i] }
  }
}

proof fn adding_a_pair(groups: [Kind], has_partner: [Bool], start: Int, end: Int) {
  require nests(groups, has_partner) and 0 <= start < end < groups.size
  require not has_partner[start] and depth_change(groups[start]) == 1
  require not has_partner[end] and depth_change(groups[end]) == -1

  spec paired = has_partner.with_item_at(start, true).with_item_at(end, true)
  claim nests(groups, paired)

  // The new pair deepens what's between its ends, and nothing else.
  prove every count in 0..groups.size + 1 {
    depth_at(groups, paired, count)
      == depth_at(groups, has_partner, count) + if start < count <= end { 1 } else { 0 }
  }
}
