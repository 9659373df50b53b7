// How chains of swaps are made, reversed and joined.

part of swaps

pub proof fn no_swaps(pairs: [Pair], text: [Char]) { claim leads_to(pairs, text, text) }

pub proof fn one_swap(pairs: [Pair], from: [Char], to: [Char]) {
  require are_paired(pairs, from, to)
  claim leads_to(pairs, from, to)

  one_more(pairs, from, Swap { before: [], part: from, swapped: to, after: [] })
}

pub proof fn onward(pairs: [Pair], from: [Char], middle: [Char], to: [Char]) {
  require leads_to(pairs, from, middle), leads_to(pairs, middle, to)
  claim leads_to(pairs, from, to)

  inside(pairs, from, [], middle, to, [])
}

// A chain can go on by swapping any part for one that it leads to.
pub proof fn inside(
  pairs: [Pair],
  from: [Char],
  before: [Char],
  part: [Char],
  swapped: [Char],
  after: [Char],
) {
  require leads_to(pairs, from, before + part + after), leads_to(pairs, part, swapped)
  claim leads_to(pairs, from, before + swapped + after)

  prove every chain: Chain {
    if is_chain(pairs, chain.swaps, part, swapped) {
      leads_to(pairs, from, before + swapped + after)
    }
  } by {
    chain_inside(pairs, chain.swaps, from, before, part, swapped, after)
  }
}

pub proof fn backward(pairs: [Pair], from: [Char], to: [Char]) {
  require leads_to(pairs, from, to)
  claim leads_to(pairs, to, from)

  prove every chain: Chain {
    if is_chain(pairs, chain.swaps, from, to) { leads_to(pairs, to, from) }
  } by {
    chain_backward(pairs, chain.swaps, from, to)
  }
}

// If each character leads to its skeleton, so does a whole text.
pub proof fn each_in_turn(pairs: [Pair], text: [Char], skeleton_of: fn(Char) -> List<Char>) {
  require every c in text { leads_to(pairs, [c], skeleton_of(c)) }
  claim leads_to(pairs, text, text.flat_map(skeleton_of))

  if text.last() is some(c) {
    rest = text[..text.size - 1]
    each_in_turn(pairs, rest, skeleton_of)
    inside(pairs, text, [], rest, rest.flat_map(skeleton_of), [c])
    inside(pairs, text, rest.flat_map(skeleton_of), [c], skeleton_of(c), [])
  }
}

// If no one pair can be told apart by its characters' skeletons, nor can the two ends of a chain.
pub proof fn keeps_skeleton(
  pairs: [Pair],
  from: [Char],
  to: [Char],
  skeleton_of: fn(Char) -> List<Char>,
) {
  require every pair in pairs {
    pair.0.char_list().flat_map(skeleton_of) == pair.1.char_list().flat_map(skeleton_of)
  }

  require leads_to(pairs, from, to)
  claim from.flat_map(skeleton_of) == to.flat_map(skeleton_of)

  keeps(pairs, from, to, text => text.flat_map(skeleton_of) == from.flat_map(skeleton_of))
}

// What no one swap can make false holds at the end of a chain, if it does at the start.
pub proof fn keeps(pairs: [Pair], from: [Char], to: [Char], holds: fn([Char]) -> Bool) {
  require leads_to(pairs, from, to), holds(from), survives_swaps(pairs, holds)
  claim holds(to)

  prove every chain: Chain {
    if is_chain(pairs, chain.swaps, from, to) { holds(to) }
  } by {
    chain_keeps(pairs, chain.swaps, from, to, holds)
  }
}

pub spec fn survives_swaps(pairs: [Pair], holds: fn([Char]) -> Bool) -> Bool {
  every swap: Swap {
    if are_paired(pairs, swap.part, swap.swapped) and holds(swap.before + swap.part + swap.after) {
      holds(swap.before + swap.swapped + swap.after)
    }
  }
}

pub proof fn more_pairs_lead(pairs: [Pair], more: [Pair], from: [Char], to: [Char]) {
  require are_among(pairs, more), leads_to(pairs, from, to)
  claim leads_to(more, from, to)

  no_swaps(more, from)
  prove every swap: Swap {
    if are_paired(pairs, swap.part, swap.swapped)
        and leads_to(more, from, swap.before + swap.part + swap.after) {
      leads_to(more, from, swap.before + swap.swapped + swap.after)
    }
  } by {
    one_more(more, from, swap)
  }

  keeps(pairs, from, to, text => leads_to(more, from, text))
}

pub proof fn more_pairs_keep_invisible(pairs: [Pair], more: [Pair], c: Char) {
  require are_among(pairs, more), is_invisible(pairs, c)
  claim is_invisible(more, c)
}

pub proof fn spelling_is_past(pairs: [Pair], c: Char, spelling: Spelling, limit: Int) {
  require is_spelling(pairs, c, spelling.chars), spelling.chars.size > limit
  claim expands_past(pairs, c, limit)
}

pub proof fn spelling_has(pairs: [Pair], c: Char, spelling: Spelling, part: Char) {
  require is_spelling(pairs, c, spelling.chars), spelling.chars.has(part)
  claim is_spelled_with(pairs, c, part, 1)
  claim spelling.chars.size == 1 or is_spelled_with(pairs, c, part, 2)
}

proof fn chain_leads(pairs: [Pair], chain: Chain, from: [Char], to: [Char]) {
  require is_chain(pairs, chain.swaps, from, to)
  claim leads_to(pairs, from, to)
}

proof fn one_more(pairs: [Pair], from: [Char], swap: Swap) {
  require leads_to(pairs, from, swap.before + swap.part + swap.after)
  require are_paired(pairs, swap.part, swap.swapped)
  claim leads_to(pairs, from, swap.before + swap.swapped + swap.after)

  to = swap.before + swap.swapped + swap.after
  prove every chain: Chain {
    if is_chain(pairs, chain.swaps, from, swap.before + swap.part + swap.after) {
      leads_to(pairs, from, to)
    }
  } by {
    chain_leads(pairs, Chain { swaps: chain.swaps + [swap] }, from, to)
  }
}

proof fn chain_inside(
  pairs: [Pair],
  swaps: [Swap],
  from: [Char],
  before: [Char],
  part: [Char],
  swapped: [Char],
  after: [Char],
) {
  require leads_to(pairs, from, before + part + after), is_chain(pairs, swaps, part, swapped)
  claim leads_to(pairs, from, before + swapped + after)

  if swaps.last() is some(last) {
    middle = last.before + last.part + last.after
    chain_inside(pairs, swaps[..swaps.size - 1], from, before, part, middle, after)
    one_more(pairs, from, Swap { ..last, before: before + last.before, after: last.after + after })
  }
}

proof fn chain_backward(pairs: [Pair], swaps: [Swap], from: [Char], to: [Char]) {
  require is_chain(pairs, swaps, from, to)
  claim leads_to(pairs, to, from)

  if swaps.last() is some(last) {
    middle = last.before + last.part + last.after
    one_more(pairs, to, Swap { ..last, part: last.swapped, swapped: last.part })
    chain_backward(pairs, swaps[..swaps.size - 1], from, middle)
    onward(pairs, to, middle, from)
  }
}

proof fn chain_keeps(
  pairs: [Pair],
  swaps: [Swap],
  from: [Char],
  to: [Char],
  holds: fn([Char]) -> Bool,
) {
  require is_chain(pairs, swaps, from, to), holds(from), survives_swaps(pairs, holds)
  claim holds(to)

  if swaps.last() is some(last) {
    chain_keeps(pairs, swaps[..swaps.size - 1], from, last.before + last.part + last.after, holds)
  }
}
