// Says what a list of pairs means, without any of the code that settles it. The claims on a table
// are stated in these terms. None of this is compiled.

import ./lookalike { Pair }

part proofs/swaps

// In the text `before + part + after`, `part` is replaced by `swapped`.
pub spec data Swap { before: List<Char>, part: List<Char>, swapped: List<Char>, after: List<Char> }

pub spec data Chain { swaps: List<Swap> }

// Some chain of swaps, each of one side of a pair for the other, turns one text into the other.
pub spec fn leads_to(pairs: [Pair], from: [Char], to: [Char]) -> Bool {
  opaque
  any chain: Chain { is_chain(pairs, chain.swaps, from, to) }
}

spec fn is_chain(pairs: [Pair], swaps: [Swap], from: [Char], to: [Char]) -> Bool {
  last = swaps.last() else return from == to
  is_chain(pairs, swaps[..swaps.size - 1], from, last.before + last.part + last.after)
    and are_paired(pairs, last.part, last.swapped)
    and to == last.before + last.swapped + last.after
}

pub spec fn are_paired(pairs: [Pair], one: [Char], other: [Char]) -> Bool {
  any pair in pairs {
    (pair.0.char_list() == one and pair.1.char_list() == other)
      or (pair.1.char_list() == one and pair.0.char_list() == other)
  }
}

// Each of the pairs is one of the others, either way round.
pub spec fn are_among(pairs: [Pair], others: [Pair]) -> Bool {
  every pair in pairs { others.has(pair) or others.has((pair.1, pair.0)) }
}

// A character is invisible if it's the only one in a pair, apart from others that are invisible.
// That has to start somewhere, so it's invisible only if every set that obeys this rule has it.
// A register doesn't keep its pairs, so it finds these by `Table.has_empty_key`.
pub spec fn is_invisible(pairs: [Pair], c: Char) -> Bool {
  opaque
  every chars: Set<Char> {
    if leaves_none_alone(pairs, chars) { chars.has(c) }
  }
}

pub spec fn leaves_none_alone(pairs: [Pair], chars: Set<Char>) -> Bool {
  every pair in pairs { count_outside(chars, pair) != 1 }
}

pub spec fn count_outside(chars: Set<Char>, pair: Pair) -> Int {
  opaque
  chars_of(pair).count(c => not chars.has(c))
}

pub spec fn chars_of(pair: Pair) -> [Char] { pair.0.char_list() + pair.1.char_list() }

pub spec fn are_visible(pairs: [Pair], chars: [Char]) -> Bool {
  every c in chars { not is_invisible(pairs, c) }
}

pub spec data Spelling { chars: List<Char> }

// The pairs lead from the character to this text, which has nothing invisible to pad it out.
pub spec fn is_spelling(pairs: [Pair], c: Char, chars: [Char]) -> Bool {
  leads_to(pairs, [c], chars) and are_visible(pairs, chars)
}

pub spec fn expands_past(pairs: [Pair], c: Char, limit: Int) -> Bool {
  any spelling: Spelling {
    is_spelling(pairs, c, spelling.chars) and spelling.chars.size > limit
  }
}

// Each character has a spelling with the next one in it, and at least one of those has more
// besides.
pub spec fn is_endless(pairs: [Pair], cycle: [Char]) -> Bool {
  (every at, c in cycle { is_spelled_with(pairs, c, next_in(cycle, at), 1) })
    and any at, c in cycle { is_spelled_with(pairs, c, next_in(cycle, at), 2) }
}

pub spec fn is_spelled_with(pairs: [Pair], c: Char, part: Char, least_size: Int) -> Bool {
  opaque
  any spelling: Spelling {
    is_spelling(pairs, c, spelling.chars)
      and spelling.chars.has(part)
      and spelling.chars.size >= least_size
  }
}

pub spec fn next_in(cycle: [Char], at: Int) -> Char {
  require 0 <= at < cycle.size

  if at + 1 < cycle.size { cycle[at + 1] } else { cycle[0] }
}
