// The order of the pairs, and of the two sides of each, makes no difference. Nor does a repeat.

part of lookalike

pub proof fn order_is_ignored(pairs: [Pair], shuffled: [Pair], max_expansion: Size, name: Str) {
  require swaps.are_among(pairs, shuffled), swaps.are_among(shuffled, pairs)
  claim if max_expansion > 0 and Table.new(pairs, max_expansion) succeeds {
    not Table.new(shuffled, max_expansion) fails
  }

  claim if Table.new(pairs, max_expansion) returns one
      and Table.new(shuffled, max_expansion) returns other {
    one.skeleton(name) == other.skeleton(name)
  }

  if Table.new(pairs, max_expansion) returns one
      and Table.new(shuffled, max_expansion) returns other {
    solves_alike(pairs, shuffled, one.skeletons)
    only_one_skeleton(shuffled, one, other, name.char_list())
  }
}

proof fn solves_alike(pairs: [Pair], shuffled: [Pair], skeletons: settling.Skeletons) {
  require swaps.are_among(pairs, shuffled), swaps.are_among(shuffled, pairs)
  require settling.is_solution(pairs, skeletons)
  claim settling.is_solution(shuffled, skeletons)

  prove every c: Char {
    if skeletons.get(c) is some(skeleton) { leads_to(shuffled, [c], skeleton) }
  } by {
    swaps.more_pairs_lead(pairs, shuffled, [c], settling.skeleton_of(skeletons, c))
  }

  prove every c: Char {
    if swaps.is_invisible(pairs, c) { swaps.is_invisible(shuffled, c) }
  } by {
    swaps.more_pairs_keep_invisible(pairs, shuffled, c)
  }
}

proof fn only_one_skeleton(pairs: [Pair], one: Table, other: Table, chars: [Char]) {
  require one.is_right_for(pairs), other.is_right_for(pairs)
  claim one.reduced(chars) == other.reduced(chars)

  // Each table's skeleton is a spelling that the other's is no worse than.
  no_worse_than_another(pairs, one, other, chars)
  no_worse_than_another(pairs, other, one, chars)
}

proof fn no_worse_than_another(pairs: [Pair], one: Table, other: Table, chars: [Char]) {
  require one.is_right_for(pairs), other.is_right_for(pairs)
  claim is_no_worse(one.reduced(chars), other.reduced(chars))

  spelling = other.reduced(chars)
  settling.leads_to_reduced(pairs, other.skeletons, chars)

  // The other table leaves nothing to replace, so nothing in its skeleton is invisible.
  settling.nothing_is_left(other.skeletons, chars)
  prove every c in spelling { one.reduced([c]) != [] } by {
    settling.clash_is_chain(pairs, other.skeletons, [c], [])
  }

  reduced_is_no_worse(one, spelling)
}
