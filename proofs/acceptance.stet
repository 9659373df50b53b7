// Why pairs that can be settled at all are never refused. Each lemma takes some `solution` as
// given, and compares what the code finds with it.

part of settling

// ### Cycles and long expansions

// No spelling of a character is longer than its skeleton in a solution, so it can't grow forever.
proof fn faults_are_fatal(pairs: [Pair], max_expansion: Int) {
  claim if max_expansion > 0 and can_be_settled(pairs, max_expansion) {
    (every c: Char { not swaps.expands_past(pairs, c, max_expansion) })
      and every cycle: List<Char> { not swaps.is_endless(pairs, cycle) }
  }

  prove every solution: Skeletons {
    if max_expansion > 0 and is_solution(pairs, solution) and is_within(solution, max_expansion) {
      (every c: Char { not swaps.expands_past(pairs, c, max_expansion) })
        and every cycle: List<Char> { not swaps.is_endless(pairs, cycle) }
    }
  } by {
    prove every c: Char { not swaps.expands_past(pairs, c, max_expansion) } by {
      nothing_is_too_long(pairs, solution, c, max_expansion)
    }

    prove every cycle: List<Char> { not swaps.is_endless(pairs, cycle) } by {
      nothing_is_endless(pairs, solution, cycle)
    }
  }
}

spec fn weight(solution: Skeletons, c: Char) -> Int { skeleton_of(solution, c).size }

proof fn nothing_is_too_long(pairs: [Pair], solution: Skeletons, c: Char, limit: Int) {
  require is_solution(pairs, solution), is_within(solution, limit), limit > 0
  claim not swaps.expands_past(pairs, c, limit)

  prove every spelling: swaps.Spelling {
    if swaps.is_spelling(pairs, c, spelling.chars) { spelling.chars.size <= limit }
  } by {
    spelling_fits(pairs, solution, c, spelling.chars)
  }
}

proof fn nothing_is_endless(pairs: [Pair], solution: Skeletons, cycle: [Char]) {
  require is_solution(pairs, solution)
  claim not swaps.is_endless(pairs, cycle)

  if swaps.is_endless(pairs, cycle) {
    prove every at, c in cycle {
      weight(solution, swaps.next_in(cycle, at)) <= weight(solution, c)
    } by {
      part_is_lighter(pairs, solution, c, swaps.next_in(cycle, at), 1)
    }

    prove every at, c in cycle {
      not swaps.is_spelled_with(pairs, c, swaps.next_in(cycle, at), 2)
    } by {
      // A longer spelling would make the weight drop here, and it can't rise on the way round.
      part_is_lighter(pairs, solution, c, swaps.next_in(cycle, at), 2)

      // The way round is in two parts, one on each side of this step.
      weights_fall(solution, cycle, 0, at)
      if at + 1 < cycle.size { weights_fall(solution, cycle, at + 1, cycle.size - 1) }
    }
  }
}

proof fn weights_fall(solution: Skeletons, cycle: [Char], from: Int, to: Int) {
  require 0 <= from <= to < cycle.size
  require every at, c in cycle {
    weight(solution, swaps.next_in(cycle, at)) <= weight(solution, c)
  }

  claim weight(solution, cycle[to]) <= weight(solution, cycle[from])
  decreases to - from

  if from < to { weights_fall(solution, cycle, from, to - 1) }
}

proof fn part_is_lighter(pairs: [Pair], solution: Skeletons, c: Char, part: Char, least_size: Int) {
  require is_solution(pairs, solution)
  claim if swaps.is_spelled_with(pairs, c, part, least_size) {
    weight(solution, part) + least_size - 1 <= weight(solution, c)
  }

  prove every spelling: swaps.Spelling {
    if swaps.is_spelling(pairs, c, spelling.chars) and spelling.chars.has(part) {
      weight(solution, part) + spelling.chars.size - 1 <= weight(solution, c)
    }
  } by {
    spelling_fits(pairs, solution, c, spelling.chars)
  }
}

proof fn spelling_fits(pairs: [Pair], solution: Skeletons, c: Char, chars: [Char]) {
  require is_solution(pairs, solution), swaps.is_spelling(pairs, c, chars)
  claim chars.size <= weight(solution, c)
  claim every part in chars {
    weight(solution, part) + chars.size - 1 <= weight(solution, c)
  }

  clash_is_chain(pairs, solution, [c], chars)
  weights_add_up(solution, chars)
}

proof fn weights_add_up(solution: Skeletons, chars: [Char]) {
  require every c in chars { weight(solution, c) > 0 }
  claim chars.size <= reduced(solution, chars).size
  claim every c in chars {
    weight(solution, c) + chars.size - 1 <= reduced(solution, chars).size
  }

  if chars.size > 0 { weights_add_up(solution, chars[..chars.size - 1]) }
}

// ### No pair is overlooked

spec fn is_replaced(replacements: [Replacement], c: Char) -> Bool {
  any step in replacements { step.from == c }
}

spec fn leader_in(replacements: [Replacement], c: Char) -> Char {
  opaque

  claim (result == c and not any step in replacements { step.from == c and step.to.size == 1 })
    or any step in replacements { step.from == c and step.to == [result] }

  last = replacements.last() else return c
  if last.from == c and last.to is [leader] {
    leader
  } else {
    leader_in(replacements[..replacements.size - 1], c)
  }
}

// If one side is a single character, it has the other's leader, or else its leader is spelled out.
spec fn cover(replacements: [Replacement], one: [Char], other: [Char]) -> Bool {
  if one is [a] and other.size > 0 {
    if other is [b] {
      leader_in(replacements, a) == leader_in(replacements, b)
    } else {
      is_replaced(replacements, leader_in(replacements, a))
    }
  } else {
    true
  }
}

spec fn cover_pairs(replacements: [Replacement], pairs: [Pair], invisible: Set<Char>) -> Bool {
  every pair in pairs {
    left = without(invisible, pair.0.char_list())
    right = without(invisible, pair.1.char_list())
    cover(replacements, left, right) and cover(replacements, right, left)
  }
}

spec fn lead_to_roots(replacements: [Replacement], groups: graph.UnionFind) -> Bool {
  every step in replacements {
    if step.to is [leader] { Int(leader) == groups.smallest_in_set(Int(step.from)) }
  }
}

spec fn is_led(replacements: [Replacement], c: Char, groups: graph.UnionFind) -> Bool {
  groups.smallest_in_set(Int(c)) == Int(c)
    or any step in replacements { step.from == c and step.to.size == 1 }
}

spec fn cover_links(replacements: [Replacement], links: [Sides], groups: graph.UnionFind) -> Bool {
  every link in links {
    if link.shorter is [a] {
      is_led(replacements, a, groups)
        and if link.longer is [b] {
          is_led(replacements, b, groups)
        } else {
          any step in replacements { Int(step.from) == groups.smallest_in_set(Int(a)) }
        }
    }
  }
}

// ### Conflicts

spec fn is_ready(pairs: [Pair], invisible: Set<Char>, replacements: [Replacement]) -> Bool {
  all_vanish(pairs, invisible)
    and are_the_invisible(pairs, invisible)
    and cover_pairs(replacements, pairs, invisible)
}

spec fn is_final(invisible: Set<Char>, replacements: [Replacement], c: Char) -> Bool {
  not invisible.has(c) and not is_replaced(replacements, c)
}

// It doesn't matter which spellings the code chose. Its skeletons are those of any solution, with
// each character changed to its leader, so they agree on every pair if the solution's do.
proof fn any_solution_will_do(
  pairs: [Pair],
  invisible: Set<Char>,
  replacements: [Replacement],
  skeletons: Skeletons,
  max_expansion: Int,
) {
  require is_ready(pairs, invisible, replacements),
    is_settled(skeletons),
    follows_from(pairs, skeletons)
  require every c: Char { skeletons.has(c) or is_final(invisible, replacements, c) }
  claim if can_be_settled(pairs, max_expansion) { satisfies(pairs, skeletons) }

  prove every solution: Skeletons {
    if is_solution(pairs, solution) { satisfies(pairs, skeletons) }
  } by {
    prove every pair in pairs {
      reduced(skeletons, pair.0.char_list()) == reduced(skeletons, pair.1.char_list())
    } by {
      reduced_is_renamed(pairs, invisible, replacements, solution, skeletons, pair.0.char_list())
      reduced_is_renamed(pairs, invisible, replacements, solution, skeletons, pair.1.char_list())
    }
  }
}

proof fn reduced_is_renamed(
  pairs: [Pair],
  invisible: Set<Char>,
  replacements: [Replacement],
  solution: Skeletons,
  skeletons: Skeletons,
  text: [Char],
) {
  require is_ready(pairs, invisible, replacements), is_solution(pairs, solution)
  require is_settled(skeletons), follows_from(pairs, skeletons)
  require every c: Char { skeletons.has(c) or is_final(invisible, replacements, c) }
  claim reduced(skeletons, text) == reduced(solution, text).map(c => leader_in(replacements, c))

  leads_to_reduced(pairs, skeletons, text)
  clash_is_chain(pairs, solution, text, reduced(skeletons, text))
  final_text_is_renamed(pairs, invisible, replacements, solution, reduced(skeletons, text))
}

pub proof fn nothing_is_left(skeletons: Skeletons, text: [Char]) {
  require is_settled(skeletons)
  claim every c in reduced(skeletons, text) { not skeletons.has(c) }
}

proof fn final_text_is_renamed(
  pairs: [Pair],
  invisible: Set<Char>,
  replacements: [Replacement],
  solution: Skeletons,
  text: [Char],
) {
  require is_ready(pairs, invisible, replacements), is_solution(pairs, solution)
  require every c in text { is_final(invisible, replacements, c) }
  claim text == reduced(solution, text).map(c => leader_in(replacements, c))

  if text.last() is some(c) {
    final_text_is_renamed(pairs, invisible, replacements, solution, text[..text.size - 1])
    final_char_is_renamed(pairs, invisible, replacements, solution, c)
  }
}

// The text has one visible character, and this is its leader.
spec fn is_led_by(
  invisible: Set<Char>,
  replacements: [Replacement],
  text: [Char],
  leader: Char,
) -> Bool {
  without(invisible, text) is [c] and leader_in(replacements, c) == leader
}

// No chain leads out of the group of a character that isn't replaced, so its skeleton is in it.
proof fn final_char_is_renamed(
  pairs: [Pair],
  invisible: Set<Char>,
  replacements: [Replacement],
  solution: Skeletons,
  c: Char,
) {
  require is_ready(pairs, invisible, replacements),
    is_solution(pairs, solution),
    is_final(invisible, replacements, c)
  claim skeleton_of(solution, c) is [single] and leader_in(replacements, single) == c

  deletes_the_invisible(pairs, invisible, solution)
  prove every swap: swaps.Swap {
    if swaps.are_paired(pairs, swap.part, swap.swapped)
        and is_led_by(invisible, replacements, swap.before + swap.part + swap.after, c) {
      is_led_by(invisible, replacements, swap.before + swap.swapped + swap.after, c)
    }
  } by {
    prove reduced(solution, swap.part) == reduced(solution, swap.swapped)
    vanishes_alike(invisible, solution, swap.part)
    vanishes_alike(invisible, solution, swap.swapped)
  }

  skeleton = skeleton_of(solution, c)
  swaps.keeps(pairs, [c], skeleton, text => is_led_by(invisible, replacements, text, c))
  prove every part in skeleton { not invisible.has(part) }
}

proof fn deletes_the_invisible(pairs: [Pair], invisible: Set<Char>, solution: Skeletons) {
  require all_vanish(pairs, invisible),
    are_the_invisible(pairs, invisible),
    is_solution(pairs, solution)
  claim every c: Char { invisible.has(c) == (weight(solution, c) == 0) } by {
    clash_is_chain(pairs, solution, [c], [])
  }
}

proof fn vanishes_alike(invisible: Set<Char>, solution: Skeletons, text: [Char]) {
  require every c: Char { invisible.has(c) == (weight(solution, c) == 0) }
  claim (without(invisible, text).size == 0) == (reduced(solution, text).size == 0)
}
