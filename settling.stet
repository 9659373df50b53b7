// Settles chains of look-alike pairs into one mapping.
//
// Characters that are paired with each other make a group, whose lowest code point leads it. Each
// of the others is replaced by the leader, and the leader by a longer spelling if the group has
// one. Following those replacements to their end gives each character's skeleton. Invisible
// characters are taken out of the pairs first, and their skeleton is empty.
//
// A parameter named `_pairs` is only there for claims, which tie each stage to the user's pairs.

import graph
import ./lookalike { Pair, TableError }
import ./swaps { chars_of, is_invisible, leads_to }

part proofs/settling, proofs/acceptance

// The skeleton of each character that doesn't stand for itself.
pub type Skeletons = Map<Char, List<Char>>

// No skeleton has a character that would be replaced in its turn.
pub spec fn is_settled(skeletons: Skeletons) -> Bool {
  every c: Char {
    if skeletons.get(c) is some(skeleton) {
      every part in skeleton { not skeletons.has(part) }
    }
  }
}

// A character that's replaced by just one is replaced by a lower one.
pub spec fn is_lowest(skeletons: Skeletons) -> Bool {
  every c: Char {
    if skeletons.get(c) is some([single]) { single < c }
  }
}

pub spec fn is_within(skeletons: Skeletons, max_expansion: Int) -> Bool {
  every c: Char {
    if skeletons.get(c) is some(skeleton) { skeleton.size <= max_expansion }
  }
}

pub spec fn reduced(skeletons: Skeletons, chars: [Char]) -> [Char] {
  chars.flat_map(c => skeleton_of(skeletons, c))
}

pub spec fn skeleton_of(skeletons: Skeletons, c: Char) -> List<Char> {
  if skeletons.get(c) is some(skeleton) { skeleton } else { [c] }
}

// The pairs lead from each character to its skeleton.
pub spec fn follows_from(pairs: [Pair], skeletons: Skeletons) -> Bool {
  every c: Char {
    if skeletons.get(c) is some(skeleton) { leads_to(pairs, [c], skeleton) }
  }
}

// The two sides of each pair reduce to the same text.
pub spec fn satisfies(pairs: [Pair], skeletons: Skeletons) -> Bool {
  every pair in pairs {
    reduced(skeletons, pair.0.char_list()) == reduced(skeletons, pair.1.char_list())
  }
}

pub spec fn deletes_only_invisible(pairs: [Pair], skeletons: Skeletons) -> Bool {
  every c: Char {
    if skeletons.get(c) is some([]) { is_invisible(pairs, c) }
  }
}

// The mapping is final, and makes names clash exactly when the pairs lead from one to the other.
pub spec fn is_solution(pairs: [Pair], skeletons: Skeletons) -> Bool {
  is_settled(skeletons)
    and follows_from(pairs, skeletons)
    and satisfies(pairs, skeletons)
    and deletes_only_invisible(pairs, skeletons)
}

// Some mapping would do for these pairs, however it might be found.
pub spec fn can_be_settled(pairs: [Pair], max_expansion: Int) -> Bool {
  opaque
  any skeletons: Skeletons {
    is_solution(pairs, skeletons) and is_within(skeletons, max_expansion)
  }
}

// The indexes of the pairs that each character is in, once for each time that it's there.
type Mentions = Map<Char, List<Int>>

type Sides { shorter: List<Char>, longer: List<Char> }

// One step toward a character's skeleton.
type Replacement { from: Char, to: List<Char> }

// The one step that's taken from each character that has any.
type Steps = Map<Char, List<Char>>

pub fn settle(pairs: [Pair], max_expansion: Size) -> Skeletons fails TableError {
  claim if succeeds {
    is_settled(result) and follows_from(pairs, result) and deletes_only_invisible(pairs, result)
  }

  claim if succeeds { is_lowest(result) and is_within(result, max_expansion) }
  claim if fails :expands_forever(cycle) { swaps.is_endless(pairs, cycle) }
  claim if fails :too_long(c, limit) {
    limit == max_expansion and swaps.expands_past(pairs, c, limit)
  }

  claim never fails :conflict(_, _)
  claim if max_expansion > 0 and can_be_settled(pairs, max_expansion) {
    succeeds and satisfies(pairs, result)
  }

  proof faults_are_fatal(pairs, max_expansion)
  invisible = invisible_chars(pairs)
  replacements = replacements_of(pairs, invisible)
  order = invisible.keys() + expansion_order(replacements, pairs)
  skeletons = expand(first_steps(invisible, replacements), order, max_expansion, pairs)
  proof any_solution_will_do(pairs, invisible, replacements, skeletons, max_expansion)
  skeletons
}

// A character is invisible if it's paired with nothing, or with only invisible characters.
fn invisible_chars(pairs: [Pair]) -> Set<Char> {
  claim all_vanish(pairs, result) and are_the_invisible(pairs, result)

  // A pair may be long, so it's only read again when it's down to one visible character.
  var visible_counts: List<Int> = pairs.map(pair => (pair.0.char_list() + pair.1.char_list()).size)
  var mentions = mentions_in(pairs)
  var invisible = Set<Char>(), pending = List.filled_by(pairs.size, index => index)
  while pending.pop() is some(index) {
    // All that's been found is invisible, and nothing that's still to be found can be missed.
    invariant all_vanish(pairs, invisible) and are_invisible(pairs, invisible)
    invariant are_mentions(pairs, mentions, invisible) and are_pending(pairs, pending, invisible)
    invariant are_counts(pairs, visible_counts, invisible)
    decreases (mentions.size, pending.size)

    pair = pairs.get(index) else panic("only the pairs' indexes are pending")
    sides = visible_sides(pair, invisible)
    proof sides_have_all_visible(pair, invisible, sides)
    if sides.shorter is [] and sides.longer is [c] {
      proof last_one_is_invisible(pairs, invisible, pair, sides, c)
      spec before = invisible
      invisible.add(c)
      proof counts_fall(pairs, before, invisible, c)
      mentioned = mentions.swap_remove(c) else panic("c was visible until now")
      pending.extend(count_down(edit visible_counts, mentioned))
    }
  }

  invisible
}

// Takes one off the count at each index, and returns the indexes whose counts came down to 1.
fn count_down(edit counts: List<Int>, indexes: [Int]) -> List<Int> {
  claim counts.size == old counts.size
  claim every at, count in counts {
    count == (old counts)[at] - times_in(indexes, at)
      and (count != 1 or (old counts)[at] == 1 or result.has(at))
  }

  var lone = List<Int>()
  for index in indexes {
    edit count = counts.get(index) else panic("only the pairs' indexes are mentioned")
    if count <= 0 { panic("each mention was counted") }
    count -= 1
    if count == 1 { lone.push(index) }
  }

  lone
}

fn mentions_in(pairs: [Pair]) -> Mentions {
  claim every at, pair in pairs { is_mentioned(chars_of(pair), at, result) }

  var mentions = Mentions()
  for index, pair in pairs {
    invariant every at in 0..pairs.size {
      is_mentioned(chars_before(pairs, index, at), at, mentions)
    }

    for done, c in pair.0.char_list() + pair.1.char_list() {
      invariant every at in 0..pairs.size {
        at == index or is_mentioned(chars_before(pairs, index, at), at, mentions)
      }

      invariant is_mentioned(chars_of(pair)[..done], index, mentions)

      mentions.get_or_insert(c, []).push(index)
    }
  }

  mentions
}

fn visible_sides(pair: Pair, invisible: Set<Char>) -> Sides {
  claim are_sides_of(pair, invisible, result)

  var shorter = pair.0.char_list(), longer = pair.1.char_list()
  shorter.retain(c => not invisible.has(c))
  longer.retain(c => not invisible.has(c))
  if shorter.size > longer.size { swap(edit shorter, edit longer) }
  Sides { shorter, longer }
}

// A pair with no single character on either side gives no replacement.
fn replacements_of(pairs: [Pair], invisible: Set<Char>) -> List<Replacement> {
  proved require all_vanish(pairs, invisible) and are_the_invisible(pairs, invisible)
  claim every step in result { step.is_sound(pairs) }
  claim cover_pairs(result, pairs, invisible)

  links = pairs.map(pair => visible_sides(pair, invisible))
  proof links_follow(pairs, invisible, links)
  var groups = groups_of(links, pairs), replacements = List<Replacement>()
  for at, link in links {
    invariant are_groups_alike(pairs, groups) and are_groups_of(links, groups)
    invariant every step in replacements { step.is_sound(pairs) }
    invariant lead_to_roots(replacements, groups)
    invariant cover_links(replacements, links[..at], groups)

    [single] = link.shorter else continue
    spec before = groups
    leader = Char.of(u32(groups.find(Int(single)))) else panic("a group has only characters")

    // A search shortens the paths to the leaders, but changes none of them.
    prove every c: Char {
      groups.smallest_in_set(Int(c)) == before.smallest_in_set(Int(c))
    }

    proof leader_is_alike(pairs, groups, link, single, leader)
    if single != leader {
      replacements.push(Replacement { from: single, to: [leader] })
    }

    if link.longer is [other] {
      if other != leader { replacements.push(Replacement { from: other, to: [leader] }) }
    } else {
      replacements.push(Replacement { from: leader, to: link.longer })
    }
  }

  replacements
}

fn groups_of(links: [Sides], _pairs: [Pair]) -> graph.UnionFind {
  proved require every link in links { link.follows_from(_pairs) }
  claim are_groups_alike(_pairs, result) and are_groups_of(links, result)

  var groups = graph.UnionFind.new()
  for link in links {
    if link.shorter is [a] and link.longer is [b] {
      spec before = groups
      _ = groups.union(Int(a), Int(b))
      proof union_is_alike(_pairs, before, groups, a, b)
    }
  }

  groups
}

// If a character has several spellings, they have to agree in the end, so the first will do.
fn first_steps(invisible: Set<Char>, replacements: [Replacement]) -> Steps {
  claim are_steps_of(invisible, replacements, result)

  var steps = Steps()
  for c in invisible { steps[c] = [] }
  for step in replacements {
    if not steps.has(step.from) { steps[step.from] = step.to }
  }

  steps
}

// Orders the characters so that each comes after all that replace it. A leader is only replaced by
// two characters or more, so any cycle makes the text longer on every round.
fn expansion_order(replacements: [Replacement], _pairs: [Pair]) -> List<Char> fails TableError {
  proved require every step in replacements { step.is_sound(_pairs) }
  claim if fails {
    fails :expands_forever(cycle) and swaps.is_endless(_pairs, cycle)
  }

  edges = replacements.flat_map(step => step.to.map(c => (step.from, c)))
  match take graph.dependency_order(replacements.map(step => step.from), edges) {
    :sorted(order) => order
    :cycle(cycle) => {
      // The search for a cycle makes no claims, so its answer is checked.
      if not is_cycle(edges, cycle) { panic("a cycle follows the edges") }
      proof cycle_is_endless(_pairs, replacements, cycle)
      fail TableError.expands_forever(cycle)
    }
  }
}

fn is_cycle(edges: [(Char, Char)], cycle: [Char]) -> Bool {
  claim result
    == (cycle.size > 0 and every at, c in cycle { edges.has((c, swaps.next_in(cycle, at))) })

  known = Set.of(edges)
  for at, c in cycle {
    if not known.has((c, cycle.get(at + 1) else cycle[0])) { return false }
  }

  not cycle.is_empty()
}

fn expand(steps: Steps, order: [Char], max_expansion: Size, _pairs: [Pair]) -> Skeletons
    fails TableError {
  proved require follows_from(_pairs, steps)
    and is_lowest(steps)
    and has_visible_parts(_pairs, steps)
  claim if succeeds { is_settled(result) and follows_from(_pairs, result) }
  claim if succeeds { is_lowest(result) and is_within(result, max_expansion) }
  claim if succeeds { deletes_only_invisible(_pairs, result) }
  claim if succeeds {
    every c: Char { result.has(c) == steps.has(c) }
  }

  claim if fails {
    fails :too_long(c, limit) and limit == max_expansion and swaps.expands_past(_pairs, c, limit)
  }

  var skeletons = Skeletons()
  for replaced in order {
    invariant every c: Char {
      if skeletons.get(c) is some(skeleton) {
        steps.get(c) is some(step)
          and step.size <= skeleton.size
          and every part in skeleton { not steps.has(part) }
      }
    }

    invariant follows_from(_pairs, skeletons)
      and is_lowest(skeletons)
      and is_within(skeletons, max_expansion)

    step = steps.get(replaced) else continue
    var skeleton = List<Char>()
    for at, c in step {
      invariant every part in skeleton { not steps.has(part) }
      invariant leads_to(_pairs, [replaced], skeleton + step[at..])
      invariant at <= skeleton.size <= max_expansion
        and if skeleton is [single] { single <= step[0] }

      proof if skeletons.get(c) is some(settled) {
        swaps.inside(_pairs, [replaced], skeleton, [c], settled, step[at + 1..])
      }

      if steps.has(c) {
        skeleton.extend(skeletons.get(c) else panic("a character's parts are settled before it is"))
      } else {
        skeleton.push(c)
      }

      if skeleton.size > max_expansion {
        proof swaps.spelling_is_past(
          _pairs,
          replaced,
          swaps.Spelling { chars: skeleton + step[at + 1..] },
          max_expansion,
        )
        fail TableError.too_long(replaced, max_expansion)
      }
    }

    skeletons[replaced] = skeleton
  }

  if not steps.all((c, _) => skeletons.has(c)) { panic("the order has each character with a step") }
  skeletons
}
