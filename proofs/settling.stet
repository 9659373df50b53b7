// What holds at each stage of settling, and the lemmas that lead from one stage to the next.

part of settling

pub proof fn clash_is_chain(pairs: [Pair], skeletons: Skeletons, left: [Char], right: [Char]) {
  require follows_from(pairs, skeletons), satisfies(pairs, skeletons)
  claim (reduced(skeletons, left) == reduced(skeletons, right)) == leads_to(pairs, left, right)

  if leads_to(pairs, left, right) {
    swaps.keeps_skeleton(pairs, left, right, c => skeleton_of(skeletons, c))
  }

  if reduced(skeletons, left) == reduced(skeletons, right) {
    // The chain goes from one name to the skeleton, and from there back to the other.
    leads_to_reduced(pairs, skeletons, left)
    leads_to_reduced(pairs, skeletons, right)
    swaps.backward(pairs, right, reduced(skeletons, right))
    swaps.onward(pairs, left, reduced(skeletons, left), right)
  }
}

pub proof fn leads_to_reduced(pairs: [Pair], skeletons: Skeletons, text: [Char]) {
  require follows_from(pairs, skeletons)
  claim leads_to(pairs, text, reduced(skeletons, text))

  swaps.each_in_turn(pairs, text, c => skeleton_of(skeletons, c))
}

// ### Invisible characters

spec fn all_vanish(pairs: [Pair], invisible: Set<Char>) -> Bool {
  every c: Char {
    if invisible.has(c) { leads_to(pairs, [c], []) }
  }
}

spec fn are_invisible(pairs: [Pair], chars: Set<Char>) -> Bool {
  every c: Char {
    if chars.has(c) { is_invisible(pairs, c) }
  }
}

spec fn are_the_invisible(pairs: [Pair], chars: Set<Char>) -> Bool {
  swaps.leaves_none_alone(pairs, chars) and every c: Char { chars.has(c) == is_invisible(pairs, c) }
}

spec fn times_in<T: Exact>(items: [T], item: T) -> Int { items.count(each => each == item) }

spec fn times_mentioned(mentions: Mentions, c: Char, index: Int) -> Int {
  if mentions.get(c) is some(indexes) { times_in(indexes, index) } else { 0 }
}

spec fn is_mentioned(chars: [Char], index: Int, mentions: Mentions) -> Bool {
  every c: Char { times_mentioned(mentions, c, index) == times_in(chars, c) }
}

// The characters of the pair at `at` that have been read, once those before `end` have been.
spec fn chars_before(pairs: [Pair], end: Int, at: Int) -> [Char] {
  if at < end and pairs.get(at) is some(pair) { chars_of(pair) } else { [] }
}

spec fn are_mentions(pairs: [Pair], mentions: Mentions, invisible: Set<Char>) -> Bool {
  every at, pair in pairs {
    every c: Char {
      invisible.has(c) or times_mentioned(mentions, c, at) == times_in(chars_of(pair), c)
    }
  }
}

spec fn are_counts(pairs: [Pair], counts: [Int], invisible: Set<Char>) -> Bool {
  counts.size == pairs.size
    and every at, pair in pairs { counts[at] == swaps.count_outside(invisible, pair) }
}

// Each pair that would make another character invisible is still to be looked at.
spec fn are_pending(pairs: [Pair], pending: [Int], invisible: Set<Char>) -> Bool {
  every at, pair in pairs { pending.has(at) or swaps.count_outside(invisible, pair) != 1 }
}

proof fn sides_have_all_visible(pair: Pair, invisible: Set<Char>, sides: Sides) {
  require are_sides_of(pair, invisible, sides)
  claim swaps.count_outside(invisible, pair) == sides.shorter.size + sides.longer.size
}

proof fn counts_fall(pairs: [Pair], before: Set<Char>, after: Set<Char>, c: Char) {
  require every other: Char { other == c or after.has(other) == before.has(other) }
  require after.has(c), not before.has(c)
  claim every pair in pairs {
    swaps.count_outside(after, pair)
      == swaps.count_outside(before, pair) - times_in(chars_of(pair), c)
  }
}

proof fn last_one_is_invisible(
  pairs: [Pair],
  invisible: Set<Char>,
  pair: Pair,
  sides: Sides,
  c: Char,
) {
  require are_invisible(pairs, invisible), all_vanish(pairs, invisible)
  require pairs.has(pair),
    are_sides_of(pair, invisible, sides),
    sides.shorter == [],
    sides.longer == [c]
  claim is_invisible(pairs, c) and leads_to(pairs, [c], [])
  claim chars_of(pair).has(c) and not invisible.has(c)

  link_follows(pairs, invisible, pair, sides)
  chars = chars_of(pair)
  prove every closed: Set<Char> {
    if swaps.leaves_none_alone(pairs, closed) { closed.has(c) }
  } by {
    if not closed.has(c) {
      count_same(chars, each => not closed.has(each), each => not invisible.has(each))
    }
  }
}

spec fn without(invisible: Set<Char>, text: [Char]) -> [Char] {
  text.filter(c => not invisible.has(c))
}

spec fn are_sides_of(pair: Pair, invisible: Set<Char>, sides: Sides) -> Bool {
  left = without(invisible, pair.0.char_list())
  right = without(invisible, pair.1.char_list())
  sides.shorter.size <= sides.longer.size
    and ((sides.shorter == left and sides.longer == right)
      or (sides.shorter == right and sides.longer == left))
}

spec fn Sides.follows_from(self, pairs: [Pair]) -> Bool {
  leads_to(pairs, @shorter, @longer) and leads_to(pairs, @longer, @shorter)
}

proof fn links_follow(pairs: [Pair], invisible: Set<Char>, links: [Sides]) {
  require all_vanish(pairs, invisible), links.size == pairs.size
  require every at, link in links { are_sides_of(pairs[at], invisible, link) }
  claim every at, link in links { link.follows_from(pairs) } by {
    link_follows(pairs, invisible, pairs[at], link)
  }
}

proof fn link_follows(pairs: [Pair], invisible: Set<Char>, pair: Pair, sides: Sides) {
  require all_vanish(pairs, invisible), pairs.has(pair), are_sides_of(pair, invisible, sides)
  claim sides.follows_from(pairs)

  left = pair.0.char_list()
  right = pair.1.char_list()

  // Put one side's invisible characters back, swap it, and take the other side's out.
  leads_to_visible(pairs, invisible, left)
  leads_to_visible(pairs, invisible, right)
  swaps.one_swap(pairs, left, right)
  swaps.backward(pairs, left, without(invisible, left))
  swaps.onward(pairs, left, right, without(invisible, right))

  // Those join up into one chain.
  swaps.onward(pairs, without(invisible, left), left, without(invisible, right))
}

proof fn leads_to_visible(pairs: [Pair], invisible: Set<Char>, text: [Char]) {
  require all_vanish(pairs, invisible)
  claim leads_to(pairs, text, without(invisible, text))

  if text.last() is some(c) {
    rest = text[..text.size - 1]
    leads_to_visible(pairs, invisible, rest)
    swaps.inside(pairs, text, [], rest, without(invisible, rest), [c])
    if invisible.has(c) {
      swaps.inside(pairs, text, without(invisible, rest), [c], [], [])
    }
  }
}

// ### Groups and steps

spec fn are_groups_alike(pairs: [Pair], groups: graph.UnionFind) -> Bool {
  every a: Char {
    every b: Char {
      if groups.smallest_in_set(Int(a)) == groups.smallest_in_set(Int(b)) {
        leads_to(pairs, [a], [b])
      }
    }
  }
}

// Characters that are linked share a group, and one that's in no link leads no other.
spec fn are_groups_of(links: [Sides], groups: graph.UnionFind) -> Bool {
  (every link in links {
    if link.shorter is [a] and link.longer is [b] {
      groups.smallest_in_set(Int(a)) == groups.smallest_in_set(Int(b))
    }
  })
    and every c: Char {
      groups.smallest_in_set(Int(c)) == Int(c) or any link in links {
        (link.shorter is [a] and Int(a) == groups.smallest_in_set(Int(c)))
          or (link.longer is [b] and Int(b) == groups.smallest_in_set(Int(c)))
      }
    }
}

proof fn union_is_alike(
  pairs: [Pair],
  before: graph.UnionFind,
  after: graph.UnionFind,
  a: Char,
  b: Char,
) {
  require are_groups_alike(pairs, before), leads_to(pairs, [a], [b])
  require every c: Char {
    root = before.smallest_in_set(Int(c))
    root_a = before.smallest_in_set(Int(a))
    root_b = before.smallest_in_set(Int(b))
    after.smallest_in_set(Int(c))
      == if root == root_a or root == root_b { min(root_a, root_b) } else { root }
  }

  claim are_groups_alike(pairs, after)

  prove every c: Char {
    every d: Char {
      if after.smallest_in_set(Int(c)) == after.smallest_in_set(Int(d)) {
        leads_to(pairs, [c], [d])
      }
    }
  } by {
    if before.smallest_in_set(Int(c)) != before.smallest_in_set(Int(d)) {
      if before.smallest_in_set(Int(c)) == before.smallest_in_set(Int(a)) {
        // The two were in different groups, so the chain crosses the new link.
        swaps.onward(pairs, [c], [a], [b])
        swaps.onward(pairs, [c], [b], [d])
      } else {
        // Here it crosses the other way.
        swaps.backward(pairs, [a], [b])

        // It goes from c to b, and over the link to a.
        swaps.onward(pairs, [c], [b], [a])

        // From there it goes on to d.
        swaps.onward(pairs, [c], [a], [d])
      }
    }
  }
}

proof fn leader_is_alike(
  pairs: [Pair],
  groups: graph.UnionFind,
  link: Sides,
  single: Char,
  leader: Char,
) {
  require are_groups_alike(pairs, groups), link.follows_from(pairs), link.shorter == [single]
  require groups.smallest_in_set(Int(single)) == Int(leader)
  claim leads_to(pairs, [single], [leader])
  claim leads_to(pairs, [leader], link.longer) and leads_to(pairs, link.longer, [leader])

  prove groups.smallest_in_set(Int(leader)) == Int(leader)

  swaps.onward(pairs, [leader], [single], link.longer)
}

// The pairs allow the step, it's between visible characters, and it makes the text longer or lower.
spec fn Replacement.is_sound(self, pairs: [Pair]) -> Bool {
  not is_invisible(pairs, @from)
    and swaps.is_spelling(pairs, @from, @to)
    and (@to.size > 1 or (@to is [single] and single < @from))
}

// The invisible characters are those whose step is to nothing, and no step has one.
spec fn has_visible_parts(pairs: [Pair], steps: Steps) -> Bool {
  every c: Char {
    is_invisible(pairs, c) == (steps.get(c) is some([]))
      and if steps.get(c) is some(step) { swaps.are_visible(pairs, step) }
  }
}

// An invisible character's step is to nothing, and another's is any one of its replacements.
spec fn are_steps_of(invisible: Set<Char>, replacements: [Replacement], steps: Steps) -> Bool {
  (every step in replacements { steps.has(step.from) }) and every c: Char {
    if invisible.has(c) {
      steps.get(c) is some(to) and to == []
    } else if steps.get(c) is some(to) {
      any step in replacements { step.from == c and step.to == to }
    }
  }
}

// ### Cycles

proof fn cycle_is_endless(pairs: [Pair], replacements: [Replacement], cycle: [Char]) {
  require cycle.size > 0, every step in replacements { step.is_sound(pairs) }
  require every at, c in cycle {
    any step in replacements { step.from == c and step.to.has(swaps.next_in(cycle, at)) }
  }

  claim swaps.is_endless(pairs, cycle)

  // Each step is a spelling that has the next character, and is either lower or longer.
  prove every at, c in cycle {
    next = swaps.next_in(cycle, at)
    swaps.is_spelled_with(pairs, c, next, 1)
      and (next < c or swaps.is_spelled_with(pairs, c, next, 2))
  } by {
    next = swaps.next_in(cycle, at)
    if replacements.first_where(step => step.from == c and step.to.has(next)) is some(step) {
      // The replacement that made this edge is the spelling.
      swaps.spelling_has(pairs, c, swaps.Spelling { chars: step.to }, next)
    }
  }

  // The step from the cycle's lowest character can't be to a lower one, so it's to longer text.
  if cycle.find_min_by(c => c) is some(at) {
    prove swaps.is_spelled_with(pairs, cycle[at], swaps.next_in(cycle, at), 2)
  }
}
