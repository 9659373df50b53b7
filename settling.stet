// Settles chains of look-alike pairs into one mapping.
//
// Characters that are paired with each other form a group, whose lowest code point leads it. Each
// of the others is replaced by the leader, and the leader by a longer spelling if the group has
// one. Following those replacements to their end gives each character's final form. Invisible
// characters are taken out of the pairs first, and their form is empty.

import graph
import ./lookalike { Pair, TableError }

// The final form of each character that doesn't stand for itself.
pub type Forms = Map<Char, List<Char>>

// No form has a character that would be replaced in its turn.
pub spec fn is_settled(forms: Forms) -> Bool {
  every c: Char {
    if forms.get(c) is some(form) {
      every part in form { not forms.has(part) }
    }
  }
}

type Sides { shorter: List<Char>, longer: List<Char> }

// One step toward a character's final form.
type Replacement { from: Char, to: List<Char> }

pub fn settle(pairs: [Pair], max_expansion: Size) -> Forms fails TableError {
  claim if succeeds { is_settled(result) }

  invisible = invisible_chars(pairs)
  replacements = replacements_of(pairs.map(pair => visible_sides(pair, invisible)))
  order = expansion_order(replacements)

  var steps = Map<Char, List<Char>>()
  for c in invisible { steps[c] = [] }

  // If a character has several spellings, they have to agree in the end, so the first will do.
  for step in replacements {
    if not steps.has(step.from) { steps[step.from] = step.to }
  }

  expand(steps, invisible.keys() + order, max_expansion)
}

// A character is invisible if it's paired with nothing, or with only invisible characters.
fn invisible_chars(pairs: [Pair]) -> Set<Char> {
  // For each character not yet found to be invisible, the pairs to look at again if it is.
  var mentions = Map<Char, Set<Int>>()
  for index, pair in pairs {
    for c in (pair.0 + pair.1).chars { _ = mentions.get_or_insert(c, Set()).add(index) }
  }

  var invisible = Set<Char>(), pending = List.filled_by(pairs.size, index => index)
  while pending.pop() is some(index) {
    decreases (mentions.size, pending.size)

    pair = pairs.get(index) else panic("only the pairs' indexes are pending")
    sides = visible_sides(pair, invisible)
    if sides.shorter is [] and sides.longer is [c] {
      invisible.add(c)
      pending.extend((mentions.swap_remove(c) else panic("c was visible until now")).keys())
    }
  }

  invisible
}

fn visible_sides(pair: Pair, invisible: Set<Char>) -> Sides {
  var shorter = pair.0.char_list(), longer = pair.1.char_list()
  shorter.retain(c => not invisible.has(c))
  longer.retain(c => not invisible.has(c))
  if shorter.size > longer.size { swap(edit shorter, edit longer) }
  Sides { shorter, longer }
}

// A pair with no single character on either side gives no replacement.
fn replacements_of(pairs: [Sides]) -> List<Replacement> {
  var groups = graph.UnionFind.new()
  for pair in pairs {
    if pair.shorter is [a] and pair.longer is [b] { _ = groups.union(Int(a), Int(b)) }
  }

  var replacements = List<Replacement>()
  for pair in pairs {
    [single] = pair.shorter else continue
    leader = Char.of(u32(groups.find(Int(single)))) else panic("a group has only characters")
    if single != leader {
      replacements.push(Replacement { from: single, to: [leader] })
    }

    if pair.longer is [other] {
      if other != leader { replacements.push(Replacement { from: other, to: [leader] }) }
    } else {
      replacements.push(Replacement { from: leader, to: pair.longer })
    }
  }

  replacements
}

// Orders the characters so that each comes after all that replace it. A leader is only replaced by
// two characters or more, so any cycle makes the text longer on every round.
fn expansion_order(replacements: [Replacement]) -> List<Char> fails TableError {
  edges = replacements.flat_map(step => step.to.map(c => (step.from, c)))
  match take graph.dependency_order(replacements.map(step => step.from), edges) {
    :sorted(order) => order
    :cycle(cycle) => fail TableError.expands_forever(cycle)
  }
}

fn expand(steps: Map<Char, List<Char>>, order: [Char], max_expansion: Size) -> Forms
    fails TableError {
  claim if succeeds { is_settled(result) }

  var forms = Forms()
  for replaced in order {
    invariant every c: Char {
      if forms.get(c) is some(form) {
        steps.has(c) and every part in form { not steps.has(part) }
      }
    }

    step = steps.get(replaced) else continue
    var form = List<Char>()
    for c in step {
      invariant every part in form { not steps.has(part) }

      if steps.has(c) {
        form.extend(forms.get(c) else panic("a character's parts are settled before it is"))
      } else {
        form.push(c)
      }

      if form.size > max_expansion { fail TableError.too_long(replaced, max_expansion) }
    }

    forms[replaced] = form
  }

  forms
}
