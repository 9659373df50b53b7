// The laws of skeletons, and the lemmas that lead to them. None of this is compiled.

part of lookalike

// The skeleton of a skeleton is itself.
pub proof fn skeleton_is_final(table: Table, name: Str) {
  claim table.skeleton(table.skeleton(name)) == table.skeleton(name)

  reduced_is_final(table, name.char_list())
}

// Swapping a part of a name for one that it clashes with never changes the skeleton, wherever the
// part is. So neither does any chain of swaps.
pub proof fn swap_is_noticed(
  table: Table,
  name: Str,
  disguise: Str,
  before: [Char],
  part: Str,
  swapped: Str,
  after: [Char],
) {
  require name.char_list() == before + part.char_list() + after
  require disguise.char_list() == before + swapped.char_list() + after
  require table.clashes(part, swapped)
  claim table.clashes(name, disguise)
}

// Two names clash if some chain of swaps leads from one to the other, and not otherwise.
pub proof fn clash_needs_a_chain(pairs: [Pair], max_expansion: Size, left: Str, right: Str) {
  claim if Table.new(pairs, max_expansion) returns table {
    table.clashes(left, right) == leads_to(pairs, left.char_list(), right.char_list())
  }

  if Table.new(pairs, max_expansion) returns table {
    settling.clash_is_chain(pairs, table.skeletons, left.char_list(), right.char_list())
  }
}

// Of all the spellings of a name that have no invisible characters, its skeleton is the longest. Of
// those that are as long, it has the lowest code point at each place. Only one text can be both.
pub proof fn skeleton_is_longest_and_lowest(table: Table, name: Str, spelling: Str) {
  require table.clashes(name, spelling)
  require every c in spelling.char_list() { table.reduced([c]) != [] }
  claim is_no_worse(table.skeleton(name).char_list(), spelling.char_list())
  claim every c in table.skeleton(name).char_list() { table.reduced([c]) == [c] }

  reduced_is_no_worse(table, spelling.char_list())
}

pub spec fn is_no_worse(skeleton: [Char], spelling: [Char]) -> Bool {
  skeleton.size > spelling.size
    or (skeleton.size == spelling.size and every at, c in skeleton { c <= spelling[at] })
}

// Swaps can't lead from a name to one that has it inside, unless all that's added is invisible. If
// they could, they could be repeated forever, so no table with such pairs can have been accepted.
pub proof fn nothing_expands_forever(
  table: Table,
  name: Str,
  longer: Str,
  before: Str,
  after: Str,
) {
  require longer.char_list() == before.char_list() + name.char_list() + after.char_list()
  require table.clashes(name, longer)
  claim table.skeleton(before) == "" and table.skeleton(after) == ""

  // The sizes leave no room for characters on either side, and text with none is empty.
  same_chars(table.skeleton(before), "")

  // The same goes for the other side.
  same_chars(table.skeleton(after), "")
}

// A table is settled, so no character that's left after reducing would be replaced.
proof fn reduced_is_final(table: Table, chars: [Char]) {
  claim table.reduced(table.reduced(chars)) == table.reduced(chars)
}

proof fn reduced_is_no_worse(table: Table, chars: [Char]) {
  require every c in chars { table.reduced([c]) != [] }
  claim is_no_worse(table.reduced(chars), chars)

  if chars.size > 0 { reduced_is_no_worse(table, chars[..chars.size - 1]) }
}

proof fn same_chars(a: Str, b: Str) {
  claim (a.char_list() == b.char_list()) == (a == b)

  // Each text is the encoding of its characters.
  unicode.utf8_round_trips_text(a)
  unicode.utf8_round_trips_text(b)
}
