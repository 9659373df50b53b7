// Tries tables that are too large for the model. Each is made from its answer: the skeletons are
// chosen first, and then pairs that lead to them.
import lookalike { Pair, Table }
import random

// Characters that look alike, and the skeleton of each.
type Group { members: List<Char>, skeleton: Text }

type Planted {
  rng: random.Rng,
  invisible: List<Char> = [],
  groups: List<Group> = [],
  pairs: List<Pair> = [],
}

// About 500 characters of every size in bytes, in chains and in spellings that nest.
fn Planted.new(seed: u64) -> Planted {
  var planted = Planted { rng: random.new(seed) }
  var unused = planted.distinct_chars(500)
  for c in unused.split_off(unused.size - 12) { planted.add_invisible(c) }
  while unused.size >= 8 {
    planted.add_group(unused.split_off(unused.size - planted.rng.between(1, 8)))
  }

  for _ in 0..40 { planted.add_implied_pair() }
  planted.rng.shuffle(edit planted.pairs)
  planted
}

fn Planted.distinct_chars(edit self, count: Size) -> List<Char> {
  var chars = Set<Char>()
  while chars.size < count {
    end = @pick([0x80, 0x800, 0x1_0000, 0x11_0000])
    if Char.of(u32(@rng.below(end))) is some(c) { chars.add(c) }
  }

  var shuffled = chars.keys()
  @rng.shuffle(edit shuffled)
  shuffled
}

fn Planted.pick<T: Copy>(edit self, items: [T]) -> T {
  @rng.choice(items) else panic("there's something to pick")
}

fn Planted.add_pair(edit self, left: Text, right: Text) {
  @pairs.push(if @rng.chance(0.5) { (left, right) } else { (right, left) })
}

// Nothing, or a few of the characters that are invisible so far.
fn Planted.padding(edit self) -> Text {
  var out = ""
  while not @invisible.is_empty() and @rng.chance(0.3) { out.push_char(@pick(@invisible)) }
  out
}

// Any one member of each group, with invisible characters around them.
fn Planted.spelling(edit self, groups: [Group]) -> Text {
  var out = @padding()
  for group in groups { out.add("{@pick(group.members)}{@padding()}") }
  out
}

fn Planted.add_invisible(edit self, c: Char) {
  @add_pair("{@padding()}{c}{@padding()}", @padding())
  @invisible.push(c)
}

// Half of the groups are spelled with earlier ones, and the rest stand for their lowest member.
fn Planted.add_group(edit self, members: List<Char>) {
  for at in 1..members.size {
    @add_pair("{members[at]}{@padding()}", "{@padding()}{@pick(members[..at])}")
  }

  short = @groups.filter(group => group.skeleton.char_count() <= 100)
  var group = Group { members, skeleton: "{members.sorted()[0]}" }
  if not short.is_empty() and @rng.chance(0.5) {
    parts = List.filled_by(@rng.between(2, 4), _ => @pick(short))
    for _ in 0..@rng.between(1, 3) { @add_pair(@spelling([group]), @spelling(parts)) }
    group.skeleton = skeleton_of(parts)
  }

  @groups.push(group)
}

fn Planted.add_implied_pair(edit self) {
  parts = @some_groups()
  @add_pair(@spelling(parts), @spelling(parts))
}

fn Planted.some_groups(edit self) -> List<Group> { @rng.sample(@groups, @rng.between(2, 5)) }

// The pairs, with one more at any place among them.
fn Planted.pairs_with(edit self, extra: Pair) -> List<Pair> {
  var pairs = copy @pairs
  pairs.insert(@rng.between(0, pairs.size), extra)
  pairs
}

fn skeleton_of(groups: [Group]) -> Text { groups.map(group => group.skeleton).join("") }

test "each character of a large table gets the skeleton that was planted" (seed: u64) {
  var planted = Planted.new(seed)
  table = Table.new(planted.pairs)
  expect table.skeleton(Text.from_chars(planted.invisible)) == ""
  for group in planted.groups {
    for c in group.members { expect table.skeleton("{c}") == group.skeleton }
  }

  parts = planted.some_groups()
  expect table.skeleton(planted.spelling(parts)) == skeleton_of(parts)
}

test "a large table is accepted if its longest skeleton just fits, and not otherwise" (seed: u64) {
  planted = Planted.new(seed)
  longest = planted.groups.map(group => group.skeleton.char_count()).max() else panic("it has some")
  expect Table.new(planted.pairs, max_expansion: longest) succeeds

  _ = Table.new(planted.pairs, max_expansion: longest - 1) catch :too_long(c, limit) {
    culprit = planted.groups.first_where(group => group.members.has(c))
    expect limit == longest - 1 and culprit?.skeleton.char_count() == longest
    return
  }

  panic("a table that's too long was accepted")
}

test "the one conflicting pair in a large table is the one that's blamed" (seed: u64) {
  var planted = Planted.new(seed)
  (left, right) = (planted.some_groups(), planted.some_groups())
  if skeleton_of(left) == skeleton_of(right) { return }
  wrong = (planted.spelling(left), planted.spelling(right))

  _ = Table.new(planted.pairs_with(wrong)) catch :conflict(pair, texts) {
    expect pair == wrong
    expect texts == (skeleton_of(left), skeleton_of(right))
    return
  }

  panic("a table with a conflict was accepted")
}

test "the cycle in a large table goes through the one pair that closes it" (seed: u64) {
  var planted = Planted.new(seed)
  whole = planted.pick(planted.groups)
  lowest = planted.pick(whole.skeleton.char_list())
  part = planted.groups.first_where(group => group.members.has(lowest)) else panic("it has a group")
  closing = (planted.spelling([part]), planted.spelling([whole, whole]))

  _ = Table.new(planted.pairs_with(closing)) catch :expands_forever(cycle) {
    expect cycle.any(c => part.members.has(c)) and cycle.any(c => whole.members.has(c))
    expect not cycle.any(c => planted.invisible.has(c))
    return
  }

  panic("an endless table was accepted")
}
