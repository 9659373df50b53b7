// Compares Table with a slow model, which solves the pairs like equations by substitution. Each of
// its steps is a swap that the pairs allow, so it can't make two names clash without a reason.
import lookalike { Pair, Table, TableError }

// Replaces a character with text, wherever it appears.
type Substitution { from: Text, to: Text }

// Returns none if some pair is left with two different sides.
fn solve(take pairs: List<Pair>) -> List<Substitution>? {
  var done = List<Substitution>()
  while next_substitution(pairs) is some(step) {
    pairs = pairs.map(pair => (apply([step], pair.0), apply([step], pair.1)))
    done.push(step)
  }

  if pairs.all(pair => pair.0 == pair.1) { done } else { none }
}

fn next_substitution(pairs: [Pair]) -> Substitution? {
  pairs
    .flat_map(pair => [pair, (pair.1, pair.0)])
    .map(((from, to)) => Substitution { from, to })
    .filter(step => step.from.char_count() == 1 and not step.to.contains(step.from))
    .min_by(step => step.to.size)
}

fn apply(steps: [Substitution], name: Str) -> Text {
  var out: Text = name
  for step in steps { out = out.replace(step.from, step.to) }
  out
}

fn letters_of(pairs: [Pair]) -> List<Text> {
  chars = Set.of(pairs.flat_map(pair => (pair.0 + pair.1).char_list()))
  chars.keys().sorted().map(c => "{c}")
}

// Solving leaves one letter of each group of look-alikes, and a skeleton has the group's lowest.
fn model_skeleton(steps: [Substitution], letters: [Text], name: Str) -> Text {
  var out = ""
  for c in apply(steps, name).chars {
    out.add(letters.first_where(letter => apply(steps, letter) == "{c}") else "{c}")
  }

  out
}

// Deletes the invisible characters, and gives each pair both ways round.
fn visible_links(take pairs: List<Pair>) -> List<Pair> {
  while next_substitution(pairs) is some(step) and step.to == "" {
    pairs = pairs.map(pair => (apply([step], pair.0), apply([step], pair.1)))
  }

  pairs.flat_map(pair => [pair, (pair.1, pair.0)])
}

// Every text that a character is paired with, directly or through other single characters.
fn spellings(links: [Pair], c: Char) -> List<Text> {
  var found: List<Text> = ["{c}"]
  while links.first_where(link => {
    link.0.char_count() == 1 and found.has(link.0) and not found.has(link.1)
  }) is some(link) {
    found.push(link.1)
  }

  found
}

// Whether spelling a character out, again and again, leads to one that was already being spelled.
fn is_endless(links: [Pair], c: Char, outer: [Char]) -> Bool {
  outer.has(c) or spellings(links, c).any(text => {
    text.char_count() > 1 and text.char_list().any(part => is_endless(links, part, outer + [c]))
  })
}

// The most characters that one can be spelled out to, if it isn't endless.
fn longest_expansion(links: [Pair], c: Char) -> Int {
  longer = spellings(links, c).filter(text => text.char_count() > 1)
  longer.map(text => text.char_list().sum(part => longest_expansion(links, part))).max() else 1
}

fn expect_real_cycle(links: [Pair], cycle: [Char]) {
  var grows = false
  for at, c in cycle {
    with_next = spellings(links, c).filter(text => text.contains("{cycle[(at + 1) % cycle.size]}"))
    expect not with_next.is_empty()
    if with_next.any(text => text.char_count() > 1) { grows = true }
  }

  expect grows and Set.of(cycle).size == cycle.size
}

// Dropping each pair that's blamed leaves a sound table, which none of them could be put back into.
// A conflict's texts are the skeletons of its sides in that table.
fn expect_conflicts_at_fault(pairs: [Pair]) {
  var kept = copy pairs, blamed = List<(Pair, Pair)>()
  while conflict_in(kept) is some((pair, texts)) {
    expect kept.has(pair)
    kept.retain(other => other != pair)
    blamed.push((pair, texts))
  }

  steps = solve(kept) else panic("the pairs that weren't blamed have no solution")
  letters = letters_of(pairs)
  for (pair, texts) in blamed {
    expect solve(kept + [pair]) is none
    expect texts == (model_skeleton(steps, letters, pair.0), model_skeleton(steps, letters, pair.1))
  }
}

fn conflict_in(pairs: [Pair]) -> (Pair, Pair)? {
  _ = Table.new(pairs) catch :conflict(pair, texts) { return (pair, texts) }
  none
}

fn expect_right_error(pairs: [Pair], max_expansion: Size, error: TableError) {
  links = visible_links(pairs)
  has_cycle = links.any(link => link.0.char_list() is [c] and is_endless(links, c, []))
  expect (error is :expands_forever(_)) == has_cycle
  match error {
    :expands_forever(cycle) => expect_real_cycle(links, cycle)
    :conflict(pair, texts) => {
      expect conflict_in(pairs) == (pair, texts)
      expect_conflicts_at_fault(pairs)
    }
    :too_long(c, limit) => expect limit == max_expansion and longest_expansion(links, c) > limit
  }
}

fn expect_same_as_model(pairs: [Pair], names: [Text], max_expansion: Size = 1_000) {
  letters = letters_of(pairs)
  solution = solve(pairs)
  is_acceptable = solution is some(steps)
    and letters.all(letter => apply(steps, letter).char_count() <= max_expansion)

  table = Table.new(pairs, max_expansion) catch error {
    expect not is_acceptable
    expect_right_error(pairs, max_expansion, error)
    return
  }

  expect is_acceptable
  steps = solution else panic("an acceptable table has a solution")
  for name in names {
    expect table.skeleton(name) == model_skeleton(steps, letters, name)
  }
}

test "every table of three short pairs agrees with the model" {
  set_time_limit(120s)
  words: List<Text> = ["", "a", "b", "c", "aa", "ab", "ba", "bc", "cb", "ac", "abc"]
  var pairs = List<Pair>()
  for at, left in words {
    for right in words[..at] { pairs.push((left, right)) }
  }

  for i, first in pairs {
    for j, second in pairs[..i] {
      for third in pairs[..j] { expect_same_as_model([first, second, third], words) }
    }
  }
}

// These take one to four bytes each.
table Letter | text: Str {
  a          | "a"
  b          | "b"
  c          | "c"
  d          | "d"
  cyrillic   | "я"
  han        | "字"
  bold       | "𝐚"
}

// Most sides are short, since random long ones are nearly always refused.
type Link =
  | alike(Letter, Letter)
  | spelled(Letter, Letter, Letter)
  | other([Letter?; 3], [Letter?; 2])

fn word(letters: [Letter?]) -> Text { letters.filter_map(letter => letter?.text).join("") }

fn pair_of(link: Link) -> Pair {
  match link {
    :alike(left, right) => (left.text, right.text)
    :spelled(whole, first, second) => (whole.text, first.text + second.text)
    :other(left, right) => (word(left), word(right))
  }
}

test "generated tables agree with the model" (links: List<Link>, name: List<Letter?>) {
  pairs = links.map(link => pair_of(link))
  names = Letter.all.map(letter => "{letter.text}") + [word(name)]
  for size in 0..=pairs.size { expect_same_as_model(pairs[..size], names) }
}

type SmallLimit = Size where 1 <= it <= 6

test "generated tables agree with the model under a small max_expansion" (
  links: List<Link>,
  max_expansion: SmallLimit,
) {
  pairs = links.map(link => pair_of(link))
  names = Letter.all.map(letter => "{letter.text}")
  for size in 0..=pairs.size { expect_same_as_model(pairs[..size], names, max_expansion) }
}

fn skeletons(pairs: [Pair]) -> List<Text>? {
  table = Table.new(pairs) catch _ { return none }
  Letter.all.map(letter => table.skeleton(letter.text))
}

test "the order of the pairs and of their sides makes no difference" (links: List<Link>) {
  for size in 0..=links.size {
    pairs = links[..size].map(link => pair_of(link))
    expect skeletons(pairs.reversed()) == skeletons(pairs)
    expect skeletons(pairs.sorted()) == skeletons(pairs)
    expect skeletons(pairs.map(pair => (pair.1, pair.0))) == skeletons(pairs)
  }
}
