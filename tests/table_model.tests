// Compares Table with a slow model, which solves the pairs like equations by substitution. Each of
// its steps is a swap that the pairs allow, so it can't make two names clash without a reason.
import lookalike { Pair, Table }

// Replaces a character with text, wherever it appears.
type Substitution { from: Text, to: Text }

// Returns none if some pair is left with two different sides.
fn solve(take pairs: List<Pair>) -> List<Substitution>? {
  var done = List<Substitution>()
  while next_substitution(pairs) is some(step) {
    pairs = pairs.map(pair => (apply([step], pair.0), apply([step], pair.1)))
    done.push(step)
  }

  if pairs.all(pair => pair.0 == pair.1) { done } else { none }
}

fn next_substitution(pairs: [Pair]) -> Substitution? {
  pairs
    .flat_map(pair => [pair, (pair.1, pair.0)])
    .map(((from, to)) => Substitution { from, to })
    .filter(step => step.from.char_count() == 1 and not step.to.contains(step.from))
    .min_by(step => step.to.size)
}

fn apply(steps: [Substitution], name: Str) -> Text {
  var out: Text = name
  for step in steps { out = out.replace(step.from, step.to) }
  out
}

fn letters_of(pairs: [Pair]) -> List<Text> {
  chars = Set.of(pairs.flat_map(pair => (pair.0 + pair.1).char_list()))
  chars.keys().sorted().map(c => "{c}")
}

// Solving leaves one letter of each group of look-alikes, and a skeleton has the group's lowest.
fn model_skeleton(steps: [Substitution], letters: [Text], name: Str) -> Text {
  var out = ""
  for c in apply(steps, name).chars {
    out.add(letters.first_where(letter => apply(steps, letter) == "{c}") else "{c}")
  }

  out
}

fn expect_same_as_model(pairs: [Pair], names: [Text]) {
  solution = solve(pairs)
  table = Table.new(pairs) catch _ {
    expect solution is none
    return
  }

  steps = solution else panic("the model refuses a table that was accepted")
  letters = letters_of(pairs)
  for name in names {
    expect table.skeleton(name) == model_skeleton(steps, letters, name)
  }
}

test "every table of three short pairs agrees with the model" {
  set_time_limit(120s)
  words: List<Text> = ["", "a", "b", "c", "aa", "ab", "ba", "bc", "cb", "ac", "abc"]
  var pairs = List<Pair>()
  for at, left in words {
    for right in words[..at] { pairs.push((left, right)) }
  }

  for i, first in pairs {
    for j, second in pairs[..i] {
      for third in pairs[..j] { expect_same_as_model([first, second, third], words) }
    }
  }
}

// These take one to four bytes each.
table Letter | text: Str {
  a          | "a"
  b          | "b"
  c          | "c"
  d          | "d"
  cyrillic   | "я"
  han        | "字"
  bold       | "𝐚"
}

// Most sides are short, since random long ones are nearly always refused.
type Link =
  | alike(Letter, Letter)
  | spelled(Letter, Letter, Letter)
  | other([Letter?; 3], [Letter?; 2])

fn word(letters: [Letter?]) -> Text { letters.filter_map(letter => letter?.text).join("") }

fn pair_of(link: Link) -> Pair {
  match link {
    :alike(left, right) => (left.text, right.text)
    :spelled(whole, first, second) => (whole.text, first.text + second.text)
    :other(left, right) => (word(left), word(right))
  }
}

test "generated tables agree with the model" (links: List<Link>, name: List<Letter?>) {
  pairs = links.map(link => pair_of(link))
  names = Letter.all.map(letter => "{letter.text}") + [word(name)]
  for size in 0..=pairs.size { expect_same_as_model(pairs[..size], names) }
}

fn skeletons(pairs: [Pair]) -> List<Text>? {
  table = Table.new(pairs) catch _ { return none }
  Letter.all.map(letter => table.skeleton(letter.text))
}

test "the order of the pairs and of their sides makes no difference" (links: List<Link>) {
  for size in 0..=links.size {
    pairs = links[..size].map(link => pair_of(link))
    expect skeletons(pairs.reversed()) == skeletons(pairs)
    expect skeletons(pairs.sorted()) == skeletons(pairs)
    expect skeletons(pairs.map(pair => (pair.1, pair.0))) == skeletons(pairs)
  }
}
