// Keeps a register of names, and turns away any that look like one, even in other capitals.
//
//     var register = lookalike.Register.new([("rn", "m"), ("0", "O")], scripts)
//     is_welcome = register.sign_up("modern") is :welcome
//
// It's built on a table, which reduces names to skeletons that are equal when the names look alike
// on screen.
//
//     table = lookalike.Table.new([("rn", "m"), ("0", "o")])
//     is_taken = table.clashes("modern", "rn0dern")

pub module

// Names come from strangers, so every index has to be proved in range.
must only panic explicitly

import unicode
import ./reservations { Reservations }
import ./roll { Roll }
import ./settling
import ./swaps { leads_to }

part explaining
part scripts
part places
part strays
part accents
part forms
part collisions
part hiding
part register
part restyling
part refusals
part former_names
part proofs/skeletons
part proofs/order
part proofs/strays

// Two pieces of text that look alike. It doesn't matter which comes first. A character that's
// paired with "" is invisible, and is left out of skeletons.
pub type Pair = (Text, Text)

// Why a list of pairs can't be made into a table.
pub type TableError =
  // Each of these characters stands for text that has the next one, and the last leads back to the
  // first, with more text on every round.
  | expands_forever(List<Char>)
  // The two sides of the first pair can only be given one skeleton by making characters clash that
  // the pairs don't say are alike, as "rn" ~ "nn" would "r" and "n". The second has the text that
  // each of those sides was reduced to, in the same order.
  | conflict(Pair, Pair)
  // This character would become more characters than `max_expansion`, which is given with it.
  | too_long(Char, Size)

pub TableError is Shown {
  fn text(self) -> Text {
    match self {
      :expands_forever(cycle) => {
        steps = (cycle + cycle.first_items(1)).map(c => quoted("{c}"))
        "the pairs would expand forever: {steps.join(" -> ")}"
      }
      :conflict(pair, texts) => {
        var subject = both_quoted(pair)
        if texts != pair { subject.add(" reduce to {both_quoted(texts)}, which") }
        "{subject} can't share a skeleton unless the parts in which they differ are paired too"
      }
      :too_long(c, limit) => {
        "{quoted("{c}")} would expand to more characters than max_expansion, which is {limit}"
      }
    }
  }
}

fn quoted(text: Str) -> Text { "\"{spelled_out(text)}\"" }

fn both_quoted(pair: Pair) -> Text { "{quoted(pair.0)} and {quoted(pair.1)}" }

// Text for a message. Look-alikes can't be told apart by eye, so anything but printable ASCII is
// written as its code point.
fn spelled_out(text: Str) -> Text {
  var out = ""
  for c in text.chars {
    if c is ' '..='~' { out.push_char(c) } else { out.add("<U+{Int(c).hex(4).upper_ascii()}>") }
  }

  out
}

// Look-alike pairs, settled into one mapping from each character to its skeleton.
pub type Table { skeletons: settling.Skeletons }
  claim settling.is_settled(@skeletons) and settling.is_lowest(@skeletons)

const default_max_expansion = 1_000

// Settles the pairs, whose order makes no difference to any skeleton.
//
// `max_expansion` is the most characters that one may turn into. Without it, 40 pairs that each
// double the last would come to an end in theory, but fill any machine's memory first.
pub fn Table.new(pairs: [Pair], max_expansion: Size = default_max_expansion) -> Table
    fails TableError {
  claim if succeeds {
    every pair in pairs { result.clashes(pair.0, pair.1) }
  }

  claim if succeeds {
    result.is_right_for(pairs) and result.is_within(max_expansion)
  }

  // It only refuses pairs that no mapping could settle, and then it names a real fault.
  claim if max_expansion > 0 { succeeds == settling.can_be_settled(pairs, max_expansion) }
  claim if fails :expands_forever(cycle) { swaps.is_endless(pairs, cycle) }
  claim if fails :too_long(c, limit) {
    limit == max_expansion and swaps.expands_past(pairs, c, limit)
  }

  claim if fails :conflict(pair, texts) {
    pairs.has(pair)
      and texts.0 != texts.1
      and leads_to(pairs, pair.0.char_list(), texts.0.char_list())
      and leads_to(pairs, pair.1.char_list(), texts.1.char_list())
  }

  claim terminates

  table = Table { skeletons: settling.settle(pairs, max_expansion) }

  // Settling uses one spelling of each character, so the others may disagree with it.
  for pair in pairs {
    if not table.clashes(pair.0, pair.1) {
      proof settling.leads_to_reduced(pairs, table.skeletons, pair.0.char_list())
      proof settling.leads_to_reduced(pairs, table.skeletons, pair.1.char_list())
      fail TableError.conflict(pair, (table.skeleton(pair.0), table.skeleton(pair.1)))
    }
  }

  table
}

// Returns the text that a name shares with all that look like it. It's a key to compare or to
// store, and not something to show: "Bill" may become "Bi11". It's empty if the name has nothing
// visible, and the caller should turn such a name away.
pub fn Table.skeleton(self, name: Str) -> Text {
  claim result.char_list() == @reduced(name.char_list())
  claim terminates

  Text.from_chars(@reduce(name.char_list()))
}

// Whether two names look alike. Every name clashes with itself.
pub fn Table.clashes(self, left: Str, right: Str) -> Bool {
  claim result == (@skeleton(left) == @skeleton(right))
  claim result == (@reduced(left.char_list()) == @reduced(right.char_list()))

  @skeleton(left) == @skeleton(right)
}

fn Table.reduce(self, chars: [Char]) -> List<Char> {
  claim result == @reduced(chars)

  var out = List<Char>()
  for c in chars {
    if @skeletons.get(c) is some(skeleton) { out.extend(skeleton) } else { out.push(c) }
  }

  out
}

// The characters of the skeleton of a name that has these. It's only for claims.
pub spec fn Table.reduced(self, chars: [Char]) -> [Char] { settling.reduced(@skeletons, chars) }

// The pairs lead from each character to its skeleton, and the two sides of each pair clash. So
// names clash exactly when the pairs lead from one to the other, as `clash_needs_a_chain` shows.
pub spec fn Table.is_right_for(self, pairs: [Pair]) -> Bool {
  settling.is_solution(pairs, @skeletons)
}

// Each character stands for itself, or for no more than this many.
pub spec fn Table.is_within(self, max_expansion: Int) -> Bool {
  every c: Char { @reduced([c]) == [c] or @reduced([c]).size <= max_expansion }
}
