// Tests how a register treats accents. A table's are tested in tests/table_accents.tests.
import random
import ./tests/pieces { expect_smallest_pieces, short_look_alikes, sides }
import ./tests/sample { Letter, matches, pieces_of, register_of, usual_pairs }

test "an invisible character between two accents is explained" {
  var register = register_of(["e\u{323}\u{301}x"])
  disguise = "e\u{301}\u{200b}\u{323}x"
  answer = register.sign_up(disguise)
  expect matches(answer) == [("e\u{323}\u{301}x", disguise, "e\u{323}\u{301}x")]
  expect sides(pieces_of(answer))
    == [("e", "e"), ("\u{301}\u{200b}\u{323}", "\u{323}\u{301}"), ("x", "x")]
}

test "an invisible character between two accents doesn't disguise a name" {
  var register = register_of(["ᾠδή"])
  expect register.sign_up("ω\u{345}\u{313}δή") == :taken("ᾠδή")
  expect register.sign_up("ω\u{345}\u{200b}\u{313}δή") is :looks_like(_)
}

test "no swap of a look-alike, at any place in a member's name, makes a welcome name" (
  letters: [Letter; 4],
) {
  member = Text.from_chars(letters.map(letter => letter.char))
  var register = register_of([])
  if register.sign_up(member) is not :welcome { return }

  for (at, _) in unicode.char_indices(member) {
    for (part, swapped) in [("", "\u{200b}"), ("m", "rn")] {
      rest = member[at..].strip_prefix(part) else continue
      expect register.sign_up(member[..at] + swapped + rest) is :looks_like(_)
    }
  }
}

test "an accent can't be swapped for a look-alike of another combining class" {
  member = "Tu\u{1ea5}n"
  var register = register_of([member], usual_pairs + [("\u{301}", "\u{64e}")])
  answer = register.sign_up("Tu\u{e2}\u{64e}n")
  expect matches(answer) == [(member, "Tua\u{64e}\u{302}n", "Tua\u{302}\u{301}n")]
  expect sides(pieces_of(answer).filter(piece => piece.left != piece.right))
    == [("\u{64e}\u{302}", "\u{302}\u{301}")]

  reordered = "Tua\u{301}\u{302}n"
  expect matches(register.sign_up(reordered)) == [(member, reordered, "Tua\u{302}\u{301}n")]
  expect register.find(reordered) is none
  expect register.sign_up("Tu\u{e2}n") == :welcome
}

test "the order of accents is ignored on one letter, and not across letters" {
  names: List<Text> = ["s\u{323}\u{327}", "a\u{301}e\u{302}", "a\u{302}e\u{301}", "\u{1d6}"]
  register = register_of(names, usual_pairs + [("\u{326}", "\u{327}")])
  expect matches(register.ask("s\u{323}\u{326}"))
    == [(names[0], "s\u{323}\u{326}", "s\u{327}\u{323}")]
  expect matches(register.ask("\u{1e7b}")) == [("\u{1d6}", "u\u{304}\u{308}", "u\u{308}\u{304}")]
}

// This is the limit that README.md gives.
test "a swap can get past a register if an accent's skeleton isn't an accent" {
  register = register_of(["a\u{301}\u{323}"], [("\u{301}", "'")])
  expect register.ask("a'\u{323}") == :welcome
}

test "accents that have to be put in order share a piece, and the rest is cut as usual" {
  register = register_of(["e\u{323}\u{301}", "rn\u{327}\u{323}\u{301}l"])
  expect pieces_of(register.ask("e\u{301}\u{200b}\u{323}")) == [
    Piece { left: "e", right: "e", skeleton: "e" },
    Piece { left: "\u{301}\u{200b}\u{323}", right: "\u{323}\u{301}", skeleton: "\u{323}\u{301}" },
  ]

  expect sides(pieces_of(register.ask("m\u{327}\u{301}\u{200b}\u{323}\u{200b}I"))) == [
    ("m", "rn"),
    ("\u{327}", "\u{327}"),
    ("\u{301}\u{200b}\u{323}", "\u{323}\u{301}"),
    ("\u{200b}", ""),
    ("I", "l"),
  ]
}

// Here "q" brings an accent of its own, and two accents of different classes are paired.
test "the pieces join up, look alike and are smallest, for any two short names with accents" {
  table = Table.new([("_", ""), ("q", "e\u{301}"), ("\u{326}", "\u{327}")])
  letters = "eq_\u{301}\u{323}\u{326}\u{327}"
  var reordered = 0
  for (left, right) in short_look_alikes(letters, name => table.key(name)) {
    collision = table.collision(table.keyed(left), right) else panic("the names collide")
    expect collision.forms == (left, right)
    if table.clashes(left, right) {
      expect collision.pieces == table.explain(left, right)
    } else {
      expect_smallest_pieces(left, right, collision.pieces, name => table.key(name))
      reordered += 1
    }
  }

  expect reordered > 1_000
}

// Their combining classes are 1, 30, 202, 220, 220, 230, 230 and 240.
const accents = "\u{334}\u{64e}\u{327}\u{323}\u{326}\u{301}\u{302}\u{345}"

// Two of these have accents inside, and U+2019 comes after all the accents, so one can be its
// skeleton.
const others = "ae\u{1ea5}\u{1e69}_\u{2019}"

fn any_text(edit rng: random.Rng, size: Int) -> Text {
  chars = (accents + others).char_list()
  Text.from_chars(List.filled_by(size, _ => chars[rng.below(chars.size)]))
}

// The limit is an accent whose skeleton has something other than accents.
fn is_past_limit(table: Table) -> Bool {
  table.skeleton(accents).char_list().any(c => not accents.contains("{c}"))
}

test "within the limit, swapping a look-alike into a name never changes its key as typed" (
  seed: u32,
) {
  var rng = random.new(seed), swaps = 0
  while swaps < 200 {
    pairs = List.filled_by(3, _ => (any_text(edit rng, 1), any_text(edit rng, rng.below(3))))
    register = Register.new(pairs, Scripts.new([])) catch TableError(_) { continue }
    if is_past_limit(register.table) { continue }
    for (part, swapped) in pairs {
      before = any_text(edit rng, rng.below(4))
      after = any_text(edit rng, rng.below(4))
      expect register.table.keyed(before + part + after).typed_key()
        == register.table.keyed(before + swapped + after).typed_key()
      swaps += 1
    }
  }
}

// NFD moves an accent past the one of the lowest class or the one of the highest.
test "the accents are the characters that NFD can move" {
  var count = 0
  for code in 0..0x11_0000 {
    c = Char.of(u32(code)) else continue
    if unicode.nfd("{c}") != "{c}" { continue }
    is_moved = ["{c}\u{334}", "\u{345}{c}"].any(text => unicode.nfd(text) != text)
    expect is_accent(c) == is_moved
    if is_moved { count += 1 }
  }

  expect count > 900
}

// U+034F and U+093E are marks, but their combining class is 0.
test "a key keeps the order of all but the accents in a run" {
  table = Table.new(usual_pairs)
  expect table.key("\u{302}\u{301}b\u{302}\u{200b}\u{323}\u{301}a")
    == "\u{301}\u{302}b\u{323}\u{301}\u{302}a"
  for text in ["a\u{302}\u{34f}\u{301}", "\u{915}\u{93e}\u{902}"] { expect table.key(text) == text }
}
