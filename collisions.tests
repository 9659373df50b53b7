import random
import ./tests/pieces { expect_smallest_pieces, short_look_alikes, sides }

fn sample_table() -> Table {
  Table.new([("rn", "m"), ("I", "l"), ("l", "1"), ("0", "O"), ("\u{200b}", "")])
}

fn Table.collision_of(self, newcomer: Str, name: Str) -> Collision? {
  @collision(@keyed(newcomer), name)
}

test "a collision is explained by the newcomer's earliest form, and then by the other's" {
  table = sample_table()
  expect table.collision_of("paypaI", "paypal")?.forms == ("paypaI", "paypal")
  expect table.collision_of("PaypaI", "paypal")?.forms == ("PaypaI", "Paypal")
  expect table.collision_of("paypal", "PaypaI")?.forms == ("Paypal", "PaypaI")
  expect table.collision_of("1", "L")?.forms == ("1", "l")
  expect table.collision_of("1", "i")?.forms == ("1", "I")
  expect table.collision_of("PayPaI", "paypal") is none
}

test "a collision is put into words" {
  table = sample_table()
  disguised = table.collision_of("g0ogle", "google") else panic("the names collide")
  expect "{disguised}" == `"google" (in "G0OGLE" and "GOOGLE", "0" looks like "O")`
  dotless = table.collision_of("maıd", "maid") else panic("the names collide")
  expect "{dotless}" == `"maid" (both can be written "MAID")`
}

test "accents that have to be put in order share a piece, and the rest is cut as usual" {
  collision = sample_table().collision_of("e\u{301}\u{200b}\u{323}", "e\u{323}\u{301}")
  expect collision?.pieces == [
    Piece { left: "e", right: "e", skeleton: "e" },
    Piece { left: "\u{301}\u{200b}\u{323}", right: "\u{323}\u{301}", skeleton: "\u{323}\u{301}" },
  ]

  longer = sample_table()
    .collision_of("m\u{327}\u{301}\u{200b}\u{323}\u{200b}I", "rn\u{327}\u{323}\u{301}l")
  expect sides(longer?.pieces else []) == [
    ("m", "rn"),
    ("\u{327}", "\u{327}"),
    ("\u{301}\u{200b}\u{323}", "\u{323}\u{301}"),
    ("\u{200b}", ""),
    ("I", "l"),
  ]
}

// Here "q" brings an accent of its own, and two accents of different classes are paired.
test "the pieces join up, look alike and are smallest, for any two short names with accents" {
  table = Table.new([("_", ""), ("q", "e\u{301}"), ("\u{326}", "\u{327}")])
  letters = "eq_\u{301}\u{323}\u{326}\u{327}"
  var reordered = 0
  for (left, right) in short_look_alikes(letters, name => table.key(name)) {
    collision = table.collision_of(left, right) else panic("the names collide")
    expect collision.forms == (left, right)
    if table.clashes(left, right) {
      expect collision.pieces == table.explain(left, right)
    } else {
      expect_smallest_pieces(left, right, collision.pieces, name => table.key(name))
      reordered += 1
    }
  }

  expect reordered > 1_000
}

// Their combining classes are 1, 30, 202, 220, 220, 230, 230 and 240.
const accents = "\u{334}\u{64e}\u{327}\u{323}\u{326}\u{301}\u{302}\u{345}"

// Two of these have accents inside, and U+2019 comes after all the accents, so one can be its
// skeleton.
const others = "ae\u{1ea5}\u{1e69}_\u{2019}"

fn any_text(edit rng: random.Rng, size: Int) -> Text {
  chars = (accents + others).char_list()
  Text.from_chars(List.filled_by(size, _ => chars[rng.below(chars.size)]))
}

// The limit is an accent whose skeleton has something other than accents.
fn is_past_limit(table: Table) -> Bool {
  table.skeleton(accents).char_list().any(c => not accents.contains("{c}"))
}

test "within the limit, swapping a look-alike into a name never changes its key as typed" (
  seed: u32,
) {
  var rng = random.new(seed), swaps = 0
  while swaps < 200 {
    pairs = List.filled_by(3, _ => (any_text(edit rng, 1), any_text(edit rng, rng.below(3))))
    register = Register.new(pairs, Scripts.new([])) catch TableError(_) { continue }
    if is_past_limit(register.table) { continue }
    for (part, swapped) in pairs {
      before = any_text(edit rng, rng.below(4))
      after = any_text(edit rng, rng.below(4))
      expect register.table.keyed(before + part + after).typed_key()
        == register.table.keyed(before + swapped + after).typed_key()
      swaps += 1
    }
  }
}

// NFD moves an accent past the one of the lowest class or the one of the highest.
test "the accents are the characters that NFD can move" {
  var count = 0
  for code in 0..0x11_0000 {
    c = Char.of(u32(code)) else continue
    if unicode.nfd("{c}") != "{c}" { continue }
    is_moved = ["{c}\u{334}", "\u{345}{c}"].any(text => unicode.nfd(text) != text)
    expect is_accent(c) == is_moved
    if is_moved { count += 1 }
  }

  expect count > 900
}

// U+034F and U+093E are marks, but their combining class is 0.
test "a key keeps the order of all but the accents in a run" {
  table = sample_table()
  expect table.key("\u{302}\u{301}b\u{302}\u{200b}\u{323}\u{301}a")
    == "\u{301}\u{302}b\u{323}\u{301}\u{302}a"
  for text in ["a\u{302}\u{34f}\u{301}", "\u{915}\u{93e}\u{902}"] { expect table.key(text) == text }
}
