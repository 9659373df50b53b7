test "a spelling clashes with the character that it looks like" {
  table = Table.new([("rn", "m")])
  expect table.skeleton("modern") == "rnodern"
  expect table.clashes("modern", "modem") and table.clashes("rnodem", "modern")
  expect not table.clashes("modern", "moden") and not table.clashes("r", "n")
}

test "with no pairs, a name is its own skeleton" (name: Text) {
  expect Table.new([]).skeleton(name) == name
}

test "a chain settles on its lowest code point" {
  table = Table.new([("I", "l"), ("|", "ӏ"), ("l", "1"), ("ӏ", "I")])
  expect table.skeleton("Il1|ӏ") == "11111"
  expect table.skeleton("") == ""
}

test "a chain runs through spellings" {
  table = Table.new([("ԁ", "d"), ("d", "cl"), ("l", "1"), ("с", "c"), ("ǆ", "ԁž")])
  expect table.skeleton("ǆ") == "c1ž"
  expect table.clashes("ԁ", "с1")
}

test "pairs that repeat or go round in a circle don't expand" {
  table = Table.new([("a", "b"), ("b", "c"), ("c", "a"), ("b", "a"), ("a", "a"), ("xy", "xy")])
  expect table.skeleton("cbaxy") == "aaaxy"
}

test "a table that would expand forever is refused" {
  expect Table.new([("a", "ab")]) fails :expands_forever(['a'])
  expect Table.new([("aa", "a")]) fails :expands_forever(['a'])
  expect Table.new([("m", "rn"), ("n", "m")]) fails :expands_forever(['m', 'n'])
  expect Table.new([("a", "bx"), ("b", "cx"), ("c", "ax")]) fails :expands_forever(['a', 'b', 'c'])
}

test "an endless spelling is found even if it isn't a character's first" {
  expect Table.new([("a", "bc"), ("a", "ab")]) fails :expands_forever(['a'])
}

test "a cycle through two long spellings is refused as a conflict" {
  expect Table.new([("a", "bc"), ("bc", "ax")]) fails :conflict(("bc", "ax"), ("bc", "bcx"))
}

test "two spellings are accepted only if their parts look alike too" {
  expect Table.new([("m", "rn"), ("m", "nn")]) fails :conflict(("m", "nn"), ("rn", "nn"))
  expect Table.new([("oo", "00")]) fails :conflict(("oo", "00"), ("oo", "00"))
  expect Table.new([("m", "rn"), ("m", "nn"), ("r", "n")]).skeleton("m") == "nn"
  expect Table.new([("oo", "00"), ("o", "0")]).clashes("oo", "00")
}

test "a conflict has the text that each side was reduced to, in the pair's order" {
  expect Table.new([("m", "rn"), ("м", "m"), ("м", "nn")]) fails :conflict(
    ("м", "nn"),
    ("rn", "nn"),
  )
  expect Table.new([("m", "rn"), ("nn", "m")]) fails :conflict(("nn", "m"), ("nn", "rn"))
  expect Table.new([("_", ""), ("o_o", "00")]) fails :conflict(("o_o", "00"), ("oo", "00"))
}

// The message that these are refused with, or none if they're accepted.
fn refusal(pairs: [Pair]) -> Text? {
  _ = Table.new(pairs) catch error { return "{error}" }
  none
}

test "a conflict's message gives the reduced texts, unless they're just its sides" {
  ending = "can't share a skeleton unless the parts in which they differ are paired too"
  expect refusal([("m", "rn"), ("м", "m"), ("м", "nn")])
    == `"<U+043C>" and "nn" reduce to "rn" and "nn", which ` + ending
  expect refusal([("a", "bc"), ("bc", "ax")])
    == `"bc" and "ax" reduce to "bc" and "bcx", which ` + ending
  expect refusal([("_", ""), ("o_o", "00")])
    == `"o_o" and "00" reduce to "oo" and "00", which ` + ending
  expect refusal([("oo", "00")]) == `"oo" and "00" ` + ending
}

test "an error spells out the characters that can't be told apart" {
  expect "{TableError.expands_forever(['a', 'а'])}"
    == `the pairs would expand forever: "a" -> "<U+0430>" -> "a"`
  expect "{TableError.conflict(("rn", "𝐧n"), ("rn", "𝐧n"))}"
    == `"rn" and "<U+1D427>n" can't share a skeleton unless the parts in which they differ are paired too`
}

test "every message is in printable ASCII, whatever it's about" (
  table_error: TableError,
  piece: Piece,
  scripts_error: ScriptsError,
  mixing: Mixing,
  answer: Answer,
) {
  for message in ["{table_error}", "{piece}", "{scripts_error}", "{mixing}", "{answer}"] {
    expect message.char_list().all(c => c is ' '..='~')
  }
}

test "a character that looks like nothing is left out" {
  table = Table.new([("\u{200b}", ""), ("rn", "m")])
  expect table.clashes("r\u{200b}n", "\u{200b}m")
  expect table.skeleton("\u{200b}\u{200b}") == ""
}

test "being invisible passes along a chain, in either order" {
  pairs: List<Pair> = [("", "_"), ("_", "-"), ("=", "-_"), ("~", "==")]
  expect Table.new(pairs).skeleton("a~=-_b") == "ab"
  expect Table.new(pairs.reversed()).skeleton("a~=-_b") == "ab"
}

test "gaining only invisible characters isn't expanding" {
  expect Table.new([("a", "a_"), ("b", "_a"), ("_", "")]).skeleton("ab_") == "aa"
  expect Table.new([("_", "__"), ("_", "")]).skeleton("a_") == "a"
}

test "a longer spelling can't vanish unless its characters do" {
  expect Table.new([("ab", "")]) fails :conflict(("ab", ""), ("ab", ""))
  expect Table.new([("ab", ""), ("a", "")]).skeleton("abc") == "c"
  expect Table.new([("aa", ""), ("aaa", "")]) fails :conflict(("aa", ""), ("aa", ""))
  expect Table.new([("_", "__"), ("__", "")]) fails :expands_forever(['_'])
  expect Table.new([("_", "__"), ("__", ""), ("_", "")]).skeleton("a__") == "a"
}

// Pairs "A" with "BB", "B" with "CC" and so on, so that "A" stands for 2^count characters.
fn doubling_pairs(count: u8) -> List<Pair> {
  List.filled_by(count, step => ("{Char(u8(65 + step))}", "{Char(u8(66 + step))}".repeat(2)))
}

test "a table that would fill the memory is refused" {
  expect Table.new(doubling_pairs(60)) fails :too_long('s', 1_000)
  expect "{TableError.too_long('s', 1_000)}"
    == `"s" would expand to more characters than max_expansion, which is 1000`
}

test "the caller chooses how far a character may expand" {
  expect Table.new(doubling_pairs(12), max_expansion: 4_096).skeleton("A") == "M".repeat(4_096)
  expect Table.new(doubling_pairs(12), max_expansion: 4_095) fails :too_long('A', 4_095)
}

test "a limit of 0 leaves room for invisible characters, and for no other replacement" {
  expect Table.new([("_", ""), ("a", "a")], max_expansion: 0).skeleton("a_") == "a"
  expect Table.new([("a", "b")], max_expansion: 0) fails :too_long('b', 0)
}
