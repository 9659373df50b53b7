// Follows README.md's way to ignore how accents were typed with only a table, inside its limit and
// outside it. A register's accents are tested in ../accents.tests.
import lookalike { Pair, Table }
import unicode
import ./sample { usual_pairs }

fn table_of(pairs: [Pair]) -> Table {
  Table.new(pairs.map(pair => (unicode.nfd(pair.0), unicode.nfd(pair.1))))
}

fn key(table: Table, name: Str) -> Text { unicode.nfd(table.skeleton(unicode.nfd(name))) }

test "a table still goes by the order of accents" {
  table = Table.new(usual_pairs + [("\u{301}", "\u{64e}")])
  expect not table.clashes("a\u{301}\u{302}", "a\u{302}\u{301}")
}

test "pairing accents of two combining classes can give look-alike names different keys" {
  table = table_of([("\u{326}", "\u{327}"), ("\u{200b}", "")])
  expect key(table, "e\u{327}\u{323}") == "e\u{326}\u{323}"
  expect key(table, "e\u{323}\u{200b}\u{327}") == "e\u{323}\u{326}"
}

test "an accent is ignored by pairing it with nothing, and not by pairing its letters" {
  expect table_of([("\u{ed}", "i")]) fails :expands_forever(['i'])
  table = table_of([("\u{301}", "")])
  expect key(table, "mar\u{ed}a") == "maria" and key(table, "jos\u{e9}") == "jose"
}

// Two accents of each of three combining classes. NFD sorts a run of accents by class.
table Accent | text: Str | class: Int {
  cedilla    | "\u{327}" | 202
  ogonek     | "\u{328}" | 202
  dot        | "\u{323}" | 220
  comma      | "\u{326}" | 220
  grave      | "\u{300}" | 230
  acute      | "\u{301}" | 230
}

test "if accents are paired only within their class or with nothing, no swap changes a key" (
  links: [(Accent, Accent); 3],
  ignored: Accent?,
  accents: [Accent; 4],
) {
  var pairs: List<Pair> = [("\u{200b}", ""), ("e", "\u{435}")]
  if ignored is some(accent) { pairs.push((accent.text, "")) }
  for (one, other) in links {
    if one.class == other.class { pairs.push((one.text, other.text)) }
  }

  table = table_of(pairs)
  typed = "e" + accents.map(accent => accent.text).join("")
  for name in [typed, unicode.nfd(typed), unicode.nfc(typed)] {
    for (at, _) in unicode.char_indices(name) {
      for (part, swapped) in pairs.flat_map(pair => [pair, (pair.1, pair.0)]) {
        rest = name[at..].strip_prefix(part) else continue
        expect key(table, name[..at] + swapped + rest) == key(table, typed)
      }
    }
  }
}
