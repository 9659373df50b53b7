// What the tests of registers share.
import lookalike { Answer, Collision, Pair, Piece, Register, ScriptRange, Scripts, TurnedAway }

pub const usual_pairs: List<Pair> = [
  ("rn", "m"),
  ("I", "l"),
  ("l", "1"),
  ("0", "O"),
  ("\u{430}", "a"),
  ("\u{200b}", ""),
]

pub const usual_ranges: List<ScriptRange> = [
  ScriptRange { first: '\u{0}', last: '@', script: "Common" },
  ScriptRange { first: '\u{a0}', last: '\u{a0}', script: "Common" },
  ScriptRange { first: '\u{2000}', last: '\u{206f}', script: "Common" },
  ScriptRange { first: 'A', last: 'Z', script: "Latin" },
  ScriptRange { first: 'a', last: 'z', script: "Latin" },
  ScriptRange { first: '\u{c0}', last: '\u{24f}', script: "Latin" },
  ScriptRange { first: '\u{1e00}', last: '\u{1eff}', script: "Latin" },
  ScriptRange { first: '\u{300}', last: '\u{36f}', script: "Inherited" },
  ScriptRange { first: '\u{64e}', last: '\u{64e}', script: "Inherited" },
  ScriptRange { first: '\u{400}', last: '\u{4ff}', script: "Cyrillic" },
]

pub fn usual_scripts(mixtures: [List<Text>] = []) -> Scripts { Scripts.new(usual_ranges, mixtures) }

// Letters, with and without accents, and marks that NFD puts in a fixed order.
pub table Letter | char: Char {
  omega          | 'ω'
  accented       | 'ᾠ'
  latin          | 'm'
  above          | '\u{313}'
  below          | '\u{323}'
  iota           | '\u{345}'
}

// A register that has welcomed each of these names.
pub fn register_of(names: [Text], pairs: [Pair] = usual_pairs) -> Register {
  var register = Register.new(pairs, usual_scripts())
  for name in names { expect register.sign_up(name) == :welcome }
  register
}

// The other name, and then the two forms that matched.
pub fn summary(collision: Collision) -> (Text, Text, Text) {
  (collision.name, collision.forms.0, collision.forms.1)
}

// A summary for each member that the answer has a look-alike of.
pub fn matches(answer: Answer) -> List<(Text, Text, Text)> {
  if answer is :looks_like(collisions) { collisions.map(each => summary(each)) } else { [] }
}

pub fn pieces_of(answer: Answer) -> List<Piece> {
  :looks_like([collision]) = answer else panic("the name looks like one member")
  collision.pieces
}

// This is how README.md says to restore a register.
pub fn restored(
  members: [Text],
  reserved: [Text],
  pairs: [Pair],
  scripts: Scripts,
) -> (Register, List<TurnedAway>) {
  var register = Register.new(pairs, scripts), report = List<TurnedAway>()
  for name in members {
    answer = register.sign_up(name)
    if answer is not :welcome { report.push(TurnedAway { name, answer }) }
  }

  for name in reserved { register.reserve(name) }
  for member in report { register.reserve(member.name) }
  (register, report)
}
