// A sign-up desk, which turns away names that are blank, look like a member's, mix scripts or hide
// a character.
import lookalike { Collision, Pair, Register, ScriptRange, Scripts }

type Desk { register: Register }

fn Desk.new() -> Desk {
  pairs: List<Pair> = [
    ("rn", "m"),
    ("I", "l"),
    ("l", "1"),
    ("\u{430}", "a"),  // Cyrillic a
    ("\u{200b}", ""),  // A zero-width space
  ]

  Desk { register: Register.new(pairs, desk_scripts()) }
}

// Scripts are checked on a name as it was typed, so these cover both ways to type an accent.
fn desk_scripts() -> Scripts {
  ranges = [
    ScriptRange { first: '0', last: '9', script: "Common" },
    ScriptRange { first: 'A', last: 'Z', script: "Latin" },
    ScriptRange { first: 'a', last: 'z', script: "Latin" },
    // The two gaps are the signs for multiplying and dividing.
    ScriptRange { first: '\u{c0}', last: '\u{d6}', script: "Latin" },
    ScriptRange { first: '\u{d8}', last: '\u{f6}', script: "Latin" },
    ScriptRange { first: '\u{f8}', last: '\u{24f}', script: "Latin" },
    ScriptRange { first: '\u{300}', last: '\u{36f}', script: "Inherited" },
    ScriptRange { first: '\u{400}', last: '\u{4ff}', script: "Cyrillic" },
    ScriptRange { first: '\u{1e00}', last: '\u{1eff}', script: "Latin" },
    ScriptRange { first: '\u{212a}', last: '\u{212b}', script: "Latin" },  // Kelvin and angstrom
    ScriptRange { first: '\u{3041}', last: '\u{3096}', script: "Hiragana" },
    // A voiced syllable can be typed as a plain one and one of these marks.
    ScriptRange { first: '\u{3099}', last: '\u{309a}', script: "Inherited" },
    ScriptRange { first: '\u{4e00}', last: '\u{9fff}', script: "Han" },
    // These are other ways to type Han characters.
    ScriptRange { first: '\u{f900}', last: '\u{faff}', script: "Han" },
    ScriptRange { first: '\u{2f800}', last: '\u{2fa1f}', script: "Han" },
  ]

  Scripts.new(ranges, mixtures: [["Latin", "Han", "Hiragana"]])
}

// Returns what to tell the person. Any answer can be printed, but the desk words some more briefly.
fn Desk.sign_up(edit self, name: Str) -> Text {
  answer = @register.sign_up(name)
  match answer {
    :taken(_) => "is taken"
    :looks_like(collisions) => "looks like {collisions.map(each => briefly(each)).join("; ")}"
    :blank | :reserved(_) | :mixed(_) | :hides(_) | :welcome => "{answer}"
  }
}

fn briefly(collision: Collision) -> Text {
  reasons = collision.pieces.filter(piece => piece.left != piece.right).map(piece => "{piece}")
  if reasons.is_empty() {
    return "{collision.name}: both can be written {collision.forms.0}"
  }

  "{collision.name}: {reasons.join(", ")}"
}

fn main() {
  var desk = Desk.new()
  honest = ["modern", "paypal", "Jos\u{e9}", "иван84", "dj山田たろう"]
  suspect = ["modem", "p\u{430}ypaI", "pay\u{200b}pal", "Jose\u{301}", "b\u{430}nk"]
  recased = ["Paypal", "PaypaI"]
  for name in honest[..] + suspect + recased { Console.print("{name} {desk.sign_up(name)}") }
}
