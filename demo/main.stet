// A sign-up desk, which turns away names that are blank, look like a member's or mix scripts.
import lookalike { ScriptRange, Scripts, Table }
import unicode

type Desk {
  table: Table,
  scripts: Scripts,
  // Each member's name, by its skeleton, so that one lookup finds any clash.
  members: Map<Text, Text> = Map(),
}
  // No member has a name with nothing visible.
  claim not @members.has("")

fn Desk.new() -> Desk {
  table = Table.new([
    ("rn", "m"),
    ("I", "l"),
    ("l", "1"),
    ("\u{430}", "a"),  // Cyrillic a
    ("\u{200b}", ""),  // A zero-width space
  ])

  ranges = [
    ScriptRange { first: '0', last: '9', script: "Common" },
    ScriptRange { first: 'A', last: 'Z', script: "Latin" },
    ScriptRange { first: 'a', last: 'z', script: "Latin" },
    ScriptRange { first: '\u{300}', last: '\u{36f}', script: "Inherited" },
    ScriptRange { first: '\u{400}', last: '\u{4ff}', script: "Cyrillic" },
    ScriptRange { first: '\u{3041}', last: '\u{3096}', script: "Hiragana" },
    // Names are checked in NFD, which takes these marks off the voiced syllables.
    ScriptRange { first: '\u{3099}', last: '\u{309a}', script: "Inherited" },
    ScriptRange { first: '\u{4e00}', last: '\u{9fff}', script: "Han" },
  ]

  Desk { table, scripts: Scripts.new(ranges, mixtures: [["Latin", "Han", "Hiragana"]]) }
}

// Returns what to tell the person.
fn Desk.sign_up(edit self, typed: Str) -> Text {
  // An accented letter can be typed in several ways, and NFD makes them one. It's needed again for
  // any accents that an invisible character kept apart.
  name = unicode.nfd(typed)
  skeleton = unicode.nfd(@table.skeleton(name))
  if skeleton.is_empty() { return "has nothing visible" }
  if @members.get(skeleton) is some(member) {
    if member == name { return "is taken" }
    pieces = @table.explain(name, member)
      else return "looks like {member}: its accents are in another order"
    reasons = pieces.filter(piece => piece.left != piece.right).map(piece => "{piece}")
    return "looks like {member}: {reasons.join(", ")}"
  }

  if @scripts.mixing(name) is some(mixing) { return "mixes scripts: {mixing}" }
  @members[skeleton] = name
  "is welcome"
}

fn main() {
  var desk = Desk.new()
  honest = ["modern", "paypal", "Jos\u{e9}", "иван84", "dj山田たろう"]
  suspect = ["modem", "p\u{430}ypaI", "pay\u{200b}pal", "Jose\u{301}", "b\u{430}nk"]
  for name in honest[..] + suspect { Console.print("{name} {desk.sign_up(name)}") }
}
