// Runs registers of 200,000 names, and registers of very long names.
import lookalike { Answer, Hidden, Pair, Register, ScriptRange, Scripts }
import ./checks { confirm, timed }

const count = 200_000

const pairs: List<Pair> = [
  ("rn", "m"),
  ("I", "l"),
  ("l", "1"),
  ("0", "O"),
  ("\u{430}", "a"),
  ("\u{200b}", ""),
]

// Each takes a second or two. Work that grew with the register would take minutes.
fn main() {
  timed("many members", 10s, () => check_members())
  timed("a move", 30s, () => check_move())
  timed("reserved names that all collide", 30s, () => check_reserved())
  timed("restyling many members", 10s, () => check_restyling())
  timed("restyling past many reserved names", 30s, () => check_restyling_past_reserved())
  timed("long names", 30s, () => check_long_names())
  timed("long disguises", 30s, () => check_long_disguises())
}

fn scripts() -> Scripts {
  Scripts.new([
    ScriptRange { first: ' ', last: '9', script: "Common" },
    ScriptRange { first: '\u{200b}', last: '\u{200b}', script: "Common" },
    ScriptRange { first: 'A', last: 'Z', script: "Latin" },
    ScriptRange { first: 'a', last: 'z', script: "Latin" },
    ScriptRange { first: '\u{c0}', last: '\u{24f}', script: "Latin" },
    ScriptRange { first: '\u{300}', last: '\u{36f}', script: "Inherited" },
    ScriptRange { first: '\u{400}', last: '\u{4ff}', script: "Cyrillic" },
  ])
}

fn users() -> List<Text> { List.filled_by(count, number => "user{number}") }

fn register_of(names: [Text]) -> Register {
  var register = Register.new(pairs, scripts())
  for name in names {
    confirm(register.sign_up(name) == :welcome, "each name is welcome")
  }

  register
}

fn check_members() {
  names = users()
  var register = register_of(names)
  confirm(register.members() == names, "the members are listed in order")
  for name in names {
    confirm(register.remove(name) == name, "each member is found")
  }

  confirm(register.members().is_empty(), "no members are left")
}

fn check_move() {
  (moved, report) = register_of(users()).moved_to([("8", "9")], scripts())
  kept = users().filter(name => not name.contains("9"))
  confirm(moved.members() == kept, "a name with a 9 gives way to the older one with an 8")
  confirm(report.size == count - kept.size, "the others are reported")
  confirm(moved.reserved() == report.map(member => member.name), "their names are reserved")
}

// The bits of the number say which letters are capitals.
fn recased(name: Str, number: Int) -> Text {
  var text = ""
  for at, c in name.char_list() {
    text.add(if ((number >> at) & 1) == 1 { "{c}".upper_ascii() } else { "{c}" })
  }

  text
}

fn check_reserved() {
  name = "chiefadministrator"
  names = List.filled_by(count, number => recased(name, number))
  var register = register_of([])
  for each in names { register.reserve(each) }
  for each in names {
    confirm(reserved_for(register.sign_up(name)) == each, "the earliest that's left is given")
    confirm(register.release(each), "each is released")
  }

  for each in names { register.reserve(each) }
  for each in names.reversed() { confirm(register.release(each), "the latest is released") }
  confirm(register.sign_up(name) == :welcome, "nothing blocks the name any more")
}

fn check_restyling() {
  names = users()
  styled = List.filled_by(count, number => "User{number}")
  var register = register_of(names)
  for at in reverse 0..count {
    confirm(register.restyle(styled[at]) == :restyled(names[at]), "each old spelling is given")
  }

  confirm(register.members() == styled, "the members keep their places")
}

// Each reserved name looks like the new spelling as typed, and has some key that few others have.
// The member already collides with them all, by turns in small letters and in capitals.
fn check_restyling_past_reserved() {
  plain = "ab" + "i".repeat(17) + "l".repeat(17)
  styled = "aB" + "I".repeat(17) + "l".repeat(17)
  var register = register_of([plain])
  for number in 1..=count / 2 {
    bits = number.to_radix(2, 17)
    register.reserve("aB" + "I".repeat(17) + bits.replace("0", "l"))
    register.reserve("aB" + bits.replace("0", "I") + "l".repeat(17))
  }

  for _ in 0..count / 10 {
    confirm(register.restyle(styled) == :restyled(plain), "none of them is in the way")
    confirm(register.restyle(plain) == :restyled(styled), "the member can go back")
  }

  latest = "aB" + "l".repeat(34)
  register.reserve(latest)
  for _ in 0..count / 10 {
    confirm(
      register.restyle(styled) is :reserved(collision) and collision.name == latest,
      "the one that's in the way is found behind the others",
    )
  }
}

fn reserved_for(answer: Answer) -> Text? {
  if answer is :reserved(collision) { collision.name } else { none }
}

fn piece_count(answer: Answer) -> Int? {
  if answer is :looks_like([collision]) { collision.pieces.size } else { none }
}

fn check_long_names() {
  size = 300_000
  run = "e" + "\u{323}".repeat(size) + "\u{301}".repeat(size)
  var register = register_of(["m".repeat(size), run, "e\u{323}\u{301}".repeat(size)])
  confirm(piece_count(register.ask("Rn" + "rn".repeat(size - 1))) == size, "each m is a piece")

  swapped = "e" + "\u{301}".repeat(size) + "\u{200b}" + "\u{323}".repeat(size)
  confirm(piece_count(register.ask(swapped)) == 2, "a long run of accents is one piece")
  many = "e\u{301}\u{200b}\u{323}".repeat(size)
  confirm(piece_count(register.ask(many)) == 2 * size, "each short run is a piece")
  confirm(register.restyle(run.upper_ascii()) == :restyled(run), "a long name can be restyled")
}

fn check_long_disguises() {
  size = 300_000
  padding = "\u{200b} ".repeat(size)
  run = "e" + "\u{301}".repeat(size) + "\u{302}".repeat(size)
  register = register_of([run, "a{padding}b"])
  confirm(
    register.ask("a{padding}") == :hides(Hidden { at: 4, char: ' ' }),
    "the first of many spaces is given",
  )
  confirm(
    register.ask("c{padding}d\u{34f}") == :hides(Hidden { at: padding.size + 2, char: '\u{34f}' }),
    "the spaces inside a name are passed over",
  )

  swapped = "e" + "\u{302}".repeat(size) + "\u{301}".repeat(size)
  confirm(piece_count(register.ask(swapped)) == 2, "a long run of one class is one piece")
}
