import lookalike {
  Answer, Mixing, Pair, Piece, Register, ScriptRange, Scripts, Stray, Table, TableError,
}
import unicode
import ./sample {
  Letter, matches, pieces_of, register_of, restored, summary, usual_pairs, usual_ranges,
  usual_scripts,
}

test "a register sees through capitals" {
  var register = register_of(["paypal"])
  expect register.sign_up("PAYPAL") == :taken("paypal")
  expect matches(register.sign_up("paypaI")) == [("paypal", "paypaI", "paypal")]
  answer = register.sign_up("PaypaI")
  expect matches(answer) == [("paypal", "PaypaI", "Paypal")]
  expect pieces_of(answer).size == 6
  expect pieces_of(answer).last() == Piece { left: "I", right: "l", skeleton: "1" }
  expect register.sign_up("google") == :welcome
  expect matches(register.sign_up("g00gle")) == [("google", "G00GLE", "GOOGLE")]
  expect register.ask("PayPaI") == :welcome
  expect register.members() == ["paypal", "google"]
}

test "other capitals are only seen through if a member typed them" {
  expect matches(register_of(["PayPal"]).ask("PayPaI")) == [("PayPal", "PayPaI", "PayPal")]
}

test "a name can look like two members, and a look-alike neither finds nor removes one" {
  var register = register_of(["paypai", "paypal"])
  expect matches(register.sign_up("paypa1"))
    == [("paypai", "PAYPA1", "PAYPAI"), ("paypal", "paypa1", "paypal")]
  expect register.find("paypa1") is none
  expect register.remove("paypa1") is none
  expect register.find("PAYPAI") == "paypai"
  expect register.remove("PAYPAI") == "paypai"
  expect matches(register.sign_up("paypa1")) == [("paypal", "paypa1", "paypal")]
  expect register.sign_up("paypai") == :welcome
  expect register.members() == ["paypal", "paypai"]
}

test "collisions don't chain through capitals" {
  pairs = usual_pairs + [("\u{443}", "y"), ("Y", "\u{3a5}"), ("\u{3c5}", "u")]
  var register = register_of(["mary", "maru", "mail", "mall"], pairs)
  expect register.sign_up("maIl") == :taken("mail")
  expect matches(register.sign_up("mar\u{443}")) == [("mary", "mar\u{443}", "mary")]
}

test "a member is kept as typed, and is taken however it's spelled" {
  var register = register_of(["Jos\u{e9}"])
  expect register.sign_up("JOSE\u{301}") == :taken("Jos\u{e9}")
  expect register.sign_up("jose") == :welcome
  expect register.sign_up("straße") == :welcome
  expect register.sign_up("STRASSE") == :taken("straße")
  expect register.members() == ["Jos\u{e9}", "jose", "straße"]
}

test "mixed and blank names are turned away" {
  var register = register_of([])
  strays: List<Stray> = [Stray { at: 3, char: '\u{430}', script: "Cyrillic" }]
  expect register.sign_up("\u{e9}b\u{430}") == :mixed(Mixing { expected: ["Latin"], strays })
  expect register.sign_up("\u{200b}") == :blank
  expect register.sign_up("") == :blank
  expect register.members().is_empty()
}

test "normalizing never makes a name mixed, for any character that has a range" {
  ranges = usual_ranges + [
    ScriptRange { first: '\u{212a}', last: '\u{212b}', script: "Latin" },
    ScriptRange { first: '\u{3041}', last: '\u{3096}', script: "Hiragana" },
    ScriptRange { first: '\u{3099}', last: '\u{309a}', script: "Inherited" },
    ScriptRange { first: '\u{4e00}', last: '\u{9fff}', script: "Han" },
    ScriptRange { first: '\u{f900}', last: '\u{faff}', script: "Han" },
    ScriptRange { first: '\u{2f800}', last: '\u{2fa1f}', script: "Han" },
  ]

  scripts = Scripts.new(ranges, [["Latin", "Han", "Hiragana"]])
  var register = Register.new(usual_pairs, scripts)
  for range in ranges {
    for code in Int(range.first)..=Int(range.last) {
      c = Char.of(u32(code)) else panic("these ranges have only characters")
      for letter in "aяた山".chars {
        name = "{letter}{c}"
        if not scripts.is_mixed(name) { expect register.sign_up(name) is not :mixed(_) }
      }
    }
  }
}

// The zero-width space is the only character that the usual pairs make invisible.
test "a name is blank exactly when it has nothing visible, whoever came before" (
  names: List<[Letter?; 2]>,
) {
  var register = register_of([])
  for letters in names {
    for size in 0..=letters.size {
      name = Text.from_chars(letters[..size].map(letter => letter?.char else '\u{200b}'))
      is_blank = letters[..size].all(letter => letter is none)
      members = register.members()
      expect (register.sign_up(name) is :blank) == is_blank
      if is_blank { expect register.members() == members }
    }
  }
}

test "only the form as typed makes a name blank, though others with no key look alike" {
  var register = register_of(["A"], [("a", ""), ("b", "")])
  expect register.sign_up("a") == :blank
  expect register.find("a") == "A" and register.find("") is none
  expect matches(register.sign_up("B")) == [("A", "b", "a")]
}

test "pairs are refused as a table would refuse them in NFD" {
  scripts = usual_scripts()
  expect Register.new([("\u{ed}", "i")], scripts) fails :expands_forever(['i'])
  expect Register.new([("\u{e9}", "oo")], scripts) fails :conflict(
    ("\u{e9}", "oo"),
    ("e\u{301}", "oo"),
  )
  expect Register.new([("q", "\u{e9}")], scripts, max_expansion: 1) fails :too_long('q', 1)
  expect Register.new([("q", "x".repeat(1_001))], scripts) fails :too_long('q', 1_000)
}

test "a conflict gives the pair as it was passed" {
  pairs: List<Pair> = [("rn", "m"), ("\u{150}", "\u{d6}")]
  conflict = TableError.conflict(("\u{150}", "\u{d6}"), ("O\u{30b}", "O\u{308}"))
  expect Table.new(pairs) succeeds
  expect Register.new(pairs, usual_scripts()) fails error and error == conflict
  expect register_of([]).moved_to(pairs, usual_scripts()) fails error and error == conflict
  expect "{conflict}".starts_with(
    `"<U+0150>" and "<U+00D6>" reduce to "O<U+030B>" and "O<U+0308>", which`
  )

  // README.md says to leave these out of Unicode's list.
  expect Register.new(pairs.filter(pair => unicode.nfd(pair.0) == pair.0), usual_scripts()) succeeds
}

test "of several pairs that are the same in NFD, a conflict gives the first" {
  pairs: List<Pair> = [("\u{150}", "O\u{308}"), ("O\u{30b}", "\u{d6}")]
  for order in [pairs, pairs.reversed()] {
    expect Register.new(order, usual_scripts()) fails :conflict(pair, _) and pair == order[0]
  }
}

test "an answer is put into words" {
  var register = register_of(["abi", "abl", "\u{e9}"])
  register.reserve("root")
  expect ["", "E\u{301}", "ab1", "root", "b\u{430}", "x"].map(name => "{register.ask(name)}") == [
    "has nothing visible",
    `is taken by "<U+00E9>"`,
    `looks like "abi" (in "AB1" and "ABI", "1" looks like "I")`
      + ` and "abl" (in "ab1" and "abl", "1" looks like "l")`,
    `is reserved for "root" (both can be written "root")`,
    `mixes scripts: expected Latin, but "<U+0430>" is Cyrillic`,
    "is welcome",
  ]
}

fn reservation(answer: Answer) -> (Text, Text, Text)? {
  if answer is :reserved(collision) { summary(collision) } else { none }
}

test "a name is blocked until everything that it collides with is gone" {
  var register = register_of(["anna"])
  for name in ["admin", "Adrnin", "admin", "ANNA"] { register.reserve(name) }
  expect register.reserved() == ["admin", "Adrnin", "ANNA"]
  expect register.members() == ["anna"]
  expect register.sign_up("Anna") == :taken("anna")
  expect reservation(register.sign_up("ADMIN")) == ("admin", "ADMIN", "ADMIN")
  expect not register.release("ADMIN")
  expect register.release("admin")
  expect reservation(register.sign_up("ADMIN")) == ("Adrnin", "admin", "adrnin")
  expect register.release("Adrnin")
  expect register.sign_up("ADMIN") == :welcome
  expect register.remove("anna") == "anna"
  expect reservation(register.sign_up("Anna")) == ("ANNA", "Anna", "Anna")
}

test "any text can be reserved, and it's released only by its exact text" {
  var register = register_of([])
  for name in ["", "b\u{430}nk", "\u{e9}", "e\u{301}"] { register.reserve(name) }
  expect register.ask("") == :blank
  expect reservation(register.ask("b\u{430}nk"))?.0 == "b\u{430}nk"
  expect register.find("\u{e9}") is none
  expect register.release("e\u{301}") and not register.release("e\u{301}")
  expect register.reserved() == ["", "b\u{430}nk", "\u{e9}"]
}

test "the earliest reserved name is given, whichever form matches it" {
  var register = register_of([])
  for name in ["paypai", "paypal"] { register.reserve(name) }
  expect reservation(register.ask("paypa1")) == ("paypai", "PAYPA1", "PAYPAI")
  expect register.release("paypai")
  register.reserve("paypai")
  expect reservation(register.ask("paypa1")) == ("paypal", "paypa1", "paypal")
}

test "a move keeps the oldest members, and reserves the names of the others" {
  names: List<Text> = ["paypai", "paypa1", "paypal", "\u{2800}", "anna"]
  var register = register_of(names, pairs: [])
  register.reserve("anna")
  (moved, report) = register.moved_to(usual_pairs + [("\u{2800}", "")], usual_scripts())
  expect moved.members() == ["paypai", "paypal", "anna"]
  expect report.map(member => member.name) == ["paypa1", "\u{2800}"]
  expect matches(report[0].answer) == [("paypai", "PAYPA1", "PAYPAI")]
  expect report[1].answer == :blank
  expect "{report[1]}" == `"<U+2800>" has nothing visible`
  expect moved.reserved() == ["anna", "paypa1", "\u{2800}"]
  expect register.members() == names and register.reserved() == ["anna"]
  expect register.moved_to([("m", "rn"), ("n", "m")], usual_scripts()) fails :expands_forever(_)
}

test "a move has its own scripts and limit" {
  pairs: List<Pair> = [("q", "x".repeat(1_001))]
  var register = Register.new(pairs, usual_scripts([["Latin", "Cyrillic"]]), max_expansion: 1_001)
  for name in ["b\u{436}", "c\u{436}"] { expect register.sign_up(name) == :welcome }
  for name in ["c\u{436}", "root"] { register.reserve(name) }
  expect register.moved_to(pairs, usual_scripts()) fails :too_long('q', 1_000)

  (moved, report) = register.moved_to(pairs, usual_scripts(), max_expansion: 1_001)
  expect report.size == 2 and report.all(member => member.answer is :mixed(_))
  expect moved.members().is_empty()
  expect moved.reserved() == ["c\u{436}", "root", "b\u{436}"]
}

test "restoring reports the saved members who are now refused, and reserves their names" {
  saved: List<Text> = ["paypal ", "paypal", "\u{1d6}", "an\u{200c}na", "\u{1e7b}", "eve"]
  (register, report) = restored(saved, ["admin", "EVE"], usual_pairs, usual_scripts())
  expect register.members() == ["paypal", "\u{1d6}", "eve"]
  expect report.size == 3
  expect "{report[0]}" == `"paypal " hides " " at byte 6`
  expect "{report[1]}" == `"an<U+200C>na" hides "<U+200C>" at byte 2`
  expect report[2].name == "\u{1e7b}" and matches(report[2].answer)[0].0 == "\u{1d6}"
  expect register.reserved() == ["admin", "EVE", "paypal ", "an\u{200c}na", "\u{1e7b}"]
}
