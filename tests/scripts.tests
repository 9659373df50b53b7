import lookalike { Mixing, ScriptRange, Scripts, ScriptsError, Stray }

fn range(first: Char, last: Char, script: Str) -> ScriptRange {
  ScriptRange { first, last, script }
}

test "a range includes both of its ends, and other characters are unknown" {
  scripts = Scripts.new([range('а', 'я', "Cyrillic"), range('b', 'y', "Latin")])
  expect "abyzая\0\u{10ffff}".char_list().map(c => "{scripts.script_of(c)}")
    == ["Unknown", "Latin", "Latin", "Unknown", "Cyrillic", "Cyrillic", "Unknown", "Unknown"]
}

test "ranges of one script may overlap" {
  scripts =
    Scripts.new([range('a', 'm', "Latin"), range('c', 'd', "Latin"), range('m', 'z', "Latin")])
  expect "acdemz".char_list().all(c => scripts.script_of(c) == "Latin")
}

test "a backward range and a character with two scripts are refused" {
  expect Scripts.new([range('z', 'a', "Latin")]) fails :backward_range(_)
  expect Scripts.new([
    range('m', 'z', "Greek"),
    range('a', 'm', "Latin"),
    range('b', 'c', "Latin"),
  ]) fails :two_scripts('m', "Latin", "Greek")
}

test "an error says which range is wrong" {
  expect "{ScriptsError.backward_range(range('я', 'а', "Cyrillic"))}"
    == `the Cyrillic range from "<U+044F>" to "<U+0430>" ends before it begins`
  expect "{ScriptsError.two_scripts('m', "Latin", "Greek")}" == `"m" is in both Latin and Greek`
}

test "a message shows how two scripts' names differ, even if it can't be seen" {
  expect "{ScriptsError.two_scripts('m', "Latin", "Latin\r")}"
    == `"m" is in both Latin and Latin<U+000D>`

  scripts = Scripts.new([range('a', 'm', "Latin"), range('n', 'z', "L\u{430}tin")])
  expect scripts.mixing("abz").map(mixing => "{mixing}")
    == `expected Latin, but "z" is L<U+0430>tin`
}

type Code = u8 where it < 12

test "ranges are refused only if one is backward or two disagree" (
  given: List<(Code, Code, Bool)>,
) {
  all = given.map(
    ((first, last, is_latin)) => range(
      Char(first),
      Char(last),
      if is_latin { "Latin" } else { "Greek" },
    )
  )
  for ranges in [all, all.filter(each => each.first <= each.last)] {
    is_wrong = ranges.any(one => {
      one.last < one.first
        or ranges.any(other => one.script != other.script and one.first <= other.first <= one.last)
    })

    is_refused = {
      _ = Scripts.new(ranges)
      false
    } catch _ {
      true
    }

    expect is_refused == is_wrong
  }
}

const sample_ranges: List<ScriptRange> = [
  range(' ', '@', "Common"),
  range('a', 'z', "Latin"),
  range('\u{300}', '\u{36f}', "Inherited"),
  range('α', 'ω', "Greek"),
  range('а', 'я', "Cyrillic"),
  range('ぁ', 'ゖ', "Hiragana"),
  range('一', '\u{9fff}', "Han"),
  range('가', '힣', "Hangul"),
]

fn sample_scripts() -> Scripts {
  Scripts.new(sample_ranges, [["Latin", "Han", "Hiragana"], ["Latin", "Han", "Hangul"]])
}

test "a name in one script isn't mixed, whatever digits and marks it has" {
  name = each("", "42", "anna", "иван-1984", "jose\u{301}", "αβγ")
  expect not sample_scripts().is_mixed(name)
}

test "a mixture permits any of its scripts together" {
  expect not sample_scripts().is_mixed(each("dj山田たろう", "山田たろう", "dj김", "金민수"))
}

test "other scripts together are mixed, and mixtures don't add up" {
  expect sample_scripts().is_mixed(each("pаypal", "αя", "山田я", "たろう김", "dj山た김"))
}

test "the characters in no range count as one more script" {
  expect not sample_scripts().is_mixed("արամ1")
  expect sample_scripts().is_mixed("gօogle")
  expect not Scripts.new(sample_ranges, [["Latin", "Unknown"]]).is_mixed("gօogle")
}

test "the caller chooses which scripts are neutral" {
  expect Scripts.new(sample_ranges, neutral: []).is_mixed("anna1")
  expect not Scripts.new(sample_ranges, neutral: ["Latin"]).is_mixed("djиван")
}

test "a name's scripts are listed as they first appear" {
  expect sample_scripts().scripts_in("1яaяbօ") == ["Cyrillic", "Latin", "Unknown"]
}

test "a misspelled script in a mixture is refused" {
  expect Scripts.new(sample_ranges, [["Han", "Hirigana"]]) fails :no_such_script("Hirigana")
  expect "{ScriptsError.no_such_script("Hirigana")}"
    == `a mixture has the script "Hirigana", but no range does`
}

// The message that these are refused with, or none if they're accepted.
fn refusal(ranges: [ScriptRange], mixtures: [List<Text>] = [], neutral: [Text] = []) -> Text? {
  _ = Scripts.new(ranges, mixtures, neutral) catch error { return "{error}" }
  none
}

const latin_ranges: List<ScriptRange> = [
  range('0', '9', "Common"),
  range('a', 'z', "Latin"),
  range('\u{300}', '\u{36f}', "Inherited"),
]

test "a mixture's fault is reported before a range's" {
  expect Scripts.new([range('z', 'a', "Latin")], [["Hna"]]) fails :no_such_script("Hna")
}

test "a misspelled neutral script is refused, and the first one is named" {
  expect Scripts.new(latin_ranges, neutral: ["Common", "Inherted"]) fails :no_such_neutral(
    "Inherted"
  )
  expect refusal(latin_ranges, neutral: ["Common", "Inherted", "Comon"])
    == `"Inherted" is a neutral script, but no range has it`
  expect refusal(latin_ranges, neutral: ["common"])
    == `"common" is a neutral script, but no range has it`
  expect refusal(latin_ranges, neutral: ["Common\r"])
    == `"Common<U+000D>" is a neutral script, but no range has it`
}

test "Common, Inherited and Unknown may be neutral without a range" {
  ranges = [range('a', 'z', "Latin"), range('0', '9', "Digit")]
  scripts = Scripts.new(ranges, neutral: ["Digit", "Common", "Inherited", "Unknown"])
  expect not scripts.is_mixed("anna1я")
  expect Scripts.new(ranges) succeeds
  expect Scripts.new(ranges, neutral: []) succeeds
}

test "any other fault is reported before a misspelled neutral script" {
  expect refusal(latin_ranges, [["Latin", "Hna"]], ["Comon"])
    == `a mixture has the script "Hna", but no range does`
  expect refusal([range('z', 'a', "Latin")], neutral: ["Comon"])
    == `the Latin range from "z" to "a" ends before it begins`
  expect refusal(latin_ranges + [range('m', 'm', "Greek")], neutral: ["Comon"])
    == `"m" is in both Latin and Greek`
}

fn described(name: Str) -> Text? { sample_scripts().mixing(name).map(mixing => "{mixing}") }

test "the odd characters are pointed out, with their places in bytes" {
  expect sample_scripts().mixing("рaypаl-1") == Mixing {
    expected: ["Latin"],
    strays: [
      Stray { at: 0, char: 'р', script: "Cyrillic" },
      Stray { at: 5, char: 'а', script: "Cyrillic" },
    ],
  }

  expect described("paypal-1") is none and described("dj山田") is none
}

test "the script or mixture that covers the most is the one expected" {
  expect described("ивaн") == `expected Cyrillic, but "a" is Latin`
  expect described("яя山たa")
    == `expected Han or Hiragana or Latin, but "<U+044F>" is Cyrillic, "<U+044F>" is Cyrillic`
  expect described("た김민") == `expected Hangul, but "<U+305F>" is Hiragana`
}

test "a tie goes to a single script, and then to whatever comes first" {
  expect described("яa") == `expected Cyrillic, but "a" is Latin`
  expect described("aя") == `expected Latin, but "<U+044F>" is Cyrillic`
  expect sample_scripts().mixing("a山яя")?.expected == ["Cyrillic"]
  expect sample_scripts().mixing("김山た")?.expected == ["Han", "Hiragana"]
}

test "a mixed name has strays, and they're the fewest characters whose removal would mend it" {
  scripts = sample_scripts()
  var names: List<Text> = [""]
  for _ in 0..4 {
    names = names.flat_map(name => "1aяた山김𝐚".char_list().map(c => "{name}{c}"))
  }

  for name in names {
    mixing = scripts.mixing(name) else continue
    var rest = copy name
    for stray in mixing.strays.reversed() {
      expect name[stray.at..].starts_with("{stray.char}")
      expect stray.script == scripts.script_of(stray.char)
      rest.replace_range(stray.at, stray.at + stray.char.utf8_size(), "")
    }

    expect not scripts.is_mixed(rest)
    expect rest.char_count() == longest_unmixed(scripts, name.char_list())
  }
}

// Tries every choice of the characters.
fn longest_unmixed(scripts: Scripts, chars: [Char]) -> Int? {
  var choices: List<Text> = [""]
  for c in chars { choices += choices.map(choice => "{choice}{c}") }
  choices.filter(choice => not scripts.is_mixed(choice)).map(choice => choice.char_count()).max()
}
