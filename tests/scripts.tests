import lookalike { ScriptRange, Scripts, ScriptsError }

fn range(first: Char, last: Char, script: Str) -> ScriptRange {
  ScriptRange { first, last, script }
}

test "a range includes both of its ends, and other characters are unknown" {
  scripts = Scripts.new([range('а', 'я', "Cyrillic"), range('b', 'y', "Latin")])
  expect "abyzая\0\u{10ffff}".char_list().map(c => "{scripts.script_of(c)}")
    == ["Unknown", "Latin", "Latin", "Unknown", "Cyrillic", "Cyrillic", "Unknown", "Unknown"]
}

test "ranges of one script may overlap" {
  scripts =
    Scripts.new([range('a', 'm', "Latin"), range('c', 'd', "Latin"), range('m', 'z', "Latin")])
  expect "acdemz".char_list().all(c => scripts.script_of(c) == "Latin")
}

test "a backward range and a character with two scripts are refused" {
  expect Scripts.new([range('z', 'a', "Latin")]) fails :backward_range(_)
  expect Scripts.new([
    range('m', 'z', "Greek"),
    range('a', 'm', "Latin"),
    range('b', 'c', "Latin"),
  ]) fails :two_scripts('m', "Latin", "Greek")
}

test "an error says which range is wrong" {
  expect "{ScriptsError.backward_range(range('я', 'а', "Cyrillic"))}"
    == `the Cyrillic range from "<U+044F>" to "<U+0430>" ends before it begins`
  expect "{ScriptsError.two_scripts('m', "Latin", "Greek")}" == `"m" is in both Latin and Greek`
}

type Code = u8 where it < 12

test "ranges are refused only if one is backward or two disagree" (
  given: List<(Code, Code, Bool)>,
) {
  all = given.map(
    ((first, last, is_latin)) => range(
      Char(first),
      Char(last),
      if is_latin { "Latin" } else { "Greek" },
    )
  )
  for ranges in [all, all.filter(each => each.first <= each.last)] {
    is_wrong = ranges.any(one => {
      one.last < one.first
        or ranges.any(other => one.script != other.script and one.first <= other.first <= one.last)
    })

    is_refused = {
      _ = Scripts.new(ranges)
      false
    } catch _ {
      true
    }

    expect is_refused == is_wrong
  }
}
