// Finds the script of each character, from ranges that the user supplies, and flags names that mix
// scripts.

part of lookalike

// The script of a character that's in no range.
pub const unknown_script = "Unknown"

// The characters from `first` to `last`, including both, and the name of their script.
pub data ScriptRange { first: Char, last: Char, script: Text }

pub fn ScriptRange.has(self, c: Char) -> Bool { @first <= c <= @last }

pub type ScriptsError =
  // This range ends before it begins, so its characters would be left without their script.
  | backward_range(ScriptRange)
  // This character is in ranges of both these scripts.
  | two_scripts(Char, Text, Text)
  // A mixture has this script, which no range has. If it's misspelled or its ranges are missing,
  // the names that the mixture is meant to permit would be flagged.
  | no_such_script(Text)
  // This is the first neutral script that no range has, and that needs one. If it's misspelled,
  // the characters that are meant to go with every script would get honest names flagged.
  | no_such_neutral(Text)

pub ScriptsError is Shown {
  fn text(self) -> Text {
    match self {
      :backward_range(range) => {
        ends = "{quoted("{range.first}")} to {quoted("{range.last}")}"
        "the {spelled_out(range.script)} range from {ends} ends before it begins"
      }
      :two_scripts(c, one, other) => {
        "{quoted("{c}")} is in both {spelled_out(one)} and {spelled_out(other)}"
      }
      :no_such_script(script) => "a mixture has the script {quoted(script)}, but no range does"
      :no_such_neutral(script) => "{quoted(script)} is a neutral script, but no range has it"
    }
  }
}

// The script of each character, and which scripts may appear together in a name.
pub type Scripts {
  ranges: List<ScriptRange>,
  pub readonly mixtures: List<List<Text>>,
  pub readonly neutral: List<Text>,
}
  claim are_in_order(@ranges)

// The ranges may come in any order, and those of one script may overlap.
//
// A name may use any of the scripts of one mixture. The `neutral` scripts go with every other, and
// are for digits, punctuation and combining marks. The default has Unicode's names for those. Any
// other neutral script has to have a range, unless it's "Unknown".
pub fn Scripts.new(
  ranges: [ScriptRange],
  mixtures: [List<Text>] = [],
  neutral: [Text] = ["Common", "Inherited"],
) -> Scripts fails ScriptsError {
  claim if succeeds { result.mixtures == mixtures and result.neutral == neutral }
  claim if succeeds {
    every c: Char {
      (every range in ranges {
        if range.has(c) { result.script_of(c) == range.script }
      }) and (ranges.any(range => range.has(c)) or result.script_of(c) == unknown_script)
    }
  }

  // A misspelling is never accepted: each script that needs a range is some character's script.
  claim if succeeds {
    every mixture in mixtures {
      every script in mixture { script == unknown_script or result.is_in_use(script) }
    }
  }

  claim if succeeds {
    every script in neutral { is_standard(script) or result.is_in_use(script) }
  }

  // It refuses exactly the faulty ones, and names a real fault.
  spec has_other_fault = has_range_fault(ranges)
    or mixtures.any(mixture => mixture.any(script => is_missing(ranges, script)))
  claim fails == (has_other_fault or neutral.any(script => is_missing_neutral(ranges, script)))
  claim if fails error {
    is_range_fault(ranges, error)
      or (error is :no_such_script(script)
        and is_missing(ranges, script)
        and mixtures.any(mixture => mixture.has(script)))
      or (error is :no_such_neutral(script)
        and not has_other_fault
        and neutral.first_where(each => is_missing_neutral(ranges, each)) == script)
  }

  known = Set.of(ranges.map(range => range.script))
  for mixture in mixtures {
    for script in mixture {
      if not known.has(script) and script != unknown_script { fail :no_such_script(script) }
    }
  }

  scripts = Scripts { ranges: merged(ranges.sorted_by(range => range.first)), mixtures, neutral }

  // Only the neutral list can still be at fault, and no range is empty.
  prove not has_other_fault
  prove every range in ranges { scripts.is_in_use(range.script) } by {
    prove scripts.script_of(range.first) == range.script
  }

  for script in neutral {
    if not known.has(script) and script is not "Common" | "Inherited" | "Unknown" {
      fail :no_such_neutral(script)
    }
  }

  scripts
}

pub fn Scripts.script_of(self, c: Char) -> Str {
  claim every range in @ranges {
    if range.has(c) { result == range.script }
  }

  claim @ranges.any(range => range.has(c)) or result == unknown_script

  at = @ranges.partition_point(range => range.last < c)
  if @ranges.get(at) is some(range) and range.has(c) { range.script } else { unknown_script }
}

// Whether a name has several scripts, and no one mixture permits them all.
pub fn Scripts.is_mixed(self, name: Str) -> Bool {
  claim result
    == not (@is_one_script(name.char_list())
      or any mixture in @mixtures { @is_within(name.char_list(), mixture) })

  used = @scripts_in(name)
  used.size > 1 and not @mixtures.any(mixture => used.all(script => mixture.has(script)))
}

// The scripts of a name, apart from the neutral ones, in the order that they first appear.
pub fn Scripts.scripts_in(self, name: Str) -> List<Text> {
  claim @are_scripts_of(result, name.char_list())

  var used = List<Text>()
  for c in name.char_list() {
    script = @script_of(c)
    if not @neutral.has(script) and not used.has(script) { used.push(script) }
  }

  used
}

// Joins the ranges that overlap, so that a binary search finds a character's only range.
fn merged(ranges: [ScriptRange]) -> List<ScriptRange> fails ScriptsError {
  proved require every j in 0..ranges.size {
    every i in 0..j { ranges[i].first <= ranges[j].first }
  }

  claim if succeeds { are_in_order(result) and is_covered(ranges, result) }
  claim if succeeds {
    every c: Char {
      result.any(range => range.has(c)) == ranges.any(range => range.has(c))
    }
  }

  claim if succeeds { ranges.all(range => range.first <= range.last) }
  claim if fails error { is_range_fault(ranges, error) }

  var out = List<ScriptRange>()
  for at, range in ranges {
    invariant are_in_order(out) and is_covered(ranges[..at], out)
    invariant every c: Char {
      out.any(each => each.has(c)) == ranges[..at].any(each => each.has(c))
    }

    if range.last < range.first { fail :backward_range(range) }
    if edit out.last() is some(previous) and range.first <= previous.last {
      if previous.script != range.script {
        fail :two_scripts(range.first, previous.script, range.script)
      }

      previous.last = max(previous.last, range.last)
    } else {
      out.push(range)
    }
  }

  out
}

pub spec fn has_range_fault(ranges: [ScriptRange]) -> Bool {
  any one in ranges {
    one.last < one.first
      or any other in ranges { one.script != other.script and one.has(other.first) }
  }
}

// The error is about the ranges, and what it says of them is true.
pub spec fn is_range_fault(ranges: [ScriptRange], error: ScriptsError) -> Bool {
  match error {
    :backward_range(range) => ranges.has(range) and range.last < range.first
    :two_scripts(c, one, other) =>
      one != other and is_given(ranges, c, one) and is_given(ranges, c, other)
    :no_such_script(_) | :no_such_neutral(_) => false
  }
}

pub spec fn is_given(ranges: [ScriptRange], c: Char, script: Str) -> Bool {
  any range in ranges { range.has(c) and range.script == script }
}

pub spec fn is_missing(ranges: [ScriptRange], script: Str) -> Bool {
  script != unknown_script and every range in ranges { range.script != script }
}

pub spec fn is_missing_neutral(ranges: [ScriptRange], script: Str) -> Bool {
  not is_standard(script) and is_missing(ranges, script)
}

// These may be neutral without a range.
pub spec fn is_standard(script: Str) -> Bool {
  script == "Common" or script == "Inherited" or script == "Unknown"
}

pub spec fn Scripts.is_in_use(self, script: Str) -> Bool {
  any c: Char { @script_of(c) == script }
}

// Any two of the characters have the same script, unless one of them is neutral.
pub spec fn Scripts.is_one_script(self, chars: [Char]) -> Bool {
  every a in chars {
    every b in chars {
      @is_neutral(a) or @is_neutral(b) or @script_of(a) == @script_of(b)
    }
  }
}

pub spec fn Scripts.is_within(self, chars: [Char], permitted: [Text]) -> Bool {
  every c in chars { @is_neutral(c) or permitted.has(@script_of(c)) }
}

pub spec fn Scripts.is_neutral(self, c: Char) -> Bool { @neutral.has(@script_of(c)) }

// The list has each of the characters' scripts that isn't neutral once, and no others.
pub spec fn Scripts.are_scripts_of(self, scripts: [Text], chars: [Char]) -> Bool {
  @is_within(chars, scripts) and every j, script in scripts {
    (every i in 0..j { scripts[i] != script })
      and any c in chars { not @is_neutral(c) and @script_of(c) == script }
  }
}

// Each range has characters, and they all come before those of the next.
spec fn are_in_order(ranges: [ScriptRange]) -> Bool {
  every j in 0..ranges.size {
    ranges[j].first <= ranges[j].last and every i in 0..j { ranges[i].last < ranges[j].first }
  }
}

// Each of the parts is inside one of the wholes, and has its script.
spec fn is_covered(parts: [ScriptRange], wholes: [ScriptRange]) -> Bool {
  every part in parts {
    any whole in wholes {
      whole.script == part.script and whole.first <= part.first and part.last <= whole.last
    }
  }
}
