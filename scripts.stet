// Finds the script of each character, from ranges that the user supplies.

part of lookalike

// The script of a character that's in no range.
pub const unknown_script = "Unknown"

// The characters from `first` to `last`, including both, and the name of their script.
pub data ScriptRange { first: Char, last: Char, script: Text }

pub fn ScriptRange.has(self, c: Char) -> Bool { @first <= c <= @last }

pub type ScriptsError =
  // This range ends before it begins, so its characters would be left without their script.
  | backward_range(ScriptRange)
  // This character is in ranges of both these scripts.
  | two_scripts(Char, Text, Text)

pub ScriptsError is Shown {
  fn text(self) -> Text {
    match self {
      :backward_range(range) => {
        ends = "{spelled_out("{range.first}")} to {spelled_out("{range.last}")}"
        "the {range.script} range from {ends} ends before it begins"
      }
      :two_scripts(c, one, other) => "{spelled_out("{c}")} is in both {one} and {other}"
    }
  }
}

pub type Scripts { ranges: List<ScriptRange> }
  claim are_in_order(@ranges)

// The ranges may come in any order, and those of one script may overlap.
pub fn Scripts.new(ranges: [ScriptRange]) -> Scripts fails ScriptsError {
  claim if succeeds {
    every c: Char {
      (every range in ranges {
        if range.has(c) { result.script_of(c) == range.script }
      }) and (ranges.any(range => range.has(c)) or result.script_of(c) == unknown_script)
    }
  }

  Scripts { ranges: merged(ranges.sorted_by(range => range.first)) }
}

pub fn Scripts.script_of(self, c: Char) -> Str {
  claim every range in @ranges {
    if range.has(c) { result == range.script }
  }

  claim @ranges.any(range => range.has(c)) or result == unknown_script

  at = @ranges.partition_point(range => range.last < c)
  if @ranges.get(at) is some(range) and range.has(c) { range.script } else { unknown_script }
}

// Joins the ranges that overlap, so that a binary search finds a character's only range.
fn merged(ranges: [ScriptRange]) -> List<ScriptRange> fails ScriptsError {
  proved require every j in 0..ranges.size {
    every i in 0..j { ranges[i].first <= ranges[j].first }
  }

  claim if succeeds { are_in_order(result) and is_covered(ranges, result) }
  claim if succeeds {
    every c: Char {
      result.any(range => range.has(c)) == ranges.any(range => range.has(c))
    }
  }

  var out = List<ScriptRange>()
  for at, range in ranges {
    invariant are_in_order(out) and is_covered(ranges[..at], out)
    invariant every c: Char {
      out.any(each => each.has(c)) == ranges[..at].any(each => each.has(c))
    }

    invariant out.is_empty() or (at > 0 and out[out.size - 1].first <= ranges[at - 1].first)

    if range.last < range.first { fail :backward_range(range) }
    if edit out.last() is some(previous) and range.first <= previous.last {
      if previous.script != range.script {
        fail :two_scripts(range.first, previous.script, range.script)
      }

      previous.last = max(previous.last, range.last)
    } else {
      out.push(range)
    }
  }

  out
}

// Each range has characters, and they all come before those of the next.
spec fn are_in_order(ranges: [ScriptRange]) -> Bool {
  every j in 0..ranges.size {
    ranges[j].first <= ranges[j].last and every i in 0..j { ranges[i].last < ranges[j].first }
  }
}

// Each of the parts is inside one of the wholes, and has its script.
spec fn is_covered(parts: [ScriptRange], wholes: [ScriptRange]) -> Bool {
  every part in parts {
    any whole in wholes {
      whole.script == part.script and whole.first <= part.first and part.last <= whole.last
    }
  }
}
