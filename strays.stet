// Points out the characters that make a name mixed.

part of lookalike

// A character of an unexpected script. It starts `at` bytes into the name.
pub data Stray { at: Size, char: Char, script: Text }

// The scripts that a mixed name seems to be written in, and each character that's outside them.
pub data Mixing { expected: List<Text>, strays: List<Stray> }

pub Mixing is Shown {
  fn text(self) -> Text {
    strays = @strays.map(stray => "{quoted("{stray.char}")} is {spelled_out(stray.script)}")
    "expected {spelled_out(@expected.join(" or "))}, but {strays.join(", ")}"
  }
}

// Says what's unexpected in a mixed name, or returns none if the name isn't mixed.
//
// It expects the script or the mixture that covers the most characters. In a tie, a single script
// comes before a mixture, and then the one that's first in the name or in the list of mixtures.
pub fn Scripts.mixing(self, name: Str) -> Mixing? {
  claim (result is not none) == @is_mixed(name)
  claim if result is some(mixing) {
    mixing.strays.map(stray => stray.char)
      == name.char_list().filter(c => @is_stray(c, mixing.expected))
  }

  claim if result is some(mixing) {
    @is_likeliest(mixing.expected, name.char_list()) and not mixing.strays.is_empty()
  }

  claim if result is some(mixing) {
    every at, stray in mixing.strays {
      stray.script == @script_of(stray.char)
        and is_char_at(name, stray.at, stray.char)
        and (at == 0 or mixing.strays[at - 1].at < stray.at)
    }
  }

  if not @is_mixed(name) { return none }
  expected = @likeliest_scripts(name)
  chars = name.char_list()
  var strays = List<Stray>(), at: Size = 0
  for index, c in chars {
    proof next_char(name, at, chars[index..])
    script = @script_of(c)
    if not @neutral.has(script) and not expected.has(script) {
      strays.push(Stray { at, char: c, script })
    }

    at += c.utf8_size()
  }

  Mixing { expected, strays }
}

pub spec fn Scripts.is_stray(self, c: Char, expected: [Text]) -> Bool {
  not @is_neutral(c) and not expected.has(@script_of(c))
}

// These are scripts of the name that may be used together, and no other choice leaves fewer strays.
pub spec fn Scripts.is_likeliest(self, expected: [Text], chars: [Char]) -> Bool {
  @may_be_expected(expected, chars)
    and (every c in chars {
      @stray_count(chars, expected) <= @stray_count(chars, [@script_of(c)])
    })
    and every mixture in @mixtures {
      @stray_count(chars, expected) <= @stray_count(chars, mixture)
    }
}

pub spec fn Scripts.may_be_expected(self, expected: [Text], chars: [Char]) -> Bool {
  expected.size > 0
    and (expected.size == 1 or any mixture in @mixtures {
      every script in expected { mixture.has(script) }
    })
    and every j, script in expected {
      (every i in 0..j { expected[i] != script })
        and any c in chars { not @is_neutral(c) and @script_of(c) == script }
    }
}

pub spec fn Scripts.stray_count(self, chars: [Char], expected: [Text]) -> Int {
  chars.count(c => @is_stray(c, expected))
}

fn Scripts.likeliest_scripts(self, name: Str) -> List<Text> {
  proved require not @is_within(name.char_list(), [])
  claim @is_likeliest(result, name.char_list())

  chars = name.char_list()
  var counts = Map<Text, Int>()
  for at, c in chars {
    invariant @are_counts_of(counts, chars[..at])

    counts.increment(@script_of(c))
  }

  used = @scripts_in(name)
  var choices: List<List<Text>> = used.map(script => [script])
  for mixture in @mixtures { choices.push(used.filter(script => mixture.has(script))) }

  best =
    choices.max_by(scripts => total_count(counts, scripts)) else panic("a mixed name has scripts")
  proof most_is_likeliest(self, chars, counts, used, choices, best)
  best
}

fn total_count(counts: Map<Text, Int>, scripts: [Text]) -> i128 {
  claim result == total_in(counts, scripts)

  scripts.sum(script => i128(counts.get(script) else panic("the name's scripts were all counted")))
}
