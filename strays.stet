// Points out the characters that make a name mixed.

part of lookalike

// A character of an unexpected script. It starts `at` bytes into the name.
pub data Stray { at: Size, char: Char, script: Text }

// The scripts that a mixed name seems to be written in, and each character that's outside them.
pub data Mixing { expected: List<Text>, strays: List<Stray> }

pub Mixing is Shown {
  fn text(self) -> Text {
    strays = @strays.map(stray => "{spelled_out("{stray.char}")} is {stray.script}")
    "expected {@expected.join(" or ")}, but {strays.join(", ")}"
  }
}

// Says what's unexpected in a mixed name, or returns none if the name isn't mixed.
//
// It expects the script or the mixture that covers the most characters. In a tie, a single script
// comes before a mixture, and then the one that's first in the name or in the list of mixtures.
pub fn Scripts.mixing(self, name: Str) -> Mixing? {
  claim (result is not none) == @is_mixed(name)
  claim if result is some(mixing) {
    mixing.strays.map(stray => stray.char)
      == name.char_list().filter(c => @is_stray(c, mixing.expected))
  }

  if not @is_mixed(name) { return none }
  expected = @likeliest_scripts(name)
  chars = name.char_list()
  var strays = List<Stray>(), at: Size = 0
  for index, c in chars {
    invariant strays.map(stray => stray.char)
      == chars[..index].filter(each => @is_stray(each, expected))

    script = @script_of(c)
    if not @neutral.has(script) and not expected.has(script) {
      strays.push(Stray { at, char: c, script })
    }

    at += c.utf8_size()
  }

  Mixing { expected, strays }
}

pub spec fn Scripts.is_stray(self, c: Char, expected: [Text]) -> Bool {
  not @is_neutral(c) and not expected.has(@script_of(c))
}

fn Scripts.likeliest_scripts(self, name: Str) -> List<Text> {
  var counts = Map<Text, Int>()
  for c in name.chars { counts.increment(@script_of(c)) }

  used = @scripts_in(name)
  var choices: List<List<Text>> = used.map(script => [script])
  for mixture in @mixtures { choices.push(used.filter(script => mixture.has(script))) }
  choices.max_by(scripts => total_count(counts, scripts)) else panic("a mixed name has scripts")
}

fn total_count(counts: Map<Text, Int>, scripts: [Text]) -> i128 {
  scripts.sum(script => i128(counts.get(script) else panic("the name's scripts were all counted")))
}
