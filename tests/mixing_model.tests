// Compares Scripts.mixing with a slow model, under generated mixtures and neutral scripts. This is
// what checks how ties are broken, and the order of the expected scripts.
import lookalike { Mixing, ScriptRange, Scripts, Stray }

// These take one to four bytes each, and the last is in no range.
table Letter | char: Char | script: Str {
  digit      | '1'        | "Common"
  latin      | 'a'        | "Latin"
  greek      | 'α'        | "Greek"
  cyrillic   | 'я'        | "Cyrillic"
  han        | '山'       | "Han"
  bold       | '𝐚'        | "Unknown"
}

fn names_of(letters: [Letter]) -> List<Text> { letters.map(letter => "{letter.script}") }

fn model_mixing(name: [Letter], mixtures: [List<Letter>], neutral: [Letter]) -> Mixing? {
  var used = List<Letter>()
  for letter in name {
    if not neutral.has(letter) { used.push_unique(letter) }
  }

  var best = copy used.first_items(1)
  singles: List<List<Letter>> = used.map(letter => [letter])
  for choice in singles + mixtures {
    part = used.filter(letter => choice.has(letter))
    if name.count(letter => part.has(letter)) > name.count(letter => best.has(letter)) {
      best = part
    }
  }

  var strays = List<Stray>(), before = ""
  for letter in name {
    if used.has(letter) and not best.has(letter) {
      strays.push(Stray { at: before.size, char: letter.char, script: letter.script })
    }

    before.push_char(letter.char)
  }

  if strays.is_empty() { none } else { Mixing { expected: names_of(best), strays } }
}

test "each start of a name has the model's mixing" (
  name: List<Letter>,
  mixtures: List<[Letter; 3]>,
  neutral: [Letter?; 2],
) {
  ranges = Letter.all
    .filter(letter => letter != :bold)
    .map(letter => ScriptRange { first: letter.char, last: letter.char, script: letter.script })

  neutrals = neutral.filter_map(letter => letter)
  for count in 0..=min(mixtures.size, 4) {
    permitted: List<List<Letter>> = mixtures[..count].map(mixture => copy mixture[..])
    scripts = Scripts.new(ranges, permitted.map(mixture => names_of(mixture)), names_of(neutrals))
    for size in 0..=name.size {
      text = Text.from_chars(name[..size].map(letter => letter.char))
      expect scripts.mixing(text) == model_mixing(name[..size], permitted, neutrals)
    }
  }
}
