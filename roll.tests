import random

// With so few names and keys, steps often share them.
type Word = a | b | c | d
type Step = add(Word, [Word; 2], Bool) | remove(Word) | replace(Word, Word, [Word; 2])

test "a roll agrees with a list that's searched from the start" (
  steps: List<Step>,
  wanted: [Word; 3],
) {
  var roll = Roll.new(), model = List<(Text, List<Text>)>()
  keys: List<Text> = wanted.map(word => word.name)
  for step in steps {
    match step {
      :add(word, its_keys, is_tracked) => {
        entry: (Text, List<Text>) = (word.name, its_keys.map(key => key.name))
        roll.add(entry.0, entry.1, is_tracked)
        if not model.any(each => each.0 == word.name) { model.push(entry) }
      }
      :remove(word) => {
        expect roll.remove(word.name) == model.any(each => each.0 == word.name)
        model.retain(each => each.0 != word.name)
      }
      :replace(former, word, its_keys) => {
        at = model.find_where(each => each.0 == former.name) else continue
        if model.any(each => each.0 == word.name) { continue }
        model[at] = (word.name, its_keys.map(key => key.name))
        roll.replace(former.name, word.name, model[at].1)
      }
    }

    names = model.map(each => each.0)
    firsts = keys.map(key => model.first_where(each => each.1.has(key))?.0)
    expect roll.names() == names
    expect keys.map(key => roll.first_with(key)) == firsts
    expect roll.firsts_with(keys) == names.filter(name => firsts.has(name))
    expect roll.has_any_key(keys) == firsts.any(first => first is not none)
    expect roll.first_with_but(keys[0], keys[1..])
      == model.first_where(
        each => each.1.has(keys[0]) and not each.1.any(key => keys[1..].has(key))
      )?.0

    // A key that no name has any more takes up no room.
    expect roll.index.size == Set.of(model.flat_map(each => each.1)).size
  }
}

fn any_keys(edit rng: random.Rng) -> List<Text> { List.filled_by(4, _ => "{rng.below(7)}") }

// Most of the names with a key are excluded, and by one to three of their other keys.
test "skipping tracked names finds the same name as going through them" (seed: u32) {
  var rng = random.new(seed), roll = Roll.new(), model = Map<Text, List<Text>>()
  untracked_percent = [0, 10, 50][rng.below(3)]
  for _ in 0..100 {
    name = "{rng.below(60)}"
    if roll.remove(name) {
      model.retain((each, _) => each != name)
    } else {
      model[name] = any_keys(edit rng)
      roll.add(name, model[name], is_tracked: rng.below(100) >= untracked_percent)
    }

    key = "{rng.below(7)}"
    excluded = any_keys(edit rng)
    found = model.filter((_, keys) => keys.has(key) and not keys.any(each => excluded.has(each)))
    expect roll.first_with_but(key, excluded) == found.keys().first()
  }

  // Nothing is left of a tracked name once it's removed.
  for name in model.keys() { expect roll.remove(name) }
  expect not roll.overlaps.has_any_key(List.filled_by(7, key => "{key}"))
}
