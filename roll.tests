// With so few names and keys, steps often share them.
type Word = a | b | c | d
type Step = add(Word, [Word; 2]) | remove(Word) | replace(Word, Word, [Word; 2])

test "a roll agrees with a list that's searched from the start" (
  steps: List<Step>,
  wanted: [Word; 3],
) {
  var roll = Roll.new(), model = List<(Text, List<Text>)>()
  keys: List<Text> = wanted.map(word => word.name)
  for step in steps {
    match step {
      :add(word, its_keys) => {
        entry: (Text, List<Text>) = (word.name, its_keys.map(key => key.name))
        roll.add(entry.0, entry.1)
        if not model.any(each => each.0 == word.name) { model.push(entry) }
      }
      :remove(word) => {
        expect roll.remove(word.name)?.keys == model.first_where(each => each.0 == word.name)?.1
        model.retain(each => each.0 != word.name)
      }
      :replace(former, word, its_keys) => {
        at = model.find_where(each => each.0 == former.name) else continue
        if model.any(each => each.0 == word.name) { continue }
        model[at] = (word.name, its_keys.map(key => key.name))
        roll.replace(former.name, word.name, model[at].1)
      }
    }

    names = model.map(each => each.0)
    firsts = keys.map(key => model.first_where(each => each.1.has(key))?.0)
    expect roll.names() == names
    expect keys.map(key => roll.first_with(key)) == firsts
    expect roll.firsts_with(keys) == names.filter(name => firsts.has(name))
    expect roll.has_any_key(keys) == firsts.any(first => first is not none)
    expect (roll.holders_of(keys[0])?.iter().map((_, name) => name) else [])
      == model.filter(each => each.1.has(keys[0])).map(each => each.0)

    // A key that no name has any more takes up no room.
    expect roll.index.size == Set.of(model.flat_map(each => each.1)).size
  }
}
