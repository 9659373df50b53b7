import random

// With so few names and keys, steps often share them.
type Word = a | b | c | d
type Step = add(Word, [Word; 2], Bool) | remove(Word)

test "reservations agree with a list that's searched from the start" (
  steps: List<Step>,
  wanted: [Word; 3],
) {
  var reservations = Reservations.new(), model = Map<Text, List<Text>>()
  keys: List<Text> = wanted.map(word => word.name)
  for step in steps {
    match step {
      :add(word, its_keys, collides_with_member) => {
        texts: List<Text> = its_keys.map(key => key.name)
        reservations.add(word.name, texts, collides_with_member)
        if not model.has(word.name) { model[word.name] = texts }
      }
      :remove(word) => {
        expect reservations.remove(word.name) == model.has(word.name)
        model.retain((name, _) => name != word.name)
      }
    }

    expect reservations.roll.names() == model.keys()
    expect reservations.first_with_but(keys[0], keys[1..]) == searched(model, keys[0], keys[1..])
  }
}

// The model has each name's keys, earliest name first.
fn searched(model: Map<Text, List<Text>>, key: Str, excluded: [Text]) -> Text? {
  found = model.filter((_, keys) => keys.has(key) and not keys.any(each => excluded.has(each)))
  found.keys().first()
}

fn any_keys(edit rng: random.Rng) -> List<Text> { List.filled_by(4, _ => "{rng.below(7)}") }

// Most of the names with a key are excluded, and by one to three of their other keys.
test "skipping tracked names finds the same name as going through them" (seed: u32) {
  var rng = random.new(seed), reservations = Reservations.new(), model = Map<Text, List<Text>>()
  colliding_percent = [100, 90, 50][rng.below(3)]
  for _ in 0..100 {
    name = "{rng.below(60)}"
    if reservations.remove(name) {
      model.retain((each, _) => each != name)
    } else {
      model[name] = any_keys(edit rng)
      reservations.add(name, model[name], collides_with_member: rng.below(100) < colliding_percent)
    }

    key = "{rng.below(7)}"
    excluded = any_keys(edit rng)
    expect reservations.first_with_but(key, excluded) == searched(model, key, excluded)
  }

  // Nothing is left of a tracked name once it's removed.
  for name in model.keys() { expect reservations.remove(name) }
  expect not reservations.tracked.has_any_key(List.filled_by(7, key => "{key}"))
}

test "only the names that a restyle might have to pass over are tracked" {
  var reservations = Reservations.new()
  reservations.add("first with its key", ["a"], collides_with_member: true)
  reservations.add("unlike any member", ["a"], collides_with_member: false)
  reservations.add("like a member", ["a", "b"], collides_with_member: true)
  reservations.add("like a member", ["a", "b"], collides_with_member: true)
  reservations.add("after a tracked one", ["b"], collides_with_member: false)
  expect List.filled_by(5, serial => reservations.tracked.has(serial))
    == [false, false, true, true, false]
}
