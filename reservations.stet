// Keeps the reserved names, and finds the earliest that stands in the way of a restyle.
//
// A restyle passes over the reserved names that its member already collides with. There may be any
// number of those, and it mustn't slow down as they grow. So they're tracked, which means that
// they're also kept in an `Overlaps`, where they can be counted without going through them.
// Tracking changes no answer, but it can take four times the room, so few names are tracked:
//
// - A name is tracked if it collides with a member, and shares a key with an earlier reserved name.
//   So a search goes through at most one of those for each key. It's enough to ask as the name is
//   reserved, since nobody can join or restyle into a collision with it later.
// - A name that shares a key with a tracked one is tracked too. So among the holders of any key,
//   the tracked names come last, and a search that reaches one can leave the rest to the counts.

import ./overlaps { Overlaps }
import ./roll { Roll }

// Names can only be tracked in the order that they came, so nothing here gives one's place to
// another, and no other module can change the roll.
pub type Reservations { pub readonly roll: Roll, tracked: Overlaps }

pub fn Reservations.new() -> Reservations {
  claim every name: Text { result.roll.keys_of(name) is none }

  Reservations { roll: Roll.new(), tracked: Overlaps.new() }
}

// Adds a name as the latest, unless it's here already. Its keys may repeat.
pub fn Reservations.add(edit self, name: Str, take keys: List<Text>, collides_with_member: Bool) {
  claim if (old @roll).has(name) {
    identical(self, old self)
  } else {
    @roll.keys_of(name) == old keys
  }

  claim every other: Text {
    other == name or @roll.keys_of(other) == (old @roll).keys_of(other)
  }

  is_tracked = (collides_with_member and @roll.has_any_key(keys)) or @tracked.has_any_key(keys)
  if is_tracked and not @roll.has(name) { @tracked.add(@roll.next_serial, keys) }
  @roll.add(name, keys)
}

// Returns false if the name wasn't here.
pub fn Reservations.remove(edit self, name: Str) -> Bool {
  claim result == (old @roll).has(name) and not @roll.has(name)
  claim every other: Text {
    other == name or @roll.keys_of(other) == (old @roll).keys_of(other)
  }

  entry = @roll.remove(name) else return false
  @tracked.remove(entry.serial, entry.keys)
  true
}

// The earliest name that has this key, but none of the `excluded` ones.
pub fn Reservations.first_with_but(self, key: Str, excluded: [Text]) -> Text? {
  claim if result is some(name) {
    @roll.holds(name, key) and every each in excluded { not @roll.holds(name, each) }
  }

  if excluded.has(key) { return none }
  holders = try @roll.holders_of(key)
  for next in holders.iter() {
    prove holders.get(next.key) == next.value
    if not @roll.holds_any(next.value, excluded) { return next.value }
    if @tracked.has(next.key) {
      first = try @tracked.first_with_but(key, excluded)
      found = holders.get(first) else panic("the tracked names are on the roll")
      if @roll.holds_any(found, excluded) {
        panic("the counts leave out the names that are excluded")
      }

      return found
    }
  }

  none
}
