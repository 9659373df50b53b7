// Keeps names in the order that they came, and finds the earliest that has a key.
//
// A register has one roll for its members and one for its reserved names. Any number of reserved
// names may share a key, so nothing but `names` goes through them all.

import sorted { SortedMap }

// A later name has a higher serial number.
pub data Entry { serial: Int, keys: List<Text> }

// The names that have one key, by their serial numbers.
pub type Holders = SortedMap<Int, Text>

// The holders of each key that any name has.
type Index = Map<Text, Holders>

pub type Roll { entries: Map<Text, Entry>, index: Index, pub readonly next_serial: Int }
  claim is_valid(@index)
  claim every _, entry in @entries { entry.serial < @next_serial }
  claim every one, first in @entries {
    every other, second in @entries { one == other or first.serial != second.serial }
  }

  // The index has each name under each of its keys, and has nothing else.
  claim every name, entry in @entries {
    every key in entry.keys { holder(@index, key, entry.serial) == name }
  }

  claim every key: Text {
    every serial: Int {
      if holder(@index, key, serial) is some(name) {
        @entries.get(name) is some(entry) and entry.serial == serial and entry.keys.has(key)
      }
    }
  }

pub fn Roll.new() -> Roll {
  claim every name: Text { result.keys_of(name) is none }

  Roll { entries: Map(), index: Map(), next_serial: 0 }
}

// Adds a name as the latest, unless it's here already. Its keys may repeat.
pub fn Roll.add(edit self, name: Str, take keys: List<Text>) {
  claim if (old self).has(name) { identical(self, old self) } else { @keys_of(name) == old keys }
  claim every other: Text {
    other == name or @keys_of(other) == (old self).keys_of(other)
  }

  if @entries.has(name) { return }
  serial = @next_serial
  @next_serial += 1
  add_holder(edit @index, keys, serial, name)
  @entries[name] = Entry { serial, keys }
}

// Returns the name's entry, or none if it wasn't here.
pub fn Roll.remove(edit self, name: Str) -> Entry? {
  claim (result is not none) == (old self).has(name) and not @has(name)
  claim every other: Text {
    other == name or @keys_of(other) == (old self).keys_of(other)
  }

  entry = try @entries.swap_remove(name)
  remove_holder(edit @index, entry.keys, entry.serial)
  entry
}

// Gives one name's place to another, which has keys of its own.
pub fn Roll.replace(edit self, former: Str, name: Str, take keys: List<Text>) {
  proved require @has(former) and not @has(name)
  claim not @has(former) and @keys_of(name) == old keys
  claim @place_of(name) == (old self).place_of(former)
  claim every other: Text {
    if other != former and other != name {
      @keys_of(other) == (old self).keys_of(other)
        and @place_of(other) == (old self).place_of(other)
    }
  }

  entry = @entries.swap_remove(former) else panic("the name is on the roll")
  remove_holder(edit @index, entry.keys, entry.serial)
  add_holder(edit @index, keys, entry.serial, name)
  @entries[name] = Entry { serial: entry.serial, keys }
}

// All the names, earliest first.
pub fn Roll.names(self) -> List<Text> {
  claim every name: Text { result.has(name) == @has(name) }
  claim @is_in_order(result)

  @in_order(@entries.keys())
}

pub fn Roll.has(self, name: Str) -> Bool {
  claim result == (@keys_of(name) is not none)

  @entries.has(name)
}

// Says whether any name has one of these keys.
pub fn Roll.has_any_key(self, keys: [Text]) -> Bool { keys.any(key => @index.has(key)) }

// The earliest name that has this key.
pub fn Roll.first_with(self, key: Str) -> Text? {
  claim if result is some(name) { @holds(name, key) }
  claim every name: Text {
    if @holds(name, key) { result is not none }
  }

  first = try @index.get(key)?.first()
  prove holder(@index, key, first.key) == first.value
  first.value
}

// The earliest name that has each of these keys, without repeats, and earliest first.
pub fn Roll.firsts_with(self, keys: [Text]) -> List<Text> {
  claim every name in result {
    any key in keys { @holds(name, key) }
  }

  claim every key in keys {
    every name: Text {
      if @holds(name, key) {
        any first in result { @holds(first, key) }
      }
    }
  }

  var names = List<Text>()
  for key in keys {
    if @first_with(key) is some(name) { names.push_unique(name) }
  }

  @in_order(names)
}

// The names that have this key, or none if no name has.
pub fn Roll.holders_of(self, key: Str) -> read Holders? {
  claim if result is some(holders) {
    holders.is_valid() and every serial: Int {
      if holders.get(serial) is some(name) { @holds(name, key) }
    }
  }

  @index.get(key)
}

// Says whether a name that's here has one of these keys.
pub fn Roll.holds_any(self, name: Str, keys: [Text]) -> Bool {
  entry = @entries.get(name) else panic("the name is on the roll")
  entry.keys.any(key => keys.has(key))
}

fn Roll.in_order(self, names: [Text]) -> List<Text> {
  claim every name: Text { result.has(name) == names.has(name) }
  claim @is_in_order(result)

  names.sorted_by(name => @entries.get(name)?.serial else panic("the names are on the roll"))
}

fn add_holder(edit index: Index, keys: [Text], serial: Int, name: Str) {
  proved require is_valid(index)
  claim is_valid(index) and is_changed(old index, index, keys, serial, name)

  for at, key in keys {
    invariant is_valid(index) and is_changed(old index, index, keys[..at], serial, name)

    _ = index.get_or_insert(key, Holders.new()).put(serial, name)
  }
}

fn remove_holder(edit index: Index, keys: [Text], serial: Int) {
  proved require is_valid(index)
  claim is_valid(index) and is_changed(old index, index, keys, serial, none)

  for at, key in keys {
    invariant is_valid(index) and is_changed(old index, index, keys[..at], serial, none)

    edit holders = index.get(key) else continue  // The key is a repeat.
    _ = holders.remove(serial)
    if holders.is_empty() { index.swap_remove(key) }
  }
}

// The keys that a name was added with, or none if it isn't here.
pub spec fn Roll.keys_of(self, name: Str) -> List<Text>? { @entries.get(name)?.keys }

// An earlier name has a lower place. It's none if the name isn't here.
pub spec fn Roll.place_of(self, name: Str) -> Int? { @entries.get(name)?.serial }

pub spec fn Roll.is_in_order(self, names: [Text]) -> Bool {
  every at in 1..names.size {
    @place_of(names[at - 1]) is some(earlier)
      and @place_of(names[at]) is some(later)
      and earlier <= later
  }
}

pub spec fn Roll.holds(self, name: Str, key: Str) -> Bool {
  @keys_of(name) is some(keys) and keys.has(key)
}

spec fn is_valid(index: Index) -> Bool {
  every _, holders in index { holders.is_valid() }
}

spec fn holder(index: Index, key: Str, serial: Int) -> Text? { index.get(key)?.get(serial) }

// Under each of the keys, the serial number now has this name or none. The rest is as it was.
spec fn is_changed(before: Index, after: Index, keys: [Text], serial: Int, name: Text?) -> Bool {
  every key: Text {
    every each: Int {
      holder(after, key, each)
        == if each == serial and keys.has(key) { name } else { holder(before, key, each) }
    }
  }
}
