// Keeps names in the order that they came, and finds the earliest that has a key.
//
// A register has one roll for its members and one for its reserved names. Any number of reserved
// names may share a key, so nothing but `names` goes through them all.

import sorted { SortedMap }

// A later name has a higher serial number.
type Entry { serial: Int, keys: List<Text> }

// The names that have one key, by their serial numbers.
type Holders = SortedMap<Int, Text>

pub type Roll { entries: Map<Text, Entry>, holders: Map<Text, Holders>, next_serial: Int }

pub fn Roll.new() -> Roll { Roll { entries: Map(), holders: Map(), next_serial: 0 } }

// Adds a name as the latest, unless it's here already. Its keys may repeat.
pub fn Roll.add(edit self, name: Str, take keys: List<Text>) {
  if @entries.has(name) { return }
  serial = @next_serial
  @next_serial += 1
  for key in keys {
    _ = @holders.get_or_insert(key, Holders.new()).put(serial, name)
  }

  @entries[name] = Entry { serial, keys }
}

// Returns false if the name wasn't here.
pub fn Roll.remove(edit self, name: Str) -> Bool {
  entry = @entries.swap_remove(name) else return false
  for key in entry.keys {
    edit holders = @holders.get(key) else continue  // The key is a repeat.
    _ = holders.remove(entry.serial)
    if holders.is_empty() { @holders.swap_remove(key) }
  }

  true
}

// All the names, earliest first.
pub fn Roll.names(self) -> List<Text> { @in_order(@entries.keys()) }

// The earliest name that has this key.
pub fn Roll.first_with(self, key: Str) -> Text? { @holders.get(key)?.first()?.value }

// The earliest name that has each of these keys, without repeats, and earliest first.
pub fn Roll.firsts_with(self, keys: [Text]) -> List<Text> {
  var names = List<Text>()
  for key in keys {
    if @first_with(key) is some(name) { names.push_unique(name) }
  }

  @in_order(names)
}

fn Roll.in_order(self, names: [Text]) -> List<Text> {
  names.sorted_by(name => @entries[name].serial)
}
