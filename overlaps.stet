// Finds the earliest name that has one key but none of some others, by counting and not by search.

import ./tally { Tally }

// One or more different keys, in order. A name's four keys make at most 15 groups.
type Group = List<Text>

// The serial numbers of all the names that are here, and of those that have the whole of a group.
pub type Overlaps { serials: Set<Int> = Set(), groups: Map<Group, Tally> = Map() }

pub fn Overlaps.new() -> Overlaps { Overlaps {} }

pub fn Overlaps.has(self, serial: Int) -> Bool { @serials.has(serial) }

// Says whether any name here has one of these keys.
pub fn Overlaps.has_any_key(self, keys: [Text]) -> Bool {
  not @groups.is_empty() and keys.any(key => @groups.has([key]))
}

// The serial number has to be higher than any that was added before.
pub fn Overlaps.add(edit self, serial: Int, keys: [Text]) {
  _ = @serials.add(serial)
  for group in groups_of(keys) { @groups.get_or_insert(group, Tally.new()).add(serial) }
}

// The keys are those that it was added with. If it wasn't added, nothing changes.
pub fn Overlaps.remove(edit self, serial: Int, keys: [Text]) {
  if not @serials.swap_remove(serial) { return }
  for group in groups_of(keys) {
    edit tally = @groups.get(group) else panic("a name is in each of its groups")
    tally.remove(serial)
    if tally.is_empty() { @groups.swap_remove(group) }
  }
}

// A group's names, which a count either adds or takes away.
type Term { tally: read Tally, is_added: Bool }

// The serial number of the earliest name that has `key`, but none of the `excluded` keys, which
// mustn't include it.
pub fn Overlaps.first_with_but(self, key: Str, excluded: [Text]) -> Int? {
  // By inclusion and exclusion, such names are all those with the key, minus those with each
  // excluded key too, plus those with each two, and so on.
  var terms = List<Term>()
  for group in groups_of(excluded + [key]) {
    if group.has(key) and @groups.get(group) is some(tally) {
      terms.push(Term { tally, is_added: group.size % 2 == 1 })
    }
  }

  holders = try @groups.get([key])
  holders.first_reached(serial => count_up_to(terms, serial) > 0)
}

fn count_up_to(terms: [Term], serial: Int) -> i128 {
  terms.sum(term => {
    count = i128(term.tally.count_up_to(serial))
    if term.is_added { count } else { -count }
  })
}

fn groups_of(keys: [Text]) -> List<Group> {
  var distinct = keys.sorted(), groups = List<Group>()
  distinct.dedup()
  for key in distinct {
    groups += groups.map(group => group + [key])
    groups.push([key])
  }

  groups
}
