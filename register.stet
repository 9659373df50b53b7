// Keeps the names that have signed up, and turns away any that could be mistaken for one.

part of lookalike

// What a register says to a newcomer. It's the first of these that applies.
pub type Answer =
  // The name has nothing visible.
  | blank
  // This member has the same name, apart from capitals and how the accents were typed.
  | taken(Text)
  // The name collides with these members, oldest first.
  | looks_like(List<Collision>)
  // This is the earliest reserved name that it collides with.
  | reserved(Collision)
  // The name mixes scripts. The places are in the name as it was typed.
  | mixed(Mixing)
  | welcome

// The text goes after the name, as in "{name} {answer}".
pub Answer is Shown {
  fn text(self) -> Text {
    match self {
      :blank => "has nothing visible"
      :taken(member) => "is taken by {quoted(member)}"
      :looks_like(collisions) => "looks like {collisions.map(each => "{each}").join(" and ")}"
      :reserved(collision) => "is reserved for {collision}"
      :mixed(mixing) => "mixes scripts: {mixing}"
      :welcome => "is welcome"
    }
  }
}

// Members and reserved names, each kept as it was typed.
pub type Register { table: Table, scripts: Scripts, member_roll: Roll, reserved_roll: Roll }

// Makes an empty register. It refuses the pairs as `Table.new` would refuse them in NFD.
pub fn Register.new(
  pairs: [Pair],
  take scripts: Scripts,
  max_expansion: Size = default_max_expansion,
) -> Register fails TableError {
  table = Table.new(in_nfd(pairs), max_expansion)
  Register { table, scripts, member_roll: Roll.new(), reserved_roll: Roll.new() }
}

fn in_nfd(pairs: [Pair]) -> List<Pair> {
  pairs.map(pair => (unicode.nfd(pair.0), unicode.nfd(pair.1)))
}

// Answers a newcomer, who becomes the newest member if they're welcome.
pub fn Register.sign_up(edit self, name: Str) -> Answer {
  keys = @table.keys_of(name)
  answer = @answer_to(name, keys)
  if answer is :welcome { @member_roll.add(name, keys) }
  answer
}

// Says what `sign_up` would, without anyone joining.
pub fn Register.ask(self, name: Str) -> Answer { @answer_to(name, @table.keys_of(name)) }

fn Register.answer_to(self, name: Str, keys: [Text]) -> Answer {
  if keys.first() == "" { return :blank }
  if @find(name) is some(member) { return :taken(member) }

  // No two members share a key, so the first with each key is the only one.
  members = @member_roll.firsts_with(keys)
  if not members.is_empty() {
    return :looks_like(members.map(member => @explained(name, member)))
  }

  if @reserved_roll.firsts_with(keys).first() is some(reserved) {
    return :reserved(@explained(name, reserved))
  }

  if @scripts.mixing(name) is some(mixing) { return :mixed(mixing) }
  :welcome
}

fn Register.explained(self, newcomer: Str, name: Str) -> Collision {
  @table.collision(newcomer, name) else panic("names that share a key collide")
}

// The members as they were typed, oldest first.
pub fn Register.members(self) -> List<Text> { @member_roll.names() }

// Returns the member who has this name, whatever its capitals and however its accents were typed.
// A name that only looks like a member's finds nobody.
pub fn Register.find(self, name: Str) -> Text? {
  small = small_form(name)
  member = try @member_roll.first_with(@table.key(small))
  if small_form(member) == small { member } else { none }
}

// Removes the member that `find` would return, and returns them.
pub fn Register.remove(edit self, name: Str) -> Text? {
  member = try @find(name)
  _ = @member_roll.remove(member)
  member
}

// Keeps newcomers from any name that collides with this one. It may be any text, and no member is
// affected. Reserving it again changes nothing.
pub fn Register.reserve(edit self, name: Str) { @reserved_roll.add(name, @table.keys_of(name)) }

// The reserved names, earliest first.
pub fn Register.reserved(self) -> List<Text> { @reserved_roll.names() }

// Releases the reserved name that has exactly this text. It returns false if there's none.
pub fn Register.release(edit self, name: Str) -> Bool { @reserved_roll.remove(name) }

// A member who wasn't kept by a move to new rules, and the answer that they got.
pub data TurnedAway { name: Text, answer: Answer }

pub TurnedAway is Shown {
  fn text(self) -> Text { "{quoted(@name)} {@answer}" }
}

// Returns a register with new rules, and the members that those turn away, oldest first. Each
// member is tried against the older ones that were kept. The reserved names carry over, and the
// names that were turned away are reserved after them, so that no stranger takes one.
pub fn Register.moved_to(
  self,
  pairs: [Pair],
  take scripts: Scripts,
  max_expansion: Size = default_max_expansion,
) -> (Register, List<TurnedAway>) fails TableError {
  var moved = Register.new(pairs, scripts, max_expansion), report = List<TurnedAway>()
  for name in @members() {
    answer = moved.sign_up(name)
    if answer is not :welcome { report.push(TurnedAway { name, answer }) }
  }

  // Nothing is reserved until now, since a reserved name mustn't turn a member away.
  for name in @reserved() { moved.reserve(name) }
  for member in report { moved.reserve(member.name) }
  (moved, report)
}
