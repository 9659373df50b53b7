// Keeps the names that have signed up, and turns away any that could be mistaken for one.

part of lookalike

// What a register says to a newcomer. It's the first of these that applies.
pub type Answer =
  // The name has nothing visible.
  | blank
  // This member has the same name, apart from capitals and how the accents were typed.
  | taken(Text)
  // The name collides with these members, oldest first.
  | looks_like(List<Collision>)
  // This is the earliest reserved name that it collides with.
  | reserved(Collision)
  // The name mixes scripts. The places are in the name as it was typed.
  | mixed(Mixing)
  // This is the first character that the name hides. Its place is in the name as it was typed.
  | hides(Hidden)
  | welcome

// The text goes after the name, as in "{name} {answer}".
pub Answer is Shown {
  fn text(self) -> Text {
    match self {
      :blank => "has nothing visible"
      :taken(member) => "is taken by {quoted(member)}"
      :looks_like(collisions) => "looks like {collisions.map(each => "{each}").join(" and ")}"
      :reserved(collision) => "is reserved for {collision}"
      :mixed(mixing) => "mixes scripts: {mixing}"
      :hides(hidden) => "hides {hidden}"
      :welcome => "is welcome"
    }
  }
}

// Members and reserved names, each kept as it was typed.
pub type Register { table: Table, scripts: Scripts, member_roll: Roll, reservations: Reservations }
  claim has_right_keys(@member_roll, @table) and has_right_keys(@reservations.roll, @table)

  // No member is blank, is mixed or hides a character, and no two collide.
  claim every name: Text {
    if @is_member(name) {
      not @is_blank(name) and not @scripts.is_mixed(name) and not @hides(name)
    }
  }

  claim every one: Text {
    every other: Text {
      if @is_member(one) and @is_member(other) and one != other { not @collides(one, other) }
    }
  }

// Makes an empty register. It refuses the pairs as `Table.new` would refuse them in NFD, except
// that a conflict gives its pair as it was passed.
pub fn Register.new(
  pairs: [Pair],
  take scripts: Scripts,
  max_expansion: Size = default_max_expansion,
) -> Register fails TableError {
  claim if succeeds { result.has_rules(pairs, old scripts, max_expansion) }
  claim if succeeds {
    every name: Text { not result.is_member(name) and not result.is_reserved(name) }
  }

  claim if fails :conflict(pair, texts) { is_conflict_in_nfd(pairs, pair, texts) }

  normalized = in_nfd(pairs)
  table = Table.new(normalized, max_expansion) catch :conflict(pair, texts) {
    at = normalized.find(pair) else panic("a conflict is about one of the table's pairs")
    fail TableError.conflict(pairs[at], texts)
  }

  Register { table, scripts, member_roll: Roll.new(), reservations: Reservations.new() }
}

fn in_nfd(pairs: [Pair]) -> List<Pair> {
  pairs.map(pair => (unicode.nfd(pair.0), unicode.nfd(pair.1)))
}

// Answers a newcomer, who becomes the newest member if they're welcome.
pub fn Register.sign_up(edit self, name: Str) -> Answer {
  claim (result is :welcome) == (old self).admits(name)
  claim (old self).is_right_answer(name, result)
  claim every other: Text {
    @is_member(other) == ((old self).is_member(other) or (other == name and result is :welcome))
  }

  claim identical(self, Register { ..old self, member_roll: @member_roll })

  keyed = @table.keyed(name)
  answer = @answer_to(name, keyed)
  if answer is :welcome { @member_roll.add(name, keyed.keys) }
  answer
}

// Says what `sign_up` would, without anyone joining.
pub fn Register.ask(self, name: Str) -> Answer {
  claim (result is :welcome) == @admits(name)
  claim @is_right_answer(name, result)

  @answer_to(name, @table.keyed(name))
}

fn Register.answer_to(self, name: Str, keyed: KeyedName) -> Answer {
  proved require @table.keyed(name) returns _ and keyed == @table.keyed(name)
  claim (result is :welcome) == @admits(name)
  claim @is_right_answer(name, result)

  // A blank name is refused as that, even if a member has its small form.
  if keyed.typed_key() != "" and @find(name) is some(member) { return :taken(member) }

  if @refusal(name, keyed, member: none) is some(refusal) { refusal.to_answer() } else { :welcome }
}

fn Refusal.to_answer(take self) -> Answer {
  match take self {
    :blank => :blank
    :looks_like(collisions) => :looks_like(collisions)
    :reserved(collision) => :reserved(collision)
    :mixed(mixing) => :mixed(mixing)
    :hides(hidden) => :hides(hidden)
  }
}

// The members as they were typed, oldest first.
pub fn Register.members(self) -> List<Text> {
  claim every name: Text { result.has(name) == @is_member(name) }
  claim @member_roll.is_in_order(result)

  @member_roll.names()
}

// Returns the member who has this name, whatever its capitals and however its accents were typed.
// A name that only looks like a member's finds nobody.
pub fn Register.find(self, name: Str) -> Text? {
  claim if result is some(member) {
    @is_member(member) and small_form(member) == small_form(name)
  }

  claim every member: Text {
    if @is_member(member) and small_form(member) == small_form(name) { result == member }
  }

  small = small_form(name)
  member = try @member_roll.first_with(@table.key(small))
  if small_form(member) == small { member } else { none }
}

// Removes the member that `find` would return, and returns them.
pub fn Register.remove(edit self, name: Str) -> Text? {
  claim result == (old self).find(name)
  claim every other: Text {
    @is_member(other) == ((old self).is_member(other) and result != other)
  }

  claim identical(self, Register { ..old self, member_roll: @member_roll })

  member = try @find(name)
  _ = @member_roll.remove(member)
  member
}

// Keeps newcomers from any name that collides with this one. It may be any text, and no member is
// affected. Reserving it again changes nothing.
pub fn Register.reserve(edit self, name: Str) {
  claim every other: Text {
    @is_reserved(other) == ((old self).is_reserved(other) or other == name)
  }

  claim identical(self, Register { ..old self, reservations: @reservations })
  claim if (old self).is_reserved(name) { identical(self, old self) }

  keys = @table.keyed(name).keys
  collides_with_member = @member_roll.has_any_key(keys)
  @reservations.add(name, keys, collides_with_member)
}

// The reserved names, earliest first.
pub fn Register.reserved(self) -> List<Text> {
  claim every name: Text { result.has(name) == @is_reserved(name) }

  @reservations.roll.names()
}

// Releases the reserved name that has exactly this text. It returns false if there's none.
pub fn Register.release(edit self, name: Str) -> Bool {
  claim result == (old self).is_reserved(name)
  claim every other: Text {
    @is_reserved(other) == ((old self).is_reserved(other) and other != name)
  }

  claim identical(self, Register { ..old self, reservations: @reservations })

  @reservations.remove(name)
}

// A member who wasn't kept by a move to new rules, and the answer that they got.
pub data TurnedAway { name: Text, answer: Answer }

pub TurnedAway is Shown {
  fn text(self) -> Text { "{quoted(@name)} {@answer}" }
}

// Returns a register with new rules, and the members that those turn away, oldest first. Each
// member is tried against the older ones that were kept. The reserved names carry over, and the
// names that were turned away are reserved after them, so that no stranger takes one.
pub fn Register.moved_to(
  self,
  pairs: [Pair],
  take scripts: Scripts,
  max_expansion: Size = default_max_expansion,
) -> (Register, List<TurnedAway>) fails TableError {
  claim if succeeds { result.0.has_rules(pairs, old scripts, max_expansion) }
  claim if fails :conflict(pair, texts) { is_conflict_in_nfd(pairs, pair, texts) }

  // Each member is kept or reported, and nobody else is.
  claim if succeeds {
    every name: Text {
      @is_member(name) == (result.0.is_member(name) or is_reported(result.1, name))
    }
  }

  claim if succeeds {
    every name: Text {
      result.0.is_reserved(name) == (@is_reserved(name) or is_reported(result.1, name))
    }
  }

  var moved = Register.new(pairs, scripts, max_expansion), report = List<TurnedAway>()
  members = @members()
  for at, name in members {
    invariant every each: Text {
      members[..at].has(each) == (moved.is_member(each) or is_reported(report, each))
        and not moved.is_reserved(each)
    }

    answer = moved.sign_up(name)
    if answer is not :welcome { report.push(TurnedAway { name, answer }) }
  }

  // Nothing is reserved until now, since a reserved name mustn't turn a member away.
  reserved = @reserved() + report.map(member => member.name)
  for at, name in reserved {
    invariant every each: Text { moved.is_reserved(each) == reserved[..at].has(each) }

    moved.reserve(name)
  }

  (moved, report)
}

pub spec fn Register.has_rules(self, pairs: [Pair], scripts: Scripts, max_expansion: Int) -> Bool {
  @table.is_right_for(in_nfd(pairs))
    and @table.is_within(max_expansion)
    and identical(@scripts, scripts)
}

// The pair is one of these, the two texts differ, and in NFD the pairs lead from each side to its
// text.
pub spec fn is_conflict_in_nfd(pairs: [Pair], pair: Pair, texts: Pair) -> Bool {
  pairs.has(pair)
    and texts.0 != texts.1
    and leads_to(in_nfd(pairs), unicode.nfd(pair.0).char_list(), texts.0.char_list())
    and leads_to(in_nfd(pairs), unicode.nfd(pair.1).char_list(), texts.1.char_list())
}

pub spec fn Register.is_member(self, name: Str) -> Bool { @member_roll.has(name) }

pub spec fn Register.is_reserved(self, name: Str) -> Bool { @reservations.roll.has(name) }

pub spec fn Register.is_blank(self, name: Str) -> Bool { @table.keyed(name).typed_key() == "" }

pub spec fn Register.hides(self, name: Str) -> Bool { @table.hides_any(name.char_list()) }

// Some form of one name looks like some form of the other.
pub spec fn Register.collides(self, one: Str, other: Str) -> Bool {
  any key in @table.keyed(one).keys { @table.keyed(other).keys.has(key) }
}

pub spec fn Register.is_unlike_members(self, name: Str) -> Bool {
  every member: Text {
    if @is_member(member) { not @collides(name, member) }
  }
}

pub spec fn Register.is_unlike_reserved(self, name: Str) -> Bool {
  every reserved: Text {
    if @is_reserved(reserved) { not @collides(name, reserved) }
  }
}

pub spec fn Register.admits(self, name: Str) -> Bool {
  not @is_blank(name)
    and not @scripts.is_mixed(name)
    and not @hides(name)
    and @is_unlike_members(name)
    and @is_unlike_reserved(name)
}

// The answer's reason is true of the name, and no earlier reason is.
pub spec fn Register.is_right_answer(self, name: Str, answer: Answer) -> Bool {
  match answer {
    :blank => @is_right_refusal(none, name, :blank)
    :taken(member) =>
      not @is_blank(name) and @is_member(member) and small_form(member) == small_form(name)
    :looks_like(collisions) => @is_right_refusal(none, name, :looks_like(collisions))
      and every collision in collisions { small_form(collision.name) != small_form(name) }
    :reserved(collision) => @is_right_refusal(none, name, :reserved(collision))
    :mixed(mixing) => @is_right_refusal(none, name, :mixed(mixing))
    :hides(hidden) => @is_right_refusal(none, name, :hides(hidden))
    :welcome => @admits(name)
  }
}

pub spec fn is_reported(report: [TurnedAway], name: Str) -> Bool {
  any member in report { member.name == name }
}

spec fn has_right_keys(roll: Roll, table: Table) -> Bool {
  every name: Text {
    if roll.keys_of(name) is some(keys) {
      table.keyed(name) returns _ and keys == table.keyed(name).keys
    }
  }
}
