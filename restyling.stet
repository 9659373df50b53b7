// Lets a member change their capitals, or how their accents are typed, and keep their place.

part of lookalike

// What came of restyling a member. It's the first of these that applies, and only the last one
// changes the register.
pub type Restyling =
  // Finding the new spelling gives nobody.
  | no_such_member
  // The new spelling has nothing visible.
  | blank
  // It collides with these other members, oldest first.
  | looks_like(List<Collision>)
  // This is the earliest reserved name that it collides with, and that the member doesn't already.
  | reserved(Collision)
  // It mixes scripts. The places are in the new spelling.
  | mixed(Mixing)
  // This is the first character that it hides. The place is in the new spelling.
  | hides(Hidden)
  // It's done, and this is the spelling that the member had.
  | restyled(Text)

// The text goes after the new spelling, as in "{name} {restyling}".
pub Restyling is Shown {
  fn text(self) -> Text {
    match self {
      :no_such_member => "is no member's name"
      :blank => "{Answer.blank}"
      :looks_like(collisions) => "{Answer.looks_like(collisions)}"
      :reserved(collision) => "{Answer.reserved(collision)}"
      :mixed(mixing) => "{Answer.mixed(mixing)}"
      :hides(hidden) => "{Answer.hides(hidden)}"
      :restyled(former) => "replaces {quoted(former)}"
    }
  }
}

// Gives this spelling to the member that `find` would return, who keeps their place.
//
// The form as typed is new, so it's checked as a newcomer's would be. Only the member, and the
// reserved names that they already collide with, don't count against it.
pub fn Register.restyle(edit self, name: Str) -> Restyling {
  claim (result is :no_such_member) == ((old self).find(name) is none)
  claim if (old self).find(name) is some(member) {
    (old self).is_right_restyling(member, name, result)
  }

  claim identical(self, Register { ..old self, member_roll: @member_roll })
  claim if result is not :restyled(_) or (old self).is_member(name) { identical(self, old self) }
  claim if (old self).is_member(name) { result is :restyled(former) and former == name }

  // The new spelling takes the old one's place, and every other member keeps theirs.
  claim if result is :restyled(former) {
    @place_of(name) == (old self).place_of(former) and every other: Text {
      if other != name {
        @place_of(other) == if other == former { none } else { (old self).place_of(other) }
      }
    }
  }

  member = @find(name) else return :no_such_member
  if member == name { return :restyled(member) }

  keyed = @table.keyed(name)
  if @refusal(name, keyed, member) is some(refusal) { return refusal.to_restyling() }
  @member_roll.replace(member, name, keyed.keys)
  :restyled(member)
}

fn Refusal.to_restyling(take self) -> Restyling {
  match take self {
    :blank => :blank
    :looks_like(collisions) => :looks_like(collisions)
    :reserved(collision) => :reserved(collision)
    :mixed(mixing) => :mixed(mixing)
    :hides(hidden) => :hides(hidden)
  }
}

// An older member has a lower place. It's none for anyone else.
pub spec fn Register.place_of(self, name: Str) -> Int? { @member_roll.place_of(name) }

// The outcome's reason is true of the member's new spelling, and no earlier reason is. This leaves
// out that no reserved name was missed.
pub spec fn Register.is_right_restyling(
  self,
  member: Str,
  name: Str,
  restyling: Restyling,
) -> Bool {
  match restyling {
    :no_such_member => false
    :blank => @is_right_refusal(member, name, :blank)
    :looks_like(collisions) => @is_right_refusal(member, name, :looks_like(collisions))
    :reserved(collision) => @is_right_refusal(member, name, :reserved(collision))
    :mixed(mixing) => @is_right_refusal(member, name, :mixed(mixing))
    :hides(hidden) => @is_right_refusal(member, name, :hides(hidden))
    :restyled(former) => former == member and @is_right_refusal(member, name, none)
  }
}
