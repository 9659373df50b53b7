// Other programs' claims may name these, so they stay public. Nothing in this package uses them.

part of lookalike

pub spec fn Register.is_due(self, name: Str, answer: Answer) -> Bool {
  @is_right_answer(name, answer)
}

pub spec fn Register.is_due_to(self, member: Str, name: Str, restyling: Restyling) -> Bool {
  @is_right_restyling(member, name, restyling)
}

pub spec fn Register.is_unlike_others(self, member: Str, name: Str) -> Bool {
  @has_no_rival(member, name)
}

pub spec fn size_in_bytes(chars: [Char]) -> Int { chars.sum(c => c.utf8_size()) }
