// Proves the rule Computers in NOTES.md for a town: a computer goes only by what it sees, and never
// costs a person their place. That its own pours are secret is in ../secrets/town.stet.
//
// Nothing calls this code. These claims aren't on Town's own methods, because the secrecy proofs
// would then be unable to look inside them.
part of town

// The secrecy proofs keep two towns looking alike to a computer, and this shows that it then makes
// the same move in both, given the same luck.
pub proof fn a_computer_goes_only_by_what_it_sees(
  one: Town,
  other: Town,
  reader: Reader,
  atlas: Atlas,
  luck: Int,
) {
  require look_alike(one, other, reader)
  claim one.is_computer_due() == other.is_computer_due()
  claim if one.situation() returns here and other.situation() returns there {
    here?.color == there?.color and if here?.color == reader.color { identical(here, there) }
  }

  claim if one.situation() returns some(here)
      and other.situation() returns some(there)
      and here.color == reader.color
      and here.choose(atlas, luck) returns move
      and there.choose(atlas, luck) returns twin {
    move == twin
  }
}

pub fn a_join_replaces_only_the_last_computer(edit town: Town, client: ClientId, name: Name)
    fails Refused {
  claim if fails { identical(town, old town) }
  claim every member in old town.members { town.members.has(member) or not member.is_person() }
  claim if old town.members.size < max_members or old town.survey is not none {
    town.members.starts_with(old town.members)
  }

  claim every at, member in old town.members {
    town.members.has(member) or every later in (old town.members)[at + 1..] { later.is_person() }
  }

  _ = town.join(client, name)
}

pub fn no_person_is_fired(edit town: Town, client: ClientId, name: Name) fails Refused {
  claim every member in old town.members { town.members.has(member) or not member.is_person() }

  _ = town.fire(client, name)
}
