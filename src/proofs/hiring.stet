// Proves the rule Computers in NOTES.md for a town. Nothing calls this code. The claims aren't on
// Town's own methods, because the secrecy proofs would then be unable to look inside them.
part of town

// The proofs in town.stet keep two towns looking alike to a computer, and this shows that it then
// makes the same move in both, given the same luck.
pub proof fn a_computer_goes_only_by_what_it_sees(
  one: Town,
  other: Town,
  reader: Reader,
  atlas: Atlas,
  luck: Int,
) {
  require look_alike(one, other, reader)
  claim one.is_computer_due() == other.is_computer_due()
  claim if one.situation() returns here and other.situation() returns there {
    here?.color == there?.color and if here?.color == reader.color { identical(here, there) }
  }

  claim if one.situation() returns some(here)
      and other.situation() returns some(there)
      and here.color == reader.color
      and here.choose(atlas, luck) returns move
      and there.choose(atlas, luck) returns twin {
    move == twin
  }
}

// Unless it's the reader, the computer may pour in a different street in each town.
pub fn a_computers_move_keeps_secrets(
  take one: Town,
  take other: Town,
  reader: Reader,
  atlas: Atlas,
  moves: (Move, Move),
  now: MonotonicTime,
) -> ProofOnly<Bool> fails nothing {
  proved require look_alike(one, other, reader)
  proved require moves.0 == moves.1
    or (one.survey?.computer_due() != reader.color and moves is (:pour(_), :pour(_)))
  claim result

  spec is_telling = tells_apart(moves.0, one, other)
  spec player = one.survey?.computer_due()
  proof playing_keeps_secrets(one, other, reader, atlas, player, moves, now)
  here = one.outcome_for_computer(atlas, moves.0, now)
  there = other.outcome_for_computer(atlas, moves.1, now)
  proof_only(
    (is_telling and (here, there) is (:sent(_), :sent(_)))
      or go_alike(one, other, (here, there), reader)
  )
}

fn Town.outcome_for_computer(edit self, atlas: Atlas, move: Move, now: MonotonicTime) -> Outcome {
  :sent(@play_computer(atlas, move, now) catch refused { return :refused(refused) })
}

pub fn a_join_replaces_only_the_last_computer(edit town: Town, client: ClientId, name: Name)
    fails Refused {
  claim if fails { identical(town, old town) }
  claim every member in old town.members { town.members.has(member) or not member.is_person() }
  claim if old town.members.size < max_members or old town.survey is not none {
    town.members.starts_with(old town.members)
  }

  claim every at, member in old town.members {
    town.members.has(member) or every later in (old town.members)[at + 1..] { later.is_person() }
  }

  _ = town.join(client, name)
}

// The rule Gossip. The claims on Town's methods say the same of departures, orders and timeouts.
pub fn a_join_is_gossip(edit town: Town, client: ClientId, name: Name) -> List<Letter>
    fails Refused {
  claim if succeeds { is_gossip_to_others(result, client) }

  town.join(client, name)
}

pub fn a_computers_move_is_no_gossip(
  edit town: Town,
  atlas: Atlas,
  move: Move,
  now: MonotonicTime,
) -> List<Letter> fails Refused {
  claim if succeeds { has_no_gossip(result) }

  town.play_computer(atlas, move, now)
}

pub fn no_person_is_fired(edit town: Town, client: ClientId, name: Name) fails Refused {
  claim every member in old town.members { town.members.has(member) or not member.is_person() }

  _ = town.fire(client, name)
}
