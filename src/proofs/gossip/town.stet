// Proves the rule Gossip in NOTES.md for a join and for a computer's move. The claims on
// Town.leave, Town.carry_out and Town.hurry say the same of departures, orders and timeouts.
//
// Nothing calls this code. These claims aren't on Town's own methods, because the secrecy proofs
// would then be unable to look inside them.
part of town

pub fn a_join_is_gossip(edit town: Town, client: ClientId, name: Name) -> List<Letter>
    fails Refused {
  claim if succeeds { is_gossip_to_others(result, client) }

  town.join(client, name)
}

pub fn a_computers_move_is_no_gossip(
  edit town: Town,
  atlas: Atlas,
  move: Move,
  now: MonotonicTime,
) -> List<Letter> fails Refused {
  claim if succeeds { has_no_gossip(result) }

  town.play_computer(atlas, move, now)
}
