// Who in a town is sent what.
part of town

// Lines for one client, without the last newline. Gossip only tells of someone else's coming or
// going, so a client who is behind can do without it.
pub data Letter { to: ClientId, text: Text, is_gossip: Bool = false }

fn to_everyone(members: [Member], text: Str) -> List<Letter> {
  members.filter_map(member => member.client()).map(client => Letter { to: client, text })
}

// Tells everyone of a coming or going. To the client who caused it, that's the answer to a command.
fn gossip(members: [Member], cause: ClientId, text: Str) -> List<Letter> {
  to_everyone(members, text).map(letter => Letter { ..letter, is_gossip: letter.to != cause })
}

spec fn has_no_gossip(letters: [Letter]) -> Bool {
  every letter in letters { not letter.is_gossip }
}

spec fn is_gossip_to_others(letters: [Letter], cause: ClientId) -> Bool {
  every letter in letters { letter.is_gossip == (letter.to != cause) }
}

// A person, and what they're told if the game asks for a move.
data Addressee { client: ClientId, color: Color?, prompt: Text }

fn addressees(members: [Member], current: Survey) -> List<Addressee> {
  members.filter_map(member => {
    Addressee {
      client: try member.client(),
      color: member.color,
      prompt: current.prompt(member.color),
    }
  })
}

fn address(audience: [Addressee], notices: [Notice]) -> List<Letter> {
  claim result == all_copies(audience, notices)
  claim has_no_gossip(result)

  notices.flat_map(notice => {
    audience.filter(each => is_for(notice, each)).map(each => letter_for(each, notice))
  })
}

fn is_for(notice: Notice, addressee: Addressee) -> Bool {
  match notice {
    :to_all(_) | :prompt => true
    :to_one(color, _) => addressee.color == color
  }
}

fn letter_for(addressee: Addressee, notice: Notice) -> Letter {
  text = match notice {
    :to_all(text) | :to_one(_, text) => text
    :prompt => addressee.prompt
  }

  Letter { to: addressee.client, text }
}
