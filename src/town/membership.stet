// How people and computers come to a town, and go.
part of town

const town_is_full = Refused { reason: "That town is full." }
const name_is_taken = Refused { reason: "That name is taken." }

pub fn Town.join(edit self, client: ClientId, name: Name) -> List<Letter> fails Refused {
  require @members.all(member => member.client() != client)

  replaced = @computer_to_replace()
  if @is_name_taken(name) { fail name_is_taken }

  var letters = List<Letter>()
  if replaced is some(at) {
    letters = gossip(@members, client, "{@members[at].name} makes room.")
    @members.remove(at)
  }

  hint = if @is_empty() {
    "Type start when everyone is here. For a computer rival, type hire NAME."
  } else if @survey is none {
    "Type start when everyone is here."
  } else {
    "A game is under way. You can watch it, and play in the next."
  }

  @members.push(Member { occupant: :person(client), name })
  letters
    + gossip(@members, client, "{name} joins. {roll_call(@members)}")
    + [Letter { to: client, text: hint }]
}

// Between games, the computer that was hired last makes room for a person. This is its position, or
// none if there's room already.
fn Town.computer_to_replace(self) -> Int? fails Refused {
  if @members.size < max_members { return none }
  if @survey is not none { fail town_is_full }
  @members.find_last_where(member => not member.is_person()) else fail town_is_full
}

fn Town.hire(edit self, client: ClientId, name: Name, skill: Skill) -> List<Letter> fails Refused {
  if @survey is not none { fail already_playing }
  if @members.size >= max_members { fail town_is_full }
  if @is_name_taken(name) { fail name_is_taken }

  employer = @members[position_of(@members, client)].name
  @members.push(Member { occupant: :computer(skill), name })
  gossip(@members, client, "{employer} hires {name}. {roll_call(@members)}")
}

fn Town.fire(edit self, client: ClientId, name: Name) -> List<Letter> fails Refused {
  if @survey is not none { fail already_playing }
  at = @members.find_where(member => member.name == name)
    else fail Refused { reason: "Nobody here has that name." }
  if @members[at].is_person() { fail Refused { reason: "Only a computer can be fired." } }

  letters = gossip(@members, client, "{@members[position_of(@members, client)].name} fires {name}.")
  @members.remove(at)
  letters
}

pub fn Town.leave(edit self, atlas: Atlas, client: ClientId, now: MonotonicTime) -> List<Letter> {
  // A final report holds up every other town, so none is worked out for an empty one.
  claim if (old @members).all(member => not member.is_person() or member.client() == client) {
    @is_empty() and evidence.explain never called
  }

  // The only color that goes out of the game is the leaver's.
  claim every leaver in old @members {
    every member in old @members {
      leaver.client() != client
        or member.color == leaver.color
        or keeps_seat(old self, self, member)
    }
  }

  // A seated player's leaving is news of the game, and anyone else's is gossip.
  claim any leaver in old @members {
    leaver.client() == client
      and if leaver.color is some(color)
          and old @survey is some(was)
          and survey.has_seat(was, color) {
            has_no_gossip(result)
          } else {
            is_gossip_to_others(result, client)
          }
  }

  at = position_of(@members, client)
  member = @members[at]
  news = "{member.name} leaves town."
  standing = @standing(member.color)
  letters = if standing is :seated(_) {
    to_everyone(@members, news)
  } else {
    gossip(@members, client, news)
  }

  @members.remove(at)
  if not has_person(@members) {
    self = Town {}
    return letters
  }

  :seated(color) = standing else return letters
  edit current = @survey else panic("members have seats only during a game")
  notices = current.retire(atlas, color, now)
  letters + @announce(notices, now)
}

// The name of an inspector who left stays on the board until the game ends.
fn Town.is_name_taken(self, name: Name) -> Bool {
  @members.any(member => member.name == name)
    or (@survey is some(current) and current.names.any((_, used) => used == name))
}

fn has_person(members: [Member]) -> Bool { members.any(member => member.is_person()) }

fn roll_call(members: [Member]) -> Text {
  names = members.map(member => match member.occupant {
    :person(_) => "{member.name}"
    :computer(skill) => "{member.name} ({skill.name})"
  })

  "In town: {names.join(", ")}."
}
