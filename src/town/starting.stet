// How a game starts, with everyone who is in town.
part of town

fn Town.start(edit self, atlas: Atlas, now: MonotonicTime) -> List<Letter> fails Refused {
  claim succeeds == (old @survey is none)
  claim if succeeds { has_no_gossip(result) }
  claim if fails refused { refused == already_playing and identical(self, old self) }

  // The game that's played is the one that was drawn, and it isn't picked from several.
  claim Game.generate.calls.size <= 1
  claim before Town.begin(_, game, _) {
    any Game.generate(_, _) returned drawn { identical(game, drawn) }
  }

  if @survey is not none { fail already_playing }
  @begin(Game.generate(atlas, Color.all[..@members.size]), now)
}

fn Town.begin(edit self, take game: Game, now: MonotonicTime) -> List<Letter> {
  fresh = Survey(game, names_by_color(@members), computers_by_color(@members), now)
  notices = fresh.introduction()
  self = Town { members: with_colors(copy @members), survey: fresh }
  @announce(notices, now)
}

fn with_colors(take members: List<Member>) -> List<Member> {
  claim result.size == (old members).size and result.size <= max_members
  claim every at, member in result {
    member == Member { ..(old members)[at], color: Color.all[at] }
  }

  for at, edit member in members { member.color = Color.all[at] }
  members
}

fn names_by_color(members: [Member]) -> Names {
  var names = Names()
  for at, member in members { names[Color.all[at]] = member.name }
  names
}

fn computers_by_color(members: [Member]) -> Computers {
  claim every color: Color {
    result.has(color) == (members.get(Int(color)) is some(member) and not member.is_person())
  }

  var computers = Computers()
  for at, member in members {
    if member.occupant is :computer(skill) { computers[Color.all[at]] = skill }
  }

  computers
}
