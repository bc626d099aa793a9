// Moves and timeouts in a town's game, and its end.
part of town

fn Town.play(
  edit self,
  atlas: Atlas,
  player: Color?,
  move: Move,
  now: MonotonicTime,
) -> List<Letter> fails Refused {
  standing = @standing(player)
  edit current = @survey else fail no_game
  :seated(color) = standing
    else fail Refused { reason: "You're only watching until the next game." }
  notices = current.play(atlas, color, move, now) catch refusal {
    fail Refused { reason: words.refusal(refusal) }
  }

  @announce(notices, now)
}

pub fn Town.is_computer_due(self) -> Bool { @survey?.computer_due() is not none }

// This has a computer's pours in it, so it's only for choosing that computer's move.
pub fn Town.situation(self) -> Situation? { @survey?.situation() }

// Plays for the computer that's due, in just the way that a person's move is played.
pub fn Town.play_computer(edit self, atlas: Atlas, move: Move, now: MonotonicTime) -> List<Letter>
    fails Refused {
  @play(atlas, @survey?.computer_due(), move, now)
}

pub fn Town.is_late(self, move_time: Duration, now: MonotonicTime) -> Bool {
  @survey is some(current) and current.late_person(move_time, now) is not none
}

pub fn Town.hurry(
  edit self,
  atlas: Atlas,
  move_time: Duration,
  now: MonotonicTime,
) -> List<Letter> {
  claim every member in old @members {
    keeps_seat(old self, self, member)
      or (member.color is some(color)
        and old @survey is some(was)
        and survey.misses_third(was, color, move_time, now))
  }

  claim has_no_gossip(result)

  edit current = @survey else return []
  notices = current.hurry(atlas, move_time, now)
  @announce(notices, now)
}

// Addresses a game's notices. Then a game that's over is put away, and everyone waits for the next.
fn Town.announce(edit self, notices: [Notice], now: MonotonicTime) -> List<Letter> {
  claim (@survey is none) == (old @survey is some(before) and before.is_over())
  claim has_no_gossip(result)

  current = @survey else panic("notices come from a game")
  letters = address(addressees(@members, current), notices)
  if current.is_over() {
    self = Town { members: @members.map(member => @after_game(member, now)) }
  }

  letters
}

// What a member takes from the game that has just ended.
fn Town.after_game(self, member: Member, now: MonotonicTime) -> Member {
  excused_until = if excuses_silence(@standing(member.color)) { now } else { member.excused_until }
  Member { occupant: member.occupant, name: member.name, excused_until }
}
