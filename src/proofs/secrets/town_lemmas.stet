// Steps toward the proofs in town.stet, about the private methods of a Town.
part of town

spec fn copies(audience: [Addressee], notice: Notice) -> [Letter] {
  audience.filter(each => is_for(notice, each)).map(each => letter_for(each, notice))
}

spec fn all_copies(audience: [Addressee], notices: [Notice]) -> [Letter] {
  notices.flat_map(notice => copies(audience, notice))
}

proof fn copies_keep_secrets(
  audience: [Addressee],
  one: [Notice],
  other: [Notice],
  reader: Reader,
) {
  require every each in audience { is_told_apart(each.client, each.color, reader) }
  require survey.read_alike(one, other, reader.color)
  decreases one.size
  claim mail(all_copies(audience, one), reader) == mail(all_copies(audience, other), reader)

  if one.size > 0 {
    last = one.size - 1
    copies_keep_secrets(audience, one[..last], other[..last], reader)
    prove mail(copies(audience, one[last]), reader) == mail(copies(audience, other[last]), reader)
  }
}

// A claim can't call a method that edits, so these run one on a copy.
data Step { town: Town, outcome: Outcome }

fn announced(take town: Town, notices: [Notice], now: MonotonicTime) -> Step {
  letters = town.announce(notices, now)
  Step { town, outcome: :sent(letters) }
}

fn begun(take town: Town, game: Game, now: MonotonicTime) -> Step {
  letters = town.begin(game, now)
  Step { town, outcome: :sent(letters) }
}

fn without(take town: Town, client: ClientId) -> List<Member> {
  var members = take town.members
  members.remove(position_of(members, client))
  members
}

fn hurried(take town: Town, atlas: Atlas, move_time: Duration, now: MonotonicTime) -> Step {
  letters = town.hurry(atlas, move_time, now)
  Step { town, outcome: :sent(letters) }
}

fn played(take town: Town, atlas: Atlas, player: Color?, move: Move, now: MonotonicTime) -> Step {
  letters = town.play(atlas, player, move, now) catch refused {
    return Step { town, outcome: :refused(refused) }
  }

  Step { town, outcome: :sent(letters) }
}

spec fn step_alike(here: Step, there: Step, reader: Reader) -> Bool {
  go_alike(here.town, there.town, (here.outcome, there.outcome), reader)
}

proof fn announcing_keeps_secrets(
  one: Town,
  other: Town,
  notices: (List<Notice>, List<Notice>),
  reader: Reader,
  now: MonotonicTime,
) {
  require look_alike(one, other, reader)
  require one.survey is some(current)
    and (current.is_over() or survey.read_alike(notices.0, notices.1, reader.color))
  claim if announced(one, notices.0, now) returns here
      and announced(other, notices.1, now) returns there {
    step_alike(here, there, reader)
  }

  if one.survey is some(current)
      and other.survey is some(twin)
      and not current.is_over()
      and addressees(one.members, current) returns audience {
    copies_keep_secrets(audience, notices.0, notices.1, reader)
  }
}

// The step for `beginning_keeps_secrets`.
proof fn introducing_keeps_secrets(
  town: Town,
  games: (Game, Game),
  reader: Reader,
  now: MonotonicTime,
) {
  require game.look_alike(games.0, games.1, reader.color)
  require will_play_as(town, reader)
  claim if begun(town, games.0, now) returns here and begun(town, games.1, now) returns there {
    step_alike(here, there, reader)
  }

  if names_by_color(town.members) returns names
      and computers_by_color(town.members) returns computers
      and with_colors(town.members) returns members {
    (current, twin) =
      (Survey(games.0, names, computers, now), Survey(games.1, names, computers, now))
    prove every member in members { is_told_apart(member.client(), member.color, reader) }
    if current.introduction() returns first and twin.introduction() returns second {
      announcing_keeps_secrets(
        Town { members, survey: current },
        Town { members, survey: twin },
        (first, second),
        reader,
        now,
      )
    }
  }
}

// The step for `leaving_keeps_secrets`, in the case where the leaver had a seat and a person stays.
proof fn announcing_a_departure_keeps_secrets(
  one: Town,
  other: Town,
  reader: Reader,
  atlas: Atlas,
  client: ClientId,
  now: MonotonicTime,
) {
  require look_alike(one, other, reader)
  claim if one.survey is some(current)
      and other.survey is some(twin)
      and position_of(one.members, client) returns at
      and one.standing(one.members[at].color) is :seated(color)
      and without(one, client) returns members
      and has_person(members)
      and survey.retired(current, atlas, color, now) returns first
      and survey.retired(twin, atlas, color, now) returns second
      and announced(Town { members, survey: first.survey }, first.notices, now) returns here
      and announced(Town { members, survey: second.survey }, second.notices, now) returns there {
    step_alike(here, there, reader)
  }

  if one.survey is some(current)
      and other.survey is some(twin)
      and position_of(one.members, client) returns at
      and one.standing(one.members[at].color) is :seated(color)
      and without(one, client) returns members
      and has_person(members) {
    survey.retiring_keeps_secrets(current, twin, reader.color, atlas, color, now)
    if survey.retired(current, atlas, color, now) returns first
        and survey.retired(twin, atlas, color, now) returns second {
      announcing_keeps_secrets(
        Town { members, survey: first.survey },
        Town { members, survey: second.survey },
        (first.notices, second.notices),
        reader,
        now,
      )
    }
  }
}

// The step for `hurrying_keeps_secrets`.
proof fn timing_out_keeps_secrets(
  one: Town,
  other: Town,
  reader: Reader,
  atlas: Atlas,
  move_time: Duration,
  now: MonotonicTime,
) {
  require look_alike(one, other, reader)
  claim if hurried(one, atlas, move_time, now) returns here
      and hurried(other, atlas, move_time, now) returns there {
    step_alike(here, there, reader)
  }

  if one.survey is some(current) and other.survey is some(twin) {
    survey.hurrying_keeps_secrets(current, twin, reader.color, atlas, move_time, now)
    if survey.hurried(current, atlas, move_time, now) returns first
        and survey.hurried(twin, atlas, move_time, now) returns second {
      announcing_keeps_secrets(
        Town { ..one, survey: first.survey },
        Town { ..other, survey: second.survey },
        (first.notices, second.notices),
        reader,
        now,
      )
    }
  }
}

// The step for `moving_keeps_secrets` and `a_computers_move_keeps_secrets`.
proof fn playing_keeps_secrets(
  one: Town,
  other: Town,
  reader: Reader,
  atlas: Atlas,
  player: Color?,
  moves: (Move, Move),
  now: MonotonicTime,
) {
  require look_alike(one, other, reader)
  require moves.0 == moves.1
    or ((player is none or player != reader.color) and moves is (:pour(_), :pour(_)))
  claim if played(one, atlas, player, moves.0, now) returns here
      and played(other, atlas, player, moves.1, now) returns there {
    (tells_apart(moves.0, one, other) and (here.outcome, there.outcome) is (:sent(_), :sent(_)))
      or step_alike(here, there, reader)
  }

  if one.survey is some(current)
      and other.survey is some(twin)
      and one.standing(player) is :seated(color) {
    survey.playing_keeps_secrets(current, twin, reader.color, atlas, color, moves, now)
    if survey.played(current, atlas, color, moves.0, now) returns first
        and survey.played(twin, atlas, color, moves.1, now) returns second
        and first.refusal is none
        and not tells_apart(moves.0, one, other) {
      announcing_keeps_secrets(
        Town { ..one, survey: first.survey },
        Town { ..other, survey: second.survey },
        (first.notices, second.notices),
        reader,
        now,
      )
    }
  }
}
