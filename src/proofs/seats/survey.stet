// Proves the rule Seats in NOTES.md for a game: an inspector is out only by going, or by missing
// three moves in a row. The claims that use `keeps_seat` carry that over to a town.
//
// Nothing calls this code. These claims aren't on Survey's own methods, because the secrecy proofs
// would then be unable to look inside them.
part of survey

pub spec fn has_seat(survey: Survey, color: Color) -> Bool {
  survey.game.board.turns.playing.has(color)
}

// How many moves the inspector has missed since they last made one.
spec fn misses_of(survey: Survey, color: Color) -> Int { survey.misses.get(color) else 0 }

// Whether the inspector is the first person among those who are due, and has had all their time.
spec fn runs_out(survey: Survey, color: Color, move_time: Duration, now: MonotonicTime) -> Bool {
  turns = survey.game.board.turns
  turns.waiting.first_where(each => not survey.computers.has(each)) == color
    and turns.is_due(color)
    and now - survey.asked_at >= move_time
}

pub spec fn misses_third(
  survey: Survey,
  color: Color,
  move_time: Duration,
  now: MonotonicTime,
) -> Bool {
  runs_out(survey, color, move_time, now) and misses_of(survey, color) == 2
}

pub fn everyone_starts_with_no_misses(
  game: Game,
  names: Names,
  computers: Computers,
  now: MonotonicTime,
) -> Survey {
  claim every color: Color {
    has_seat(result, color) == game.board.turns.playing.has(color) and misses_of(result, color) == 0
  }

  Survey(game, names, computers, now)
}

pub fn a_move_puts_nobody_out(
  edit survey: Survey,
  atlas: Atlas,
  mover: Color,
  move: Move,
  now: MonotonicTime,
) fails Refusal {
  claim every color: Color { has_seat(survey, color) == has_seat(old survey, color) }

  // A move that's accepted clears the mover's misses, and nobody else's.
  claim every color: Color {
    misses_of(survey, color)
      == if succeeds and color == mover { 0 } else { misses_of(old survey, color) }
  }

  _ = survey.play(atlas, mover, move, now)
}

pub fn a_departure_puts_out_just_the_leaver(
  edit survey: Survey,
  atlas: Atlas,
  leaver: Color,
  now: MonotonicTime,
) {
  claim every color: Color {
    has_seat(survey, color) == (has_seat(old survey, color) and color != leaver)
      and misses_of(survey, color) == misses_of(old survey, color)
  }

  _ = survey.retire(atlas, leaver, now)
}

pub fn a_timeout_puts_out_just_at_the_third_miss(
  edit survey: Survey,
  atlas: Atlas,
  move_time: Duration,
  now: MonotonicTime,
) {
  claim every color: Color {
    has_seat(survey, color)
      == (has_seat(old survey, color) and not misses_third(old survey, color, move_time, now))
  }

  claim every color: Color {
    misses_of(survey, color)
      <= misses_of(old survey, color)
        + if runs_out(old survey, color, move_time, now) { 1 } else { 0 }
  }

  _ = survey.hurry(atlas, move_time, now)
}
