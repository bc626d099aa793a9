// Proves that a game's words keep its secrets, by comparing two games that differ only in those.
// It's the bottom layer of the proof in town.stet. Nothing calls this code.
part of survey

pub spec fn look_alike(one: Survey, other: Survey, reader: Color?) -> Bool {
  game.look_alike(one.game, other.game, reader)
    and identical(one.names, other.names)
    and identical(one.computers, other.computers)
    and one.asked_at == other.asked_at
    and identical(one.misses, other.misses)
}

// Whether the notices differ only in what's addressed to someone else.
pub spec fn read_alike(one: [Notice], other: [Notice], reader: Color?) -> Bool {
  one.size == other.size and every at, notice in one {
    notice == other[at]
      or (notice is :to_one(color, _)
        and other[at] is :to_one(same, _)
        and color == same
        and color != reader)
  }
}

// Whether an opening shows the same colors in both games, or a claim gets the same verdict.
pub spec fn turns_out_alike(one: Survey, other: Survey, move: Move) -> Bool {
  match move {
    :open(street) => game.show_same_colors(one.game, other.game, street)
    :stake(route, _) => game.give_same_verdict(one.game, other.game, route)
    :pour(_) | :pass => true
  }
}

pub proof fn answers_keep_secrets(
  one: Survey,
  other: Survey,
  reader: Color?,
  atlas: Atlas,
  question: Question,
) {
  require look_alike(one, other, reader)
  claim if one.answer(atlas, reader, question) returns here
      and other.answer(atlas, reader, question) returns there {
    here == there
  }
}

// A claim can't call a method that edits, so these run one on a copy.
pub data Step { survey: Survey, notices: List<Notice> = [], refusal: Refusal? = none }

pub fn played(
  take survey: Survey,
  atlas: Atlas,
  color: Color,
  move: Move,
  now: MonotonicTime,
) -> Step {
  notices = survey.play(atlas, color, move, now) catch refusal { return Step { survey, refusal } }
  Step { survey, notices }
}

pub fn retired(take survey: Survey, atlas: Atlas, color: Color, now: MonotonicTime) -> Step {
  notices = survey.retire(atlas, color, now)
  Step { survey, notices }
}

pub fn hurried(take survey: Survey, atlas: Atlas, move_time: Duration, now: MonotonicTime) -> Step {
  notices = survey.hurry(atlas, move_time, now)
  Step { survey, notices }
}

pub spec fn go_alike(one: Step, other: Step, reader: Color?) -> Bool {
  look_alike(one.survey, other.survey, reader)
    and (one.survey.is_over() or read_alike(one.notices, other.notices, reader))
}

// An inspector goes out of the game.
pub proof fn retiring_keeps_secrets(
  one: Survey,
  other: Survey,
  reader: Color?,
  atlas: Atlas,
  color: Color,
  now: MonotonicTime,
) {
  require look_alike(one, other, reader)
  claim if retired(one, atlas, color, now) returns here
      and retired(other, atlas, color, now) returns there {
    go_alike(here, there, reader)
  }
}

pub proof fn hurrying_keeps_secrets(
  one: Survey,
  other: Survey,
  reader: Color?,
  atlas: Atlas,
  move_time: Duration,
  now: MonotonicTime,
) {
  require look_alike(one, other, reader)
  claim if hurried(one, atlas, move_time, now) returns here
      and hurried(other, atlas, move_time, now) returns there {
    go_alike(here, there, reader)
  }
}

// Anyone but the reader may pour in a different street in each game, and the reader is left with
// the same board and the same pours of their own in both.
pub proof fn playing_keeps_secrets(
  one: Survey,
  other: Survey,
  reader: Color?,
  atlas: Atlas,
  color: Color,
  moves: (Move, Move),
  now: MonotonicTime,
) {
  require look_alike(one, other, reader)
  require moves.0 == moves.1 or (color != reader and moves is (:pour(_), :pour(_)))

  claim if played(one, atlas, color, moves.0, now) returns here
      and played(other, atlas, color, moves.1, now) returns there {
    here.refusal == there.refusal
      and if here.refusal is not none or turns_out_alike(one, other, moves.0) {
        go_alike(here, there, reader)
      }
  } by {
    cases moves.0
  }

  if played(one, atlas, color, moves.0, now) returns here
      and played(other, atlas, color, moves.1, now) returns there {
    prove here.refusal == there.refusal by { cases moves.0 }
    if here.refusal is none and turns_out_alike(one, other, moves.0) {
      prove game.look_alike(here.survey.game, there.survey.game, reader) by { cases moves.0 }
      prove look_alike(here.survey, there.survey, reader) by { cases moves.0 }
    }
  }
}
