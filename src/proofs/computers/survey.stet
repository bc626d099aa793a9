// Proves the rule Computers in NOTES.md for a game, which no computer can stall. It builds on the
// claims on Situation.choose. Nothing calls this code.
part of survey

// A refused move would leave the game waiting.
pub fn a_computers_move_is_accepted(
  edit survey: Survey,
  atlas: Atlas,
  luck: Int,
  now: MonotonicTime,
) fails Refusal {
  claim succeeds

  situation = survey.situation() else return
  _ = survey.play(atlas, situation.color, situation.choose(atlas, luck), now)
}

// However late it is, a timeout takes neither a computer's seat nor its move.
pub fn a_computer_never_runs_out_of_time(
  edit survey: Survey,
  atlas: Atlas,
  move_time: Duration,
  now: MonotonicTime,
) {
  claim before Game.pass(_, color) { not (old survey).computers.has(color) }
  claim before Game.retire(_, color) { not (old survey).computers.has(color) }

  _ = survey.hurry(atlas, move_time, now)
}

// Whoever a game is waiting for, either a computer is asked to move or a person is timed.
pub proof fn no_game_waits_for_nobody(survey: Survey, move_time: Duration, now: MonotonicTime) {
  require not survey.is_over() and now - survey.asked_at >= move_time
  claim survey.computer_due() is not none or survey.late_person(move_time, now) is not none
}

pub proof fn a_novice_is_never_wrong(survey: Survey, atlas: Atlas, luck: Int) {
  claim if survey.situation() returns some(situation)
      and situation.skill == :novice
      and situation.choose(atlas, luck) returns :stake(route, _) {
    game.is_real(survey.game, route)
  }

  if survey.computer_due() is some(color) { game.own_pours_are_accounted_for(survey.game, color) }
}
