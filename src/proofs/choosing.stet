// Carries the claims on a computer's choice over to the game that it's made in. Nothing calls this
// code.
part of survey

// The rule Computers in NOTES.md. A refused move would leave the game waiting.
pub fn a_computers_move_is_accepted(
  edit survey: Survey,
  atlas: Atlas,
  luck: Int,
  now: MonotonicTime,
) fails Refusal {
  claim succeeds

  situation = survey.situation() else return
  _ = survey.play(atlas, situation.color, situation.choose(atlas, luck), now)
}

pub proof fn a_novice_is_never_wrong(survey: Survey, atlas: Atlas, luck: Int) {
  claim if survey.situation() returns some(situation)
      and situation.skill == :novice
      and situation.choose(atlas, luck) returns :stake(route, _) {
    game.is_real(survey.game, route)
  }

  if survey.computer_due() is some(color) { game.own_pours_are_accounted_for(survey.game, color) }
}
