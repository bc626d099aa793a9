// Carries the claim on the proved links over to the game that they're drawn for. Nothing calls this
// code.
part of survey

// The rule Arrows in NOTES.md.
pub proof fn an_arrow_is_never_wrong(survey: Survey, atlas: Atlas, reader: Color?) {
  claim if survey.proved_links(atlas, reader) returns links {
    every link in links { game.is_real_link(survey.game, link) }
  }

  if survey.own_pours(reader) returns pours {
    game.real_drains_are_possible(survey.game, reader, pours)
  }
}
