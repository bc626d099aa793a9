// Proves the rule Arrows in NOTES.md: each link that `drains` finds is in the real drains. It
// builds on the claims on deduction.proved_links. That asking changes nothing is claimed by
// Town.carry_out. Nothing calls this code.
part of survey

pub proof fn an_arrow_is_never_wrong(survey: Survey, atlas: Atlas, reader: Color?) {
  claim if survey.proved_links(atlas, reader) returns links {
    every link in links { game.is_real_link(survey.game, link) }
  }

  if survey.own_pours(reader) returns pours {
    game.real_drains_are_possible(survey.game, reader, pours)
  }
}
