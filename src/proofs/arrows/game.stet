// What survey.stet, beside this, needs of a game's private fields.
part of game

pub spec fn is_real_link(game: Game, link: Link) -> Bool { link.is_in(game.drains) }

// Every color that was seen came from somewhere in the real drains.
pub proof fn real_drains_are_possible(game: Game, reader: Color?, own_pours: [Pour]) {
  require every pour in own_pours { game.pours.has(pour) }
  claim deduction.is_possible(game.drains, game.board, reader, own_pours)
}
