// What survey.stet, beside this, needs of a game's private fields.
part of game

pub spec fn is_real(game: Game, route: Route) -> Bool {
  flows(game.drains, route.from, route.through)
}

// What one inspector knows is true of the real drains.
pub proof fn own_pours_are_accounted_for(game: Game, color: Color) {
  claim if game.pours_of(color) returns pours {
    accounts_for(Secrets { drains: game.drains, pours }, game.board)
  }
}
