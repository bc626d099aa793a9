// The terms for comparing two games, which need the private fields.
part of game

// Whether two games look the same to a reader, who has no color if they joined during the game. The
// drains and everyone else's pours may differ in any way.
pub spec fn look_alike(one: Game, other: Game, reader: Color?) -> Bool {
  identical(one.board, other.board)
    and one.pours.filter(pour => pour.color == reader)
      == other.pours.filter(pour => pour.color == reader)
}

pub spec fn show_same_colors(one: Game, other: Game, street: Street) -> Bool {
  one.colors_at(street) == other.colors_at(street)
}

pub spec fn give_same_verdict(one: Game, other: Game, route: Route) -> Bool {
  flows(one.drains, route.from, route.through) == flows(other.drains, route.from, route.through)
}

// Two games that draw the same busy streets begin alike, whatever their drains.
pub proof fn new_games_look_alike(
  drains: (Network, Network),
  busy: [Street],
  colors: [Color],
  reader: Color?,
) {
  require not colors.is_empty()
  claim if Game(drains.0, busy, colors) returns one and Game(drains.1, busy, colors) returns other {
    look_alike(one, other, reader)
  }
}
