import random
import ./evidence
import ./game { Game, Opening }
import ./sample_games { Habits, abandon, careless_game, random_drains }
import ./samples { is_on_path, ready_atlas, sample_network }

fn Game.proved_for(self, reader: Color?) -> List<Link> {
  pours = if reader is some(color) { @pours_of(color) } else { [] }
  proved_links(ready_atlas, @board, reader, pours)
}

const abbey_to_baker = Link { from: :abbey, to: :baker }

test "a rival's dye proves a link to others only once they can tell where it ran" {
  var game = Game(sample_network(), [], [:red, :blue])
  game.pass(:red)
  game.pour(:blue, :abbey)
  _ = game.open(:red, :elder)
  expect game.proved_for(:blue) == [abbey_to_baker]
  expect game.proved_for(:red) == [] and game.proved_for(none) == []

  // Now everyone knows that blue was in Abbey, and didn't go on to Elder.
  _ = game.open(:blue, :abbey)
  for reader in [Color.red, :blue] { expect game.proved_for(reader) == [abbey_to_baker] }
  expect game.proved_for(none) == [abbey_to_baker]
}

test "a color isn't matched with another day's opening" {
  var game = Game(sample_network(), [], [:red])
  game.pour(:red, :abbey)
  _ = game.open(:red, :abbey)
  while game.board.turns.day == 1 { game.pass(:red) }
  game.pour(:red, :ivy)
  _ = game.open(:red, :baker)
  expect game.proved_for(:red) == [] and game.proved_for(none) == []
}

// `source` is none if the color wasn't poured that day.
fn would_show(network: Network, color: Color, source: Street?, openings: [Opening]) -> Bool {
  openings.all(opening => {
    opening.colors.has(color)
      == (source is some(from) and is_on_path(network, from, opening.street))
  })
}

// Tries each network, with each way that the reader's rivals could have poured.
fn modeled_links(game: Game, reader: Color?) -> List<Link> {
  var possible = ready_atlas.networks.filter(network => game.board.settlements.all(each => {
    is_on_path(network, each.finding.route.from, each.finding.route.through) == each.finding.is_true
  }))

  for day in 1..=4 {
    openings = game.board.openings.filter(opening => opening.day == day)
    for color in Color.all {
      var sources: List<Street?> = [none]
      for street in Street.all { sources.push(street) }
      if color == reader {
        sources = [game.pours_of(color).first_where(pour => pour.day == day)?.street]
      }

      possible.retain(
        network => sources.any(source => would_show(network, color, source, openings))
      )
    }
  }

  Street.all
    .flat_map(from => Street.all.map(to => Link { from, to }))
    .filter(link => possible.all(network => network.next(link.from) == link.to))
}

// The links that the report would call proved, if everyone left now.
fn reported_links(take game: Game) -> List<Link> {
  secrets = abandon(edit game)
  evidence.explain(ready_atlas, game.board, secrets)
    .filter(each => each.support is :proved(_))
    .map(each => each.link)
}

const habits = Habits { leaves: 0.01, passes: 0.1, opens: 0.85 }

test "at any point, a reader gets just the links that they could prove, and the report has them all" (
  seed: u32,
) {
  set_time_limit(120s)
  var rng = random.new(seed)
  players = rng.between(1, 6)
  moves = rng.below(20 * players)
  drains = random_drains(edit rng)
  game = careless_game(edit rng, drains, players, habits, moves)
  reader = Color.all[..players].get(rng.below(players + 1))

  (links, reported) = (game.proved_for(reader), reported_links(game))
  expect links == modeled_links(game, reader)
  expect links.all(link => reported.has(link))
}

test "someone who plays alone gets just the links that the report calls proved" (seed: u32) {
  set_time_limit(120s)
  var rng = random.new(seed)
  drains = random_drains(edit rng)
  game = careless_game(edit rng, drains, 1, habits, 19)
  expect game.proved_for(:red) == reported_links(game)
}
