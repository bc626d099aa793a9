import random
import ./game { Game }
import ./sample_games { Habits, abandon, careless_game, random_drains }
import ./samples { is_on_path, ready_atlas, sample_network }

fn routes(clues: [Clue]) -> List<(Street, Street, Bool)> {
  clues.map(clue => (clue.finding.route.from, clue.finding.route.through, clue.finding.is_true))
}

test "a link is proved, supported or untested" {
  var game = Game(sample_network(), [], [:red])
  game.pour(:red, :abbey)
  for street in [Street.elder, :grove, :grove, :outfall] { _ = game.open(:red, street) }
  expect game.reveal() is none

  secrets = abandon(edit game)
  evidence = explain(ready_atlas, game.board, secrets)
  expect evidence.size == 15

  // Abbey's dye missed Elder, and Baker is its only other way out.
  abbey = evidence[Int(Street.abbey)]
  expect abbey.link == Link { from: :abbey, to: :baker }
  expect abbey.support is :proved(clues) and routes(clues) == [(:abbey, :elder, false)]

  expect evidence[Int(Street.forge)].support is :likely(odds, crossed)
    and odds.against > 0
    and routes(crossed) == [(:abbey, :grove, true), (:abbey, :outfall, true)]
  expect evidence[Int(Street.ivy)].support is :likely(_, [])
}

test "a settled claim is evidence too, and dye isn't matched with another day's opening" {
  var game = Game(sample_network(), [], [:red])
  game.pour(:red, :abbey)
  _ = game.stake(ready_atlas, :red, Route { from: :dyers, through: :high }, 1)
  while game.board.turns.day == 1 { game.pass(:red) }
  game.pour(:red, :ivy)
  _ = game.open(:red, :grove)

  secrets = abandon(edit game)
  expect routes(gather_clues(game.board, secrets.pours))
    == [(:ivy, :grove, false), (:dyers, :high, false)]
  expect explain(ready_atlas, game.board, secrets)[Int(Street.dyers)].support
    is :proved([Clue { source: :claim(_), .. }])
}

// These share nothing with the code that they check.
fn is_true_in(network: Network, clue: Clue) -> Bool {
  is_on_path(network, clue.finding.route.from, clue.finding.route.through) == clue.finding.is_true
}

fn forces(clues: [Clue], link: Link) -> Bool {
  ready_atlas.networks.all(network => {
    network.next(link.from) == link.to or clues.any(clue => not is_true_in(network, clue))
  })
}

test "in a random game every clue is true, and every proof is sound with nothing to spare" {
  set_time_limit(120s)
  var rng = random.new(each(0..6))
  drains = random_drains(edit rng)
  players = rng.between(2, 6)
  game = careless_game(edit rng, drains, players, Habits { opens: 0.9 }, moves: 20 * players)
  secrets = game.reveal() else panic("every move has been made")
  all_clues = gather_clues(game.board, secrets.pours)
  expect all_clues.all(clue => is_true_in(drains, clue))

  for evidence in explain(ready_atlas, game.board, secrets) {
    link = evidence.link
    expect drains.next(link.from) == link.to
    match evidence.support {
      :proved(clues) => {
        expect clues.all(clue => all_clues.has(clue)) and forces(clues, link)
        for spared in clues {
          expect not forces(clues.filter(clue => clue != spared), link)
        }
      }
      :likely(odds, _) => expect odds.in_favor > 0 and not forces(all_clues, link)
    }
  }
}
