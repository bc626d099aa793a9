import random
import ./game { Game }
import ./samples { ready_atlas, sample_network }
import ./turns { Color }

fn finish(edit game: Game) -> Secrets {
  for color in Color.all { game.retire(color) }
  game.reveal() else panic("everyone has left")
}

fn routes(clues: [Clue]) -> List<(Street, Street, Bool)> {
  clues.map(clue => (clue.finding.route.from, clue.finding.route.through, clue.finding.is_true))
}

test "a link is proved, supported or untested" {
  var game = Game(sample_network(), [], [:red])
  game.pour(:red, :abbey)
  for street in [Street.elder, :grove, :grove, :outfall] { _ = game.open(:red, street) }
  expect game.reveal() is none

  secrets = finish(edit game)
  evidence = explain(ready_atlas, game.board, secrets)
  expect evidence.size == 15

  // Abbey's dye missed Elder, and Baker is its only other way out.
  abbey = evidence[Int(Street.abbey)]
  expect abbey.link == Link { from: :abbey, to: :baker }
  expect abbey.support is :proved(clues) and routes(clues) == [(:abbey, :elder, false)]

  expect evidence[Int(Street.forge)].support is :likely(odds, crossed)
    and odds.against > 0
    and routes(crossed) == [(:abbey, :grove, true), (:abbey, :outfall, true)]
  expect evidence[Int(Street.ivy)].support is :likely(_, [])
}

test "a settled claim is evidence too, and dye isn't matched with another day's opening" {
  var game = Game(sample_network(), [], [:red])
  game.pour(:red, :abbey)
  _ = game.stake(ready_atlas, :red, Route { from: :dyers, through: :high }, 1)
  while game.board.turns.day == 1 { game.pass(:red) }
  game.pour(:red, :ivy)
  _ = game.open(:red, :grove)

  secrets = finish(edit game)
  expect routes(gather_clues(game.board, secrets.pours))
    == [(:ivy, :grove, false), (:dyers, :high, false)]
  expect explain(ready_atlas, game.board, secrets)[Int(Street.dyers)].support
    is :proved([Clue { source: :claim(_), .. }])
}

// These follow the pipes one at a time, and share nothing with the code that they check.
fn is_on_path(network: Network, from: Street, through: Street) -> Bool {
  from == through or (network.next(from) is some(next) and is_on_path(network, next, through))
}

fn is_true_in(network: Network, clue: Clue) -> Bool {
  is_on_path(network, clue.finding.route.from, clue.finding.route.through) == clue.finding.is_true
}

fn forces(clues: [Clue], link: Link) -> Bool {
  ready_atlas.networks.all(network => {
    network.next(link.from) == link.to or clues.any(clue => not is_true_in(network, clue))
  })
}

test "in a random game every clue is true, and every proof is sound with nothing to spare" {
  set_time_limit(120s)
  var rng = random.new(each(0..6))
  drains = ready_atlas.networks[rng.below(ready_atlas.networks.size)]
  var game = Game(drains, [], Color.all[..rng.between(2, 6)])
  while game.board.turns.due().first() is some(color) {
    (street, other) = (Street.all[rng.below(16)], Street.all[rng.below(16)])
    if game.board.turns.phase == :dawn {
      game.pour(color, street)
    } else if rng.chance(0.9) {
      _ = game.open(color, street)
    } else {
      _ = game.stake(ready_atlas, color, Route { from: street, through: other }, 1)
    }
  }

  secrets = finish(edit game)
  all_clues = gather_clues(game.board, secrets.pours)
  expect all_clues.all(clue => is_true_in(drains, clue))

  for evidence in explain(ready_atlas, game.board, secrets) {
    link = evidence.link
    expect drains.next(link.from) == link.to
    match evidence.support {
      :proved(clues) => {
        expect clues.all(clue => all_clues.has(clue)) and forces(clues, link)
        for spared in clues {
          expect not forces(clues.filter(clue => clue != spared), link)
        }
      }
      :likely(odds, _) => expect odds.in_favor > 0 and not forces(all_clues, link)
    }
  }
}
