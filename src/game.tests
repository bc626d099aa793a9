import ./samples { ready_atlas, sample_network, sample_pipes }

// It's 08:00 on the first day. Red is in Abbey's drain and blue is in Dyers', and King is busy.
fn first_morning() -> Game {
  var game = Game(sample_network(), [:king], [:red, :blue])
  game.pour(:blue, :dyers) catch _ { panic("anyone may pour first") }
  game.pour(:red, :abbey) catch _ { panic("red has yet to pour") }
  game
}

fn Game.pass_until(edit self, day: Day, phase: turns.Phase) {
  while (@board.turns.day, @board.turns.phase) != (day, phase) { @pass(@board.turns.due()[0]) }
}

test "dye shows where it was poured and downstream, and nowhere else" {
  var game = first_morning()
  expect game.open(:red, :abbey).colors == [:red]
  expect game.open(:blue, :cable).colors == [:blue]
  expect game.open(:red, :grove).colors == [:red, :blue]
  expect game.open(:blue, :elder).colors == []
  expect game.open(:red, :nettle).colors == []
}

test "yesterday's dye has washed away" {
  var game = first_morning()
  game.pass_until(2, :dawn)
  game.pour(:red, :ivy)
  game.pass(:blue)
  expect game.open(:blue, :grove).colors == []
  expect game.open(:red, :outfall).colors == [:red]
}

test "only a busy street in rush hour costs more" {
  var game = first_morning()
  hour = each(Hour.all)
  game.pass_until(1, :working(hour))
  expect game.open(:red, :king).fee == if hour.clock is "08:00" | "17:00" { 5 } else { 1 }
  expect game.open(:blue, :lamb).fee == 1
}

test "nobody opens what they can't pay for, and each day brings a new budget" {
  var game = first_morning()
  _ = game.stake(ready_atlas, :red, route(:outfall, :king), 10)
  game.pass(:blue)
  _ = game.stake(ready_atlas, :red, route(:outfall, :king), 5)
  game.pass(:blue)
  _ = game.open(:red, :king)
  game.pass(:blue)

  expect game.board.purse(:red) == 4
  expect game.open(:red, :king) fails :too_poor(5)
  game.pass_until(2, :dawn)
  expect (game.board.purse(:red), game.board.purse(:blue)) == (24, 40)
}

test "the budget also comes when a day ends because someone left" {
  var game = first_morning()
  game.pass_until(1, :working(:five))
  game.pass(:red)
  game.retire(:blue)
  expect (game.board.purse(:red), game.board.purse(:blue)) == (40, 20)
}

test "moves come in their proper order" {
  var game = Game(sample_network(), [], [:red, :blue])
  expect game.open(:red, :king) fails :pour_first
  game.pour(:red, :abbey)
  expect game.pour(:red, :baker) fails :not_your_move
  expect game.pour(:green, :baker) fails :not_your_move
  game.pour(:blue, :abbey)
  expect game.pour(:red, :baker) fails :not_dawn
  expect game.open(:blue, :king) fails :not_your_move
  expect game.pass(:blue) fails :not_your_move
}

fn route(from: Street, through: Street) -> Route { Route { from, through } }

test "a right claim wins at the odds, and a wrong one loses its stake" {
  var game = first_morning()
  prize = game.board.odds(ready_atlas, route(:abbey, :grove)).prize(10)
  expect prize > 10
  expect game.stake(ready_atlas, :red, route(:abbey, :grove), 10).finding.is_true
  expect not game.stake(ready_atlas, :blue, route(:grove, :abbey), 7).finding.is_true
  expect (game.board.purse(:red), game.board.purse(:blue)) == (20 + prize, 13)
  expect game.board.winners() == [:red]
}

test "a claim that follows from a rival's claims earns nothing, and still takes the turn" {
  var game = first_morning()
  for each_route in [route(:abbey, :forge), route(:forge, :king)] {
    expect game.stake(ready_atlas, :red, each_route, 1).finding.is_true
    expect game.stake(ready_atlas, :blue, each_route, 10).gain() == 0
  }

  game.pass(:red)
  expect game.stake(ready_atlas, :blue, route(:abbey, :king), 10).gain() == 0
  expect game.board.purse(:blue) == 20 and game.board.turns.due() == [:red]
}

test "a stake needs a turn, and the coins to cover it" {
  var game = first_morning()
  expect game.stake(ready_atlas, :blue, route(:abbey, :elder), 1) fails :not_your_move
  for _ in 0..2 {
    _ = game.stake(ready_atlas, :red, route(:abbey, :elder), 10)
    game.pass(:blue)
  }

  expect game.stake(ready_atlas, :red, route(:abbey, :baker), 1) fails :too_poor(1)
}

// Whoever's turn is next stakes a coin on the route.
fn Game.stake_one(edit self, route: Route) {
  while @board.turns.phase == :dawn { @pass(@board.turns.due()[0]) }
  _ = @stake(ready_atlas, @board.turns.due()[0], route, 1)
}

// Claims the sample town's links. In that town every right claim then follows, but the players
// can't know it, since a street such as Pump might still run round by Lamb.
fn claim_sample_links(drains: Network) -> Game {
  var game = Game(drains, [], [:red, :blue])
  for street in Street.all {
    if sample_network().next(street) is some(next) { game.stake_one(route(street, next)) }
  }

  game
}

test "whether the game goes on doesn't give away the last link" {
  var pipes = sample_pipes()
  pipes[Int(Street.pump)] = :lamb
  straight = claim_sample_links(sample_network())
  round = claim_sample_links(Network.of(pipes) else panic("it's still a tree"))
  expect straight.board.findings() == round.board.findings()
  expect straight.board.turns == round.board.turns
}

test "the game ends as soon as the settled claims leave one network" {
  drains = sample_network()
  var game = claim_sample_links(drains)
  for from in Street.all {
    for through in from.neighbors() {
      odds = game.board.odds(ready_atlas, route(from, through))
      if odds.in_favor > 0 and odds.against > 0 { game.stake_one(route(from, through)) }
    }
  }

  expect game.board.turns.phase == :over and game.board.turns.day == 3
  for from in Street.all {
    for through in Street.all.filter(street => drains.drains_through(from, street)) {
      expect game.board.odds(ready_atlas, route(from, through)).against == 0
    }
  }
}

test "a tie is shared, and someone who left can't win" {
  var game = first_morning()
  expect game.board.winners() == [:red, :blue]
  _ = game.open(:red, :abbey)
  game.retire(:blue)
  expect game.board.winners() == [:red]
}

// In 4,000 games a route's share strays by 0.8 points or less on average, so 4 is a wide margin.
test "each route is in as many generated towns as the odds say" {
  games = List.filled_by(4000, _ => Game.generate(ready_atlas, [:red]))
  for from in Street.all {
    for through in from.neighbors() {
      drawn = games.count(game => game.drains.drains_through(from, through))
      odds = Odds.of(ready_atlas, [], route(from, through))
      expect (100 * drawn / 4000 - 100 * odds.in_favor / 100_352).abs() <= 4
    }
  }

  expect Set.of(games.map(game => game.drains.pipes)).size > 3800
  expect games.all(game => game.board.busy.size == 6 and not game.board.busy.has(:outfall))
  expect Set.of(games.flat_map(game => game.board.busy)).size == 15
}
