import ./game { Game }
import ./network { Network }
import ./odds { Route }
import ./sample_games { abandon }
import ./samples { ready_atlas, sample_network, sample_pipes }
import ./street { Street }

test "the report cites its clues by number, and admits what wasn't traced" {
  var game = Game(sample_network(), [], [:red, :blue])
  game.pour(:red, :abbey)
  game.pass(:blue)
  _ = game.open(:red, :elder)
  _ = game.open(:blue, :grove)
  _ = game.stake(ready_atlas, :red, Route { from: :pump, through: :lamb }, 1)

  secrets = abandon(edit game)
  names: Names = Map.of_pairs([(:red, "ann"), (:blue, "bo")])
  lines = write(names, secrets, evidence.explain(ready_atlas, game.board, secrets))
    .lines()
    .map(line => copy line)
  expect lines.has("ann (red) poured at Abbey on day 1.") and lines.has("bo (blue) poured nothing.")
  expect lines.has("  Abbey  -> Baker    proved by clue 1")
  expect lines.has("  Pump   -> Outfall  proved by clue 3")
  expect lines.any(
    line => line.starts_with("  Forge  -> Grove")
      and line.ends_with("% likely, and crossed by clue 2")
  )
  expect lines.any(
    line => line.starts_with("  Ivy    -> Market")
      and line.ends_with("nothing was traced through it")
  )
  expect lines.last_items(3) == [
    "   1. Day 1: red dye from Abbey didn't show at Elder.",
    "   2. Day 1: red dye from Abbey showed at Grove.",
    "   3. Day 1: ann (red) was wrong that Pump drains through Lamb.",
  ]
}

test "a link that isn't proved never shows as certain or impossible" {
  expect percent(Odds { in_favor: 999, against: 1 }) == "99%"
  expect percent(Odds { in_favor: 1, against: 999 }) == "under 1%"
}

// Ann has played alone until now, and passes from here on.
fn report_after_passing(take game: Game) -> List<Text> {
  while game.board.turns.phase != :over { game.pass(:red) }
  secrets = game.reveal() else panic("the game is over")
  links = evidence.explain(ready_atlas, game.board, secrets)
  write(Map.of_pairs([(:red, "ann")]), secrets, links).lines().map(line => copy line)
}

test "dye that showed at the Outfall is cited for each link that it crossed" {
  var pipes = sample_pipes()
  pipes[Int(Street.abbey)] = :elder
  var game = Game(Network.of(pipes) else panic("it's still a tree"), [], [:red])
  game.pour(:red, :abbey)
  _ = game.open(:red, :outfall)

  lines = report_after_passing(game)
  crossed = lines.filter(line => line.ends_with("% likely, and crossed by clue 1"))
  expect crossed.map(line => line.first_bytes(8).trim())
    == ["Abbey", "Elder", "Forge", "Grove", "King"]
  expect crossed[0] == "  Abbey  -> Elder    51% likely, and crossed by clue 1"
  expect lines.count(line => line.ends_with("nothing was traced through it")) == 10
  expect lines.last_items(4) == [
    "A percentage is how many of the networks that fit every opening and claim, listed or not, have that link.",
    "",
    "The clues:",
    "   1. Day 1: red dye from Abbey showed at Outfall.",
  ]
}

test "dye poured at the Outfall traces nothing, and nor does a claim that every network fits" {
  var game = Game(sample_network(), [], [:red])
  game.pour(:red, :outfall)
  _ = game.open(:red, :outfall)
  _ = game.stake(ready_atlas, :red, Route { from: :abbey, through: :outfall }, 1)

  lines = report_after_passing(game)
  expect lines.count(line => line.ends_with("nothing was traced through it")) == 15
  expect not lines.any(line => line.contains("clue"))
}
