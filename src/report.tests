import ./atlas { Atlas }
import ./game { Game }
import ./odds { Route }
import ./samples { sample_network }

test "the report cites its clues by number, and admits what wasn't traced" {
  atlas = Atlas()
  var game = Game(sample_network(), [], [:red, :blue])
  game.pour(:red, :abbey)
  game.pass(:blue)
  _ = game.open(:red, :elder)
  _ = game.open(:blue, :grove)
  _ = game.stake(atlas, :red, Route { from: :pump, through: :lamb }, 1)
  for color in [Color.red, :blue] { game.retire(color) }

  secrets = game.reveal() else panic("everyone has left")
  names: Names = Map.of_pairs([(:red, "ann"), (:blue, "bo")])
  lines = write(names, secrets, evidence.explain(atlas, game.board, secrets))
    .lines()
    .map(line => copy line)
  expect lines.has("ann (red) poured at Abbey on day 1.") and lines.has("bo (blue) poured nothing.")
  expect lines.has("  Abbey  -> Baker    proved by clue 1")
  expect lines.has("  Pump   -> Outfall  proved by clue 3")
  expect lines.any(
    line => line.starts_with("  Forge  -> Grove")
      and line.ends_with("% likely, and crossed by clue 2")
  )
  expect lines.any(
    line => line.starts_with("  Ivy    -> Market")
      and line.ends_with("nothing was traced through it")
  )
  expect lines.last_items(3) == [
    "   1. Day 1: red dye from Abbey didn't show at Elder.",
    "   2. Day 1: red dye from Abbey showed at Grove.",
    "   3. Day 1: ann (red) was wrong that Pump drains through Lamb.",
  ]
}

test "a link that isn't proved never shows as certain or impossible" {
  expect percent(Odds { in_favor: 999, against: 1 }) == "99%"
  expect percent(Odds { in_favor: 1, against: 999 }) == "under 1%"
}
