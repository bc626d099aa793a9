import ./game { Game }
import ./sample_games { Habits, move_carelessly, play, random_drains }
import ./samples { ready_atlas, sample_network }

fn Game.situation(self, skill: Skill, color: Color) -> Situation {
  Situation { skill, color, board: @board, pours: @pours_of(color) }
}

test "among careless rivals, a computer pours daily and wastes no move, and a novice is never wrong" (
  seed: u32,
  skill: Skill,
) {
  set_time_limit(120s)
  var rng = random.new(seed)
  colors = Color.all[..rng.between(1, 6)]
  seat = colors[rng.below(colors.size)]
  drains = random_drains(edit rng)
  var game = Game(drains, rng.sample(Street.all, 6), colors)
  while game.board.turns.due().first() is some(color) {
    if color != seat {
      move_carelessly(edit game, edit rng, color, Habits { passes: 0.15, opens: 0.6 })
      continue
    }

    move = game.situation(skill, seat).choose(ready_atlas, rng.below(1 << 60))
    expect (move is :pour(_)) == (game.board.turns.phase == :dawn)
    for opening in game.board.openings {
      expect opening.day != game.board.turns.day or move != :open(opening.street)
    }

    play(edit game, seat, move)
  }

  for settlement in game.board.settlements.filter(each => each.by == seat) {
    expect settlement.odds.in_favor > 0 and settlement.odds.prize(settlement.stake) >= 1
    expect settlement.finding.is_true or skill == :expert
  }
}

// It's 08:00 on the first day, in the sample town with no busy streets, and red is due.
fn morning(red: Street, blue: Street) -> Game {
  var game = Game(sample_network(), [], [:red, :blue])
  game.pour(:red, red) catch _ { panic("it's dawn") }
  game.pour(:blue, blue) catch _ { panic("it's dawn") }
  game
}

test "a novice claims what a rival's opening shows of its dye, unless the rival claims it first" {
  var game = morning(red: :jetty, blue: :pump)
  game.pass(:red)
  _ = game.open(:blue, :ivy)
  route = Route { from: :jetty, through: :ivy }
  expect game.situation(:novice, :red).choose(ready_atlas, 0) == :stake(route, 5)

  game.pass(:red)
  _ = game.stake(ready_atlas, :blue, route, 1)
  expect game.situation(:novice, :red).choose(ready_atlas, 0) is :open(_)
}

test "a computer stakes no more than it has, and passes when it has nothing" {
  var game = morning(red: :jetty, blue: :pump)
  coins = each(0, 3)
  for stake in [10, 10 - coins] {
    _ = game.stake(ready_atlas, :red, Route { from: :outfall, through: :king }, stake)
    _ = game.open(:blue, :ivy)
  }

  move = game.situation(each(Skill.all), :red).choose(ready_atlas, 0)
  expect if coins == 0 { move == :pass } else { move is :open(_) | :stake(_, 3) }
  play(edit game, :red, move)
}

// Red's own dye is in the Outfall, where it shows nothing of the drains.
test "an expert takes a risk on a rival's color, and a novice doesn't" {
  var game = morning(red: :outfall, blue: :jetty)
  expect game.situation(each(Skill.all), :red).choose(ready_atlas, 0) == :pass

  _ = game.open(:red, :jetty)
  _ = game.open(:blue, :ivy)
  expect game.situation(:novice, :red).choose(ready_atlas, 0) == :pass

  // The two streets are on one path, but nothing says which is upstream.
  expect game.situation(:expert, :red).choose(ready_atlas, 0) is :stake(route, 10)
    and (route.from, route.through) is (:jetty, :ivy) | (:ivy, :jetty)
}

test "no street gets over a quarter of a computer's first pours" {
  dawn = Game(sample_network(), [], [:red]).situation(each(Skill.all), :red)
  pours = List.filled_by(200, luck => dawn.choose(ready_atlas, luck))
  expect Street.all.all(street => pours.count(move => move == :pour(street)) <= 50)
}
