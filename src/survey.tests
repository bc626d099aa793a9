import random
import ./game { Board, Pour }
import ./network { Network }
import ./samples { ready_atlas, sample_network }
import ./street { Street }

// Ann is blue, between two computers.
fn between_computers(now: MonotonicTime) -> Survey {
  names = Names.of_pairs([(:red, "yan"), (:blue, "ann"), (:green, "zed")])
  computers = Computers.of_pairs([(:red, :novice), (:green, :expert)])
  Survey(Game(sample_network(), [], [:red, :blue, :green]), names, computers, now)
}

test "a computer that's kept waiting never runs out of time, and doesn't shield a late person" {
  dawn = Clock.monotonic()
  var survey = between_computers(dawn)
  expect survey.hurry(ready_atlas, 1s, dawn + 1s) == [:to_all("ann (blue) runs out of time.")]
  expect survey.hurry(ready_atlas, 1s, dawn + 9h) == []

  for color in [Color.red, :green] {
    _ = survey.play(ready_atlas, color, :pour(:abbey), dawn + 9h)
  }

  expect survey.hurry(ready_atlas, 1s, dawn + 18h) == [] and survey.computer_due() == :red
}

test "a person's time starts when the computer has moved, however long that took" {
  dawn = Clock.monotonic()
  var survey = between_computers(dawn)
  for color in [Color.red, :blue, :green] { _ = survey.play(ready_atlas, color, :pass, dawn) }

  _ = survey.play(ready_atlas, :red, :pass, dawn + 1h)
  expect survey.late_person(1s, dawn + 1h + 999ms) is none
  expect survey.late_person(1s, dawn + 1h + 1s) == :blue
}

// Ann is red, and pours in these streets on the four days. She opens at random, and zed is blue.
// Returns the game as it ended, and zed's moves.
fn play_against(skill: Skill, drains: Network, pours: [Street], seed: Int) -> (Game, List<Move>) {
  now = Clock.monotonic()
  var survey = Survey(
    Game(drains, [:king], [:red, :blue]),
    Names.of_pairs([(:red, "ann"), (:blue, "zed")]),
    Computers.of_pairs([(:blue, skill)]),
    now,
  )

  var luck = random.new(seed), moves = List<Move>()
  while not survey.is_over() {
    turns = survey.game.board.turns
    (color, move) = if survey.situation() is some(situation) {
      (Color.blue, situation.choose(ready_atlas, luck.below(1 << 60)))
    } else if turns.phase == :dawn {
      (Color.red, Move.pour(pours[turns.day - 1]))
    } else {
      (Color.red, if luck.chance(0.3) { Move.open(Street.all[luck.below(16)]) } else { Move.pass })
    }

    if color == :blue { moves.push(move) }
    _ = survey.play(ready_atlas, color, move, now) catch _ { panic("every move is allowed") }
  }

  (survey.game, moves)
}

// Where ann could have poured each day, in these drains, for all that was seen to be the same. Her
// real pour is the last resort.
fn other_pours(game: Game, drains: Network) -> List<Street>? {
  board = game.board
  fits = (board.findings().all(finding => finding.is_true_of(drains))
    and game.pours_of(:blue).all(pour => explains(board, drains, pour)))
  if not fits { return none }

  var streets = List<Street>()
  for pour in game.pours_of(:red) {
    streets.push(
      try Street.all
        .filter(street => explains(board, drains, Pour { ..pour, street }))
        .min_by(street => street == pour.street)
    )
  }

  streets
}

fn explains(board: Board, drains: Network, pour: Pour) -> Bool {
  board.openings.all(opening => {
    opening.day != pour.day
      or opening.colors.has(pour.color) == drains.drains_through(pour.street, opening.street)
  })
}

// One game is played, and then a second in other drains that would show all the same things.
test "with the same luck, a computer plays alike in any drains and pours that look alike" (
  seed: u32,
  skill: Skill,
) {
  set_time_limit(120s)
  var rng = random.new(seed)
  at = rng.below(100_352)
  pours = rng.sample(Street.all, 4)
  (first, moves) = play_against(skill, ready_atlas.networks[at], pours, seed)

  // The real drains come last, and are used only if the game left no others.
  for step in 1..=100_352 {
    drains = ready_atlas.networks[(at + step * 7919) % 100_352]
    elsewhere = other_pours(first, drains) else continue
    (second, same_moves) = play_against(skill, drains, elsewhere, seed)
    expect same_moves == moves and second.board == first.board
    return
  }

  panic("the real drains fit")
}
