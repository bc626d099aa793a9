// Ways to play and end a game, which tests in several modules use.
import random
import ./command { Move }
import ./game { Game, Secrets }
import ./network { Network }
import ./odds { Route }
import ./samples { ready_atlas }
import ./street { Street }
import ./turns { Color }

pub fn play(edit game: Game, color: Color, move: Move) {
  match move {
    :pour(street) => game.pour(color, street)
    :open(street) => { _ = game.open(color, street) }
    :stake(route, stake) => { _ = game.stake(ready_atlas, color, route, stake) }
    :pass => game.pass(color)
  }
}

pub fn random_drains(edit rng: random.Rng) -> Network { ready_atlas.networks[rng.below(100_352)] }

// The chances that a careless player leaves, or else passes, or else opens in place of claiming.
pub data Habits { leaves: F64 = 0.0, passes: F64 = 0.0, opens: F64 }

// The player has to be due. The move is often no use to them, and they pass if they can't pay for
// it.
pub fn move_carelessly(edit game: Game, edit rng: random.Rng, color: Color, habits: Habits) {
  if rng.chance(habits.leaves) { return game.retire(color) }

  (street, other) = (Street.all[rng.below(16)], Street.all[rng.below(16)])
  move: Move = if rng.chance(habits.passes) {
    :pass
  } else if game.board.turns.phase == :dawn {
    :pour(street)
  } else if rng.chance(habits.opens) {
    :open(street)
  } else {
    :stake(Route { from: street, through: other }, 1)
  }

  play(edit game, color, move) catch :too_poor(_) { game.pass(color) }
}

// Plays with no busy streets. Stops after `moves`, if the game lasts that long.
pub fn careless_game(
  edit rng: random.Rng,
  drains: Network,
  players: Int,
  habits: Habits,
  moves: Int,
) -> Game {
  var game = Game(drains, [], Color.all[..players])
  for _ in 0..moves {
    color = game.board.turns.due().first() else break
    move_carelessly(edit game, edit rng, color, habits)
  }

  game
}

// Everyone leaves, which ends the game and reveals its secrets.
pub fn abandon(edit game: Game) -> Secrets {
  for color in Color.all { game.retire(color) }
  game.reveal() else panic("everyone has left")
}
