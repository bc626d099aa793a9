import ./samples { sample_network }

// It's 08:00 on the first day. Red is in Abbey's drain and blue is in Dyers', and King is busy.
fn first_morning() -> Game {
  var game = Game(sample_network(), [:king], [:red, :blue])
  game.pour(:blue, :dyers) catch _ { panic("anyone may pour first") }
  game.pour(:red, :abbey) catch _ { panic("red has yet to pour") }
  game
}

fn Game.pass_until(edit self, day: Day, phase: turns.Phase) {
  while (@board.turns.day, @board.turns.phase) != (day, phase) { @pass(@board.turns.due()[0]) }
}

test "dye shows where it was poured and downstream, and nowhere else" {
  var game = first_morning()
  expect game.open(:red, :abbey).colors == [:red]
  expect game.open(:blue, :cable).colors == [:blue]
  expect game.open(:red, :grove).colors == [:red, :blue]
  expect game.open(:blue, :elder).colors == []
  expect game.open(:red, :nettle).colors == []
}

test "yesterday's dye has washed away" {
  var game = first_morning()
  game.pass_until(2, :dawn)
  game.pour(:red, :ivy)
  game.pass(:blue)
  expect game.open(:blue, :grove).colors == []
  expect game.open(:red, :outfall).colors == [:red]
}

test "only a busy street in rush hour costs more" {
  var game = first_morning()
  hour = each(Hour.all)
  game.pass_until(1, :working(hour))
  expect game.open(:red, :king).fee == if hour.clock is "08:00" | "17:00" { 8 } else { 2 }
  expect game.open(:blue, :lamb).fee == 2
}

test "nobody opens what they can't pay for, and each day brings a new budget" {
  var game = first_morning()
  while game.board.turns.phase != :working(:five) {
    _ = game.open(:red, :king)
    game.pass(:blue)
  }

  expect game.board.purse(:red) == 6
  expect game.open(:red, :king) fails :too_poor(8)
  game.pass_until(2, :dawn)
  expect (game.board.purse(:red), game.board.purse(:blue)) == (26, 40)
}

test "the budget also comes when a day ends because someone left" {
  var game = first_morning()
  game.pass_until(1, :working(:seven))
  game.pass(:red)
  game.retire(:blue)
  expect (game.board.purse(:red), game.board.purse(:blue)) == (40, 20)
}

test "moves come in their proper order" {
  var game = Game(sample_network(), [], [:red, :blue])
  expect game.open(:red, :king) fails :pour_first
  game.pour(:red, :abbey)
  expect game.pour(:red, :baker) fails :not_your_move
  expect game.pour(:green, :baker) fails :not_your_move
  game.pour(:blue, :abbey)
  expect game.pour(:red, :baker) fails :not_dawn
  expect game.open(:blue, :king) fails :not_your_move
  expect game.pass(:blue) fails :not_your_move
}
