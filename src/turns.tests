test "everyone is due at dawn, and then one at a time" {
  var turns = Turns([:red, :blue, :green])
  turns.end_move(:blue)
  expect turns.due() == [:red, :green]
  turns.end_move(:green)
  turns.end_move(:red)
  expect turns.phase == :working(:eight) and turns.due() == [:red]
  turns.end_move(:red)
  expect turns.phase == :working(:eight) and turns.due() == [:blue]
}

test "a game is four days of four turns each, and another inspector leads each day" {
  var turns = Turns([:red, :blue]), order = ""
  while turns.phase != :over {
    color = turns.due()[0]
    order.add(if turns.phase == :dawn { "." } else { color.name.first_bytes(1) })
    turns.end_move(color)
  }

  expect order == "..rbrbrbrb..brbrbrbr..rbrbrbrb..brbrbrbr"
  expect turns.due() == []
}

test "nobody waits for an inspector who has left, and nobody else loses a turn" {
  var turns = Turns([:red, :blue, :green])
  turns.end_move(:red)
  turns.end_move(:blue)
  turns.retire(:green)
  expect turns.phase == :working(:eight) and turns.due() == [:red]

  turns.end_move(:red)
  turns.retire(:red)
  expect turns.phase == :working(:eight) and turns.due() == [:blue]

  turns.retire(:blue)
  expect turns.phase == :over
}

type Step = move | retire(Color)

test "until the game is over, someone who's still playing is due" (steps: List<Step>) {
  var turns = Turns(Color.all)
  for step in steps {
    match step {
      :move => if turns.due().last() is some(color) { turns.end_move(color) }
      :retire(color) => turns.retire(color)
    }

    expect turns.due().is_empty() == (turns.phase == :over)
    expect turns.due().all(color => turns.playing.has(color))
  }
}

// Someone goes, this many moves after the last departure.
data Departure { color: Color, moves_later: Gap }
type Gap = Int where 0 <= it <= 35

// Plays a whole game, and returns the turns as they stood after each move or departure.
fn history(departures: [Departure]) -> List<Turns> {
  var turns = Turns(Color.all), seen: List<Turns> = [turns], gone = 0, moves = 0
  while turns.due().last() is some(mover) {
    if departures.get(gone) is some(next) and next.moves_later == moves {
      turns.retire(next.color)
      gone += 1
      moves = 0
    } else {
      turns.end_move(mover)
      moves += 1
    }

    seen.push(turns)
  }

  seen
}

test "whoever goes, and whenever, each day is led by the one who has waited longest" (
  departures: List<Departure>,
) {
  var leaders = List<Color>()
  for turns in history(departures) {
    if turns.phase != :working(:eight) or leaders.size == turns.day { continue }

    // Those who have never led come first, in the order that they joined.
    line = turns.playing.sorted_by(
      color => (leaders.find_last_where(leader => leader == color) else -1, Int(color))
    )
    expect turns.playing == line and turns.due() == line[..1]
    leaders.push(line[0])
  }
}
