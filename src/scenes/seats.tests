// Losing a seat in a game, by going or by being put out, and what someone who was put out keeps.
import random
import tasks
import server/scenarios { close, wait }
import ../main { with_server }
import ../street { Street }
import ./arrows { abbey_to_baker, no_arrows }
import ./players { begin, gather, hear, known_drains, say }

// Ann pours at Abbey and finds Elder clear, and is then put out. Bo plays on, and cy watches.
fn put_ann_out() {
  begin(["ann", "bo"], known_drains())
  gather(["cy"])
  _ = say("ann", "pour abbey") + say("bo", "pour pump")
  expect say("ann", "open elder").contains("to open Elder: clear water.")
  for _ in 0..3 {
    _ = say("bo", "pass")
    wait(4m + 1s)
  }

  expect hear("ann").contains("ann (red) has missed 3 moves")
  _ = hear("bo") + hear("cy")
}

const elder_is_clear = "  ann (red) pays 1 to open Elder: clear water.\n"

// Returns the players that a line of coins shows as out. They're named after their colors.
fn shown_as_out(text: Str) -> Set<Text> {
  coins =
    text.lines().last_where(line => line.starts_with("Coins: ")) else panic("the coins are shown")
  entries = coins.trim_prefix("Coins: ").split_text(", ")
  Set.of(entries.filter(entry => entry.contains(" and out")).map(entry => copy entry.cut(' ').0))
}

test "a game goes on without someone who drops, and a newcomer can only watch" with scenarios {
  with_server(() => {
    begin(["ann", "bo"])
    _ = say("ann", "pour a")
    close("bo")
    expect hear("ann").ends_with("or pass\n")

    expect say("cy", "join soke bo").ends_with("! That name is taken.\n")
    expect say("cy", "join soke cy").ends_with("You can watch it, and play in the next.\n")
    expect say("cy", "pass") == "! You're only watching until the next game.\n"

    _ = say("ann", "pass\n".repeat(20))
    expect hear("cy").contains("Coins: ann (red) 80, bo (blue) 20 and out.\nann (red) wins!")
    expect say("cy", "start").starts_with("The survey begins, with ann (red), cy (blue).\n")
  })
}

test "the dye of a player who left runs for the rest of that day" with scenarios {
  with_server(() => {
    begin(["ann", "bo"])
    _ = say("ann", "pass") + say("bo", "pour pump\nleave") + hear("ann")
    expect say("ann", "open outfall").starts_with("ann (red) pays 1 to open Outfall: BLUE.\n")
    _ = say("ann", "pass\n".repeat(4))
    expect say("ann", "open outfall")
      .starts_with("ann (red) pays 1 to open Outfall: clear water.\n")
  })
}

test "three missed moves in a row put a player out, and a move clears the count" with scenarios {
  with_server(move_time: 30s, () => {
    begin(["ann"])
    wait(65s)
    expect say("ann", "pass").count("runs out of time") == 2
    wait(65s)
    expect not hear("ann").contains("out of this game")
    wait(30s)
    heard = hear("ann")
    expect heard.starts_with("ann (red) has missed 3 moves in a row, and is out of this game.\n")
    expect heard.contains("Nobody stayed to the end.")
  })
}

test "a player who was put out stays to watch, and can then leave" with scenarios {
  with_server(move_time: 30s, () => {
    begin(["ann", "bo"])
    for _ in 0..3 {
      _ = say("ann", "pass")
      wait(31s)
    }

    expect say("bo", "pass").ends_with("! You're only watching until the next game.\n")
    _ = say("bo", "leave")
    expect say("ann", "pass").contains("17:00")
  })
}

test "a player who was put out is shown the same drains as before" with scenarios {
  with_server(move_time: 30s, () => {
    begin(["ann", "bo"], known_drains())
    _ = say("bo", "pour abbey")
    _ = say("ann", "pass\nopen elder")
    for _ in 0..3 {
      expect say("bo", "drains").ends_with(abbey_to_baker())
      wait(31s)
      _ = say("ann", "pass")
    }

    expect hear("bo").contains("bo (blue) has missed 3 moves")
    expect say("bo", "drains") == abbey_to_baker()
  })
}

test "a player who was put out keeps her own pours, and nobody else is shown them" with scenarios {
  with_server(move_time: 4m, () => {
    put_ann_out()
    expect say("ann", "notes") == "Day 1\n  You poured red at Abbey.\n{elder_is_clear}"
    expect say("ann", "drains") == abbey_to_baker()
    expect say("cy", "notes") == "Day 1\n{elder_is_clear}" and say("cy", "drains") == no_arrows
    expect say("ann", "pass") == "! You're only watching until the next game.\n"
  })
}

test "someone who joins on the connection of a player who left has no pours" with scenarios {
  with_server(move_time: 4m, () => {
    put_ann_out()
    _ = say("ann", "leave\njoin soke amy")
    expect say("ann", "notes") == "Day 1\n{elder_is_clear}" and say("ann", "drains") == no_arrows
  })
}

test "a player who was put out can't win, and takes no pours into the next game" with scenarios {
  with_server(move_time: 4m, () => {
    put_ann_out()
    expect say("bo", "pass\n".repeat(16))
      .ends_with("ann (red) 19 and out.\nbo (blue) wins! Type start to survey a new town.\n")
    _ = say("ann", "start")
    expect say("ann", "notes") == "Day 1\n"
  })
}

// The moves are careless, so that players go broke and are refused. A watcher reads the board.
test "whatever anyone does, players are out just when they go or miss three moves in a row" (
  seed: u32,
) with scenarios {
  set_time_limit(120s)
  var rng = random.new(seed), misses = Map<Text, Int>(), out = Set<Text>()
  players: List<Str> = ["red", "blue", "green", "yellow"]
  with_server(move_time: 4m, () => {
    begin(players)
    gather(["watcher"])
    loop {
      board = say("watcher", "map")
      expect shown_as_out(board) == out
      if board.contains("The survey is over") { break }

      waiting = board.lines().last() else panic("the map ends with who is due")
      due = players.filter(player => waiting.contains("({player})"))
      player = rng.choice(if rng.chance(0.8) { due } else { players }) else panic("someone is due")
      if rng.chance(if misses.get(due[0]) is 1 | 2 { 0.5 } else { 0.1 }) {
        wait(4m + 1s)
        for late in due {
          misses.increment(late)
          if misses[late] == 3 { out.add(late) }
        }
      } else if out.has(player) {
        continue
      } else if rng.chance(0.01) {
        if rng.chance(0.5) { close(player) } else { _ = say(player, "leave") }
        _ = tasks.sleep(1s)
        out.add(player)
      } else {
        (street, other) = (Street.all[rng.below(16)].name, Street.all[rng.below(16)].name)
        (line, is_move) = match rng.below(10) {
          0 | 1 => ("pour {street}", true)
          2 | 3 => ("open {street}", true)
          4 | 5 => ("claim outfall {street} 10", true)
          6 => ("claim {street} {other} {rng.between(1, 10)}", true)
          7 => ("pass", true)
          8 => ("notes", false)
          else => ("start", false)
        }

        refusal = say(player, line).lines().first_where(each => each.starts_with("! "))
        expect refusal != "! You're only watching until the next game."
        if is_move and refusal is none { misses[player] = 0 }
      }
    }
  })
}
