// Pouring, opening, claiming and passing.
import tasks
import server/scenarios
import ../main { with_server }
import ./players { begin, gather, hear, say }

test "a pour is private, and an opening or a claim is public" with scenarios {
  with_server(() => {
    begin(["ann", "bo"])
    expect say("ann", "pour dyers")
      == "ann (red) pours in secret.\nOnly you know that it went in at Dyers.\n"
    expect hear("bo") == "ann (red) pours in secret.\n"
    expect say("bo", "pour outfall").ends_with("Waiting for ann (red).\n")
    expect hear("ann").contains("08:00. Rush hour!")

    _ = say("ann", "open outfall")
    expect hear("bo")
      == "ann (red) pays 1 to open Outfall: RED + BLUE.\n"
        + "> Your turn, with 20 coins: open STREET, claim FROM THROUGH STAKE, or pass\n"
    _ = say("bo", "claim outfall abbey 4")
    expect hear("ann").starts_with(
      "bo (blue) stakes 4 that Outfall drains through Abbey: WRONG, and loses 4 coins.\n"
    )
    expect say("ann", "claim abbey outfall 9").contains("already followed, so it earns nothing.")
  })
}

test "the notes list a day's pour, then its openings, and then its claims" with scenarios {
  with_server(() => {
    begin(["ann"])
    _ = say("ann", "pour abbey\nclaim o a 2\nopen abbey\npass\npass\npass")
    expect say("ann", "notes") == """
      Day 1
        You poured red at Abbey.
        ann (red) pays 1 to open Abbey: RED.
        ann (red) stakes 2 that Outfall drains through Abbey: WRONG, and loses 2 coins.
      Day 2

      """
  })
}

test "a refused move is told only to the player who tried it" with scenarios {
  with_server(() => {
    begin(["ann", "bo"])
    expect say("bo", "open a") == "! It's dawn, so first pour your dye: pour STREET\n"
    expect say("bo", "start") == "! A game is already being played.\n"
    expect hear("ann") == ""
  })
}

test "a refused move says what's wrong with it" with scenarios {
  with_server(() => {
    begin(["ann"])
    _ = say("ann", "pour abbey")
    expect say("ann", "pour baker") == "! Dye is only poured at dawn.\n"
    expect say("ann", "claim o a 10\nclaim o a 10").count("WRONG") == 2
    expect say("ann", "open o") == "! That takes 1 coin, which is more than you have.\n"
    expect say("ann", "claim a o 3") == "! That takes 3 coins, which is more than you have.\n"
    expect say("ann", "claim a o 11") == "! A stake is 1 to 10 coins.\n"
    expect say("ann", "claim q o 11")
      == "! There's no such street. Give its name or its first letter, from A to P.\n"
  })
}

test "a player with no coins plays on after a rival's claim" with scenarios {
  with_server(() => {
    begin(["ann", "bo"])
    for player in ["ann", "bo"] { _ = say(player, "pass") }
    for _ in 0..2 {
      _ = say("ann", "pass")
      expect say("bo", "claim outfall abbey 10").contains("WRONG, and loses 10 coins")
    }

    expect say("ann", "claim abbey outfall 1").contains("14:00")
    expect hear("bo")
      .ends_with("> Your turn, with 0 coins: open STREET, claim FROM THROUGH STAKE, or pass\n")
    expect say("bo", "pass").starts_with("bo (blue) passes.\n")
    _ = say("ann", "pass")
    expect say("bo", "pass").ends_with(
      "Coins: ann (red) 40, bo (blue) 20.\n> Choose a drain for your blue dye: pour STREET\n"
    )
  })
}

test "when everyone acts at once, the game starts once and each pours once" with scenarios {
  with_server(() => {
    players: List<Str> = ["ann", "bo", "cy"]
    gather(players)
    replies =
      simulate(only: [], () => tasks.map(players, name => say(name, "start\npour a\npour b")))
    for at, name in players {
      heard = replies[at] + hear(name)
      expect heard.count("The survey begins") == 1 and heard.count("pours in secret") == 3
      expect heard.count("08:00") == 1 and heard.count("Only you know") == 1
      expect heard.contains("went in at Abbey")
    }
  })
}

test "when moves race with a player who drops, nobody moves early or twice" with scenarios {
  with_server(() => {
    begin(["ann", "bo", "cy"])
    for name in ["ann", "bo", "cy"] { _ = say(name, "pass") }
    _ = hear("ann")

    (to_ann, _, to_cy) = simulate(
      only: [],
      () => tasks.all(
        () => say("ann", "open o"),
        () => { _ = say("bo", "quit") },
        () => say("cy", "open o\nopen o"),
      ),
    )

    // Cy's turn comes only once Ann has moved and Bo has gone, and then only once.
    (before, after) = (to_ann + hear("ann")).cut_text("cy (green) pays")
    expect before.count("ann (red) pays") == 1 and before.count("bo leaves town") == 1
    expect not (after else "").contains("pays")
    expect (to_cy + hear("cy")).count("! It isn't your move.") == if after is none { 2 } else { 1 }
    expect say("ann", "map").contains(
      if after is none { "Waiting for cy (green)." } else { "> Your turn, with 19 coins" }
    )
  })
}
