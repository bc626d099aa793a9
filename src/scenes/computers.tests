// Computers in a game.
import tasks
import server/scenarios { checkpoint, wait }
import ../main { with_server }
import ./players { gather, hear, movers, say }

test "a novice pours in secret even from whoever hired it, and wins on every claim" with scenarios {
  with_server(() => {
    gather(["ann"])
    _ = say("ann", "hire zed")
    var heard = say("ann", "start")
    while not heard.contains("The survey is over") {
      asked = say("ann", "notes\nmap")
      expect asked.contains("> ") and not asked.contains("poured")
      heard.add(say("ann", "pass"))
    }

    (game, report) = heard.cut_text("The survey is over")
    expect game.count("\nzed (blue) pours in secret.\n") == 4 and not game.contains("went in at")
    expect game.count("zed (blue) stakes") == game.count("RIGHT, and wins") > 0
    expect not game.contains("wins 0")
    expect (report else "").lines()
      .any(line => line.starts_with("zed (blue) poured at") and line.count(" on day ") == 4)
    expect (report else "").contains("ann (red) 80")
  })
}

test "computers play on to the report for a watcher" with scenarios {
  with_server(() => {
    gather(["ann"])
    _ = say("ann", "hire c1 expert\nhire c2 expert\nstart")
    gather(["bo"])
    _ = say("ann", "pass\nleave")
    wait(5s)
    ending = hear("bo").lines().last() else ""
    expect ["c1 (blue) wins!", "c2 (green) wins!", "It's a tie: c"].any(
      outcome => ending.starts_with(outcome)
    )
  })
}

test "a person who is away is put out, and their computer plays on and wins" with scenarios {
  with_server(move_time: 1s, () => {
    gather(["ann"])
    _ = say("ann", "hire zed")
    var heard = say("ann", "start")
    wait(10s)
    heard.add(hear("ann"))
    expect heard.contains(
      "zed (blue) pours in secret.\nann (red) runs out of time.\n\n== Day 1 of 4, 08:00."
    )
    expect heard.count("ann (red) runs out of time.") == 2
    expect heard.contains(
      "11:00.\n> Your turn, with 20 coins: open STREET, claim FROM THROUGH STAKE, or pass\nann (red) has missed 3 moves"
    )
    expect not heard.contains("zed (blue) runs out")
    expect heard.ends_with("zed (blue) wins! Type start to survey a new town.\n")
  })
}

test "when people move and go while computers think, each computer moves once a turn"
    with scenarios {
  set_time_limit(120s)
  with_server(() => {
    gather(["ann", "bo"])
    _ = say("ann", "hire yan\nhire zed") + hear("bo")
    since = checkpoint()
    (to_ann, _) = simulate(
      only: [],
      () => tasks.all(() => say("ann", "start\npour a"), () => say("bo", "pour b\nleave")),
    )

    // Now only the computers can be holding up ann's first turn.
    wait(500ms)
    heard = to_ann + hear("ann") + say("ann", "pass") + hear("ann")
    expect heard.count(" pours in secret.") == if heard.contains("bo (blue) pours") { 4 } else { 3 }
    expect movers(heard, "Day 1 of 4, 08:00") == "ann, yan, zed"
    expect heard.contains("11:00.\n> Your turn") and not since.was_logged("couldn't")
  })
}

// This stops before any long thinking, so it's run in many more orders than the last.
test "when a start races with a hire, a fire and a pour, each computer that plays pours once"
    with scenarios {
  with_server(() => {
    gather(["ann", "bo"])
    _ = say("ann", "hire yan\nhire zed") + hear("bo")
    (to_ann, _) = simulate(
      only: [],
      () => tasks.all(
        () => say("ann", "start\npour a"),
        () => say("bo", "fire yan\nhire xia\npour b"),
      ),
    )

    _ = say("bo", "pour b")
    wait(500ms)
    heard = to_ann + hear("ann")
    line_up = heard.lines().first_where(line => line.starts_with("The survey begins")) else ""
    expect line_up.contains("yan") != heard.contains("bo fires yan.")
    expect line_up.contains("xia") == heard.contains("bo hires xia.")
    expect heard.count(" pours in secret.") == line_up.count("(") and heard.contains("> Your turn")
  })
}
