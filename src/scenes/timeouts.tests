// A move's time limit.
import server/scenarios { wait, write_bytes }
import ../main { with_server }
import ./players { begin, gather, hear, say }

test "a move times out, and neither a rival's pour nor a question buys more time" with scenarios {
  with_server(move_time: 30s, () => {
    begin(["ann", "bo"])
    wait(25s)
    _ = say("bo", "pour a")
    expect not say("ann", "map").contains("out of time")
    wait(5s)
    expect hear("ann").starts_with("ann (red) runs out of time.\n\n== Day 1 of 4, 08:00.")

    // Each turn gets the full time.
    wait(25s)
    expect say("ann", "open o").starts_with("ann (red) pays 1 to open Outfall: BLUE.\n")
    wait(25s)
    expect hear("ann") == ""
  })
}

test "everyone who is late at dawn runs out of time together" with scenarios {
  with_server(move_time: 30s, () => {
    begin(["ann", "bo", "cy"])
    _ = say("bo", "pour a")
    expect write_bytes("bo", "", 31s)
      .bytes()
      .utf8_lossy()
      .starts_with(
        "ann (red) runs out of time.\ncy (green) runs out of time.\n\n== Day 1 of 4, 08:00."
      )
  })
}

test "asking for the drains gives no more time than asking for the map" with scenarios {
  question = each("drains", "map")
  with_server(move_time: 1s, () => {
    gather(["ann"])
    var heard = say("ann", "start")
    for _ in 0..20 {
      wait(100ms)  // The reply takes as long again, which makes five questions a second.
      heard.add(say("ann", question))
    }

    expect heard.lines().filter(line => line.starts_with("== ") or line.starts_with("ann (")) == [
      "== Day 1 of 4, dawn. The drains run clear, and everyone is paid 20 coins.",
      "ann (red) runs out of time.",
      "== Day 1 of 4, 08:00. Rush hour! A busy street costs 5 coins to open.",
      "ann (red) runs out of time.",
      "== Day 1 of 4, 11:00.",
      "ann (red) has missed 3 moves in a row, and is out of this game.",
      "== The survey is over.",
      "ann (red) poured nothing.",
    ]
  })
}
