// These tests run the real main on a simulated network and clock. Each connection is named after
// its player.
import tasks
import server/scenarios { checkpoint, close, send_sigterm, write_bytes }

fn with_server(scenario: fn()) {
  scenarios.run(main, settings: ["--listen", "127.0.0.1:8090"], scenario)
}

// Types a line, and returns all that has arrived for that player since they last looked.
fn say(player: Str, line: Str) -> Text {
  write_bytes(player, "{line}\n", 200ms).bytes().utf8_lossy()
}

fn hear(player: Str) -> Text { write_bytes(player, "", 200ms).bytes().utf8_lossy() }

// Puts the players in the town of soke, with nothing left for them to read.
fn gather(players: [Str]) {
  for player in players { _ = say(player, "join soke {player}") }
  for player in players { _ = hear(player) }
}

test "players hear who comes to their town and who goes, and no other town does" with scenarios {
  with_server(() => {
    expect hear("ann").starts_with("DYE DOWN THE DRAIN\n")
    expect say("ann", "join soke ann\r") == "ann joins. In town: ann.\n"
    expect say("cy", "join fenby cy").ends_with("cy joins. In town: cy.\n")
    _ = say("bo", "join soke bo")
    expect hear("ann") == "bo joins. In town: ann, bo.\n"

    close("bo")
    expect hear("ann") == "bo leaves town.\n"
    expect hear("cy") == ""
  })
}

test "a mistake gets advice, and the connection stays open until quit" with scenarios {
  with_server(() => {
    gather(["ann"])
    expect say("ann", "dig").starts_with("! I don't know that command.")
    expect say("ann", "join fenby ann") == "! You're already in soke. Type leave first.\n"
    expect say("ann", "leave") == "ann leaves town.\n"
    expect say("ann", "leave") == "! First join a town: join TOWN YOURNAME\n"

    reply = write_bytes("ann", "quit\n", 1s)
    expect reply.bytes() == "Goodbye.\n" and reply.is_closed()
  })
}

test "of players who want one name at the same time, just one gets it" with scenarios {
  with_server(() => {
    replies = simulate(only: [], () => tasks.map_index(3, i => say("c{i}", "join soke ann")))
    expect replies.count(reply => reply.ends_with("ann joins. In town: ann.\n")) == 1
    expect replies.count(reply => reply.ends_with("! That name is taken.\n")) == 2
  })
}

test "a town holds six" with scenarios {
  with_server(() => {
    gather(["a", "b", "c", "d", "e", "f"])
    expect say("g", "join soke g").ends_with("! That town is full.\n")
    _ = say("a", "quit")
    expect say("g", "join soke g") == "g joins. In town: b, c, d, e, f, g.\n"
  })
}

test "a line that's too long ends the connection" with scenarios {
  with_server(() => {
    gather(["ann"])
    reply = write_bytes("ann", "x".repeat(300), 1s)
    expect reply.bytes() == "That line is too long. Goodbye.\n" and reply.is_closed()
  })
}

test "a shutdown says goodbye, and doesn't wait for an idle player" with scenarios {
  with_server(() => {
    gather(["ann"])
    since = checkpoint()
    send_sigterm()
    expect since.exit_codes() == [0]
    expect checkpoint().at - since.at < 1000
    expect hear("ann") == "The server is shutting down. Goodbye.\n"
  })
}
