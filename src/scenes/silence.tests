// Who is closed for silence, and when.
import random
import sim
import tasks
import server/scenarios { close, wait, write_bytes }
import ../main { with_server }
import ./players { begin, gather, hear, hear_last_words, hear_while_open, say, silent_goodbye }

// What someone can tell of their own hour, from what they've typed and been told.
data Guest {
  name: Text = "",
  is_in_game: Bool = false,
  is_awake: Bool = true,
  // Their hour began between these two times.
  earliest: MonotonicTime,
  latest: MonotonicTime,
  listened_at: MonotonicTime,
}

fn connect_guest(connection: Str) -> Guest {
  earliest = Clock.monotonic()
  _ = hear(connection)
  Guest { earliest, latest: Clock.monotonic(), listened_at: Clock.monotonic() }
}

// Types the bytes, which may be none, and checks that the guest is closed just when they should be.
// The seconds of slack are for the network and the server's timer.
fn Guest.attend(edit self, connection: Str, bytes: Str) {
  typed_at = Clock.monotonic()
  reply = write_bytes(connection, bytes, 200ms)
  (heard, now) = (reply.bytes().utf8_lossy(), Clock.monotonic())
  for line in heard.lines() {
    if line.starts_with("The survey begins") or line.starts_with("A game is under way") {
      @is_in_game = true
    } else if line == "{@name} leaves town."
        or (line.starts_with("{@name} (") and line.ends_with("out of this game.")) {
      @is_in_game = false
    } else if line == "== The survey is over." and @is_in_game {
      self = Guest { ..self, is_in_game: false, earliest: @listened_at - 1s, latest: now }
    }
  }

  @listened_at = now
  if reply.is_closed() {
    expect heard.ends_with(silent_goodbye) and not @is_in_game and now - @earliest >= 1h
    close(connection)
    self = Guest { ..connect_guest(connection), is_awake: @is_awake }
  } else if bytes.ends_with("\n") {
    self = Guest { ..self, earliest: typed_at, latest: now }
  } else {
    expect @is_in_game or typed_at - @latest < 1h + 1s
  }
}

test "a silent watcher sees a long game out, and then has a fresh hour" with scenarios {
  with_server(() => {
    players: List<Str> = ["a", "b", "c", "d", "e"]
    begin(players)
    gather(["di"])
    for day in 0..4 {
      wait(1m)
      for player in players { _ = say(player, "pass") }
      for turn in 0..20 {
        wait(1m)
        _ = say(players[(day + turn) % 5], "pass")
      }
    }

    expect hear_while_open("di").ends_with("Type start to survey a new town.\n")
    wait(59m)
    expect not hear_while_open("di").contains("Goodbye")
    wait(2m)
    expect hear_last_words("di").ends_with(silent_goodbye)
  })
}

test "a silent player is closed only after their third miss" with scenarios {
  comes_back = each(true, false)
  with_server(move_time: 5m, () => {
    rivals: List<Str> = ["b", "c", "d", "e", "f"]
    begin(["ann"] + rivals)
    for player in ["ann"] + rivals { _ = say(player, "pass") }
    _ = say("ann", "pass")
    _ = say("loner", "join fenby loner")

    for round in 0..3 {
      if round > 0 {
        wait(5m + 1s)
        expect hear_while_open("ann").contains("ann (red) runs out of time.")
      }

      for at, rival in rivals {
        wait(4m)
        _ = say(rival, "pass")

        // These moves come at 58 and 62 minutes.
        if (round, at) == (2, 1) { expect hear_while_open("loner") == "" }
        if (round, at) == (2, 2) { expect hear_last_words("loner") == silent_goodbye }
      }
    }

    asked = hear_while_open("ann").cut_text("== Day 1 of 4, 17:00.").1
    expect (asked else "").contains("> Your turn")
    if comes_back {
      expect say("ann", "pass").starts_with("ann (red) passes.\n")
    } else {
      wait(5m + 1s)
      expect hear_last_words("ann")
        == "ann (red) has missed 3 moves in a row, and is out of this game.\n"
          + "Waiting for b (blue).\n{silent_goodbye}"
      expect hear("b").ends_with("or pass\nann leaves town.\n")
    }
  })
}

test "being put out of the next game doesn't cut a fresh hour short" with scenarios {
  with_server(() => {
    begin(["ann"])
    gather(["di"])
    for _ in 0..20 {
      wait(3m + 30s)
      _ = say("ann", "pass")
    }

    _ = say("ann", "start")
    wait(59m)
    expect hear_while_open("di").contains("di (blue) has missed 3 moves")
    wait(2m)
    expect hear_last_words("di").ends_with(silent_goodbye)
  })
}

test "when a start races with the end of someone's hour, they either play or go first"
    with scenarios {
  with_server(() => {
    gather(["ann", "bo"])
    wait(30m, jumps: 2)
    _ = say("ann", "")
    wait(30m - 1s, jumps: 2)
    to_ann = simulate(only: [], () => {
      _ = tasks.sleep(Duration.from_ms(50 * Sim.below(20)))
      say("ann", "start")
    })

    wait(1s)
    if to_ann.starts_with("bo leaves town.\n") {
      expect hear_last_words("bo") == silent_goodbye
      expect (to_ann + hear("ann")).contains("The survey begins, with ann (red).")
    } else {
      expect hear_while_open("bo").starts_with("The survey begins, with ann (red), bo (blue).")
    }
  })
}

// Six guests doze and wake at random, over several slow games.
test "silence closes everyone on the hour, and never anyone who is in a game" (seed: u32)
    with scenarios {
  set_time_limit(120s)
  var rng = random.new(seed)
  with_server(move_time: 5m, () => {
    var guests = List.filled_by(6, at => connect_guest("c{at}"))
    for round in 0..80 {
      for at, edit guest in guests {
        connection = "c{at}"
        guest.attend(connection, "")
        if rng.chance(if guest.is_awake { 0.08 } else { 0.03 }) {
          guest.is_awake = not guest.is_awake
        }

        if not guest.is_awake {
          // Part of a line isn't a line. It's only a space, so it doesn't spoil the next.
          if rng.chance(0.05) { guest.attend(connection, " ") }
        } else if guest.name == "" {
          guest.name = "g{round}x{at}"
          guest.attend(connection, "join soke {guest.name}\n")
        } else {
          line = rng.choice(["pass", "pass", "pass", "pass", "start", "map", "dig", ""])
            else panic("there are some")
          is_leaving = rng.chance(0.02)
          guest.attend(connection, if is_leaving { "leave\n" } else { "{line}\n" })
          if is_leaving { guest.name = "" }
        }
      }

      wait(Duration.from_seconds(rng.between(30, 290)))
    }
  })
}
