// These tests run the server on a simulated network and clock. Each connection is named after
// its player.
import random
import server/scenarios { checkpoint, close, send_sigterm, wait }
import ./samples { ready_atlas }
import ./scenes/players { begin, fix_next_game, gather, hear, known_drains, pass_to_the_end, say }
import ./street { Street }

const listen_args: List<Str> = ["--listen", "127.0.0.1:8090"]

// Does what main does, but with the networks already listed. Listing them would be most of each
// run, and leave a simulation time for only a few.
pub fn with_server(move_time: Duration = 4m, scene: fn()) {
  scenarios.run(
    () => {
      serve(cli.read<Options>("drains"), ready_atlas)
      0
    },
    settings: listen_args + ["--move-time", "{move_time.seconds()}s"],
    scene,
  )
}

test "main serves a game from its start to its report" with scenarios {
  scenarios.run(main, settings: listen_args + ["--move-time", "30s"], () => {
    begin(["ann"])
    wait(31s)
    heard = pass_to_the_end(["ann"])
    expect heard.starts_with("ann (red) runs out of time.\n")
    expect heard.lines().count(line => line.contains(" -> ")) == 15
  })
}

test "a shutdown says goodbye, and doesn't wait for an idle player" with scenarios {
  scenarios.run(main, settings: listen_args, () => {
    gather(["ann"])
    since = checkpoint()
    send_sigterm()
    expect since.exit_codes() == [0]
    expect checkpoint().at - since.at < 1000
    expect hear("ann") == "The server is shutting down. Goodbye.\n"
  })
}

test "when the last player drops, a watcher still gets the final report" with scenarios {
  with_server(() => {
    begin(["ann"])
    gather(["bo"])
    close("ann")
    heard = hear("bo")
    expect heard.starts_with("ann leaves town.\n\n== The survey is over.\n")
    expect heard.lines().count(line => line.contains(" -> ")) == 15
    expect heard.ends_with("Nobody stayed to the end. Type start to survey a new town.\n")
  })
}

test "the notes show everyone's openings, and only the reader's pours" with scenarios {
  with_server(() => {
    begin(["ann", "bo"])
    _ = say("ann", "pour dyers")
    _ = say("bo", "pour ivy")
    _ = say("ann", "open o")
    gather(["cy"])
    _ = hear("ann") + hear("bo")

    opening = "  ann (red) pays 1 to open Outfall: RED + BLUE.\n"
    expect say("ann", "notes") == "Day 1\n  You poured red at Dyers.\n{opening}"
    expect say("bo", "notes") == "Day 1\n  You poured blue at Ivy.\n{opening}"
    expect say("cy", "notes") == "Day 1\n{opening}"
  })
}

test "a quote is private and free, and changes as claims are settled" with scenarios {
  with_server(() => {
    begin(["ann", "bo"])
    expect say("bo", "odds a b").contains("of the 100,352 networks that fit")
    expect hear("ann") == ""

    _ = say("bo", "pass")
    is_right = say("ann", "pass\nclaim a b 1").contains("RIGHT")
    expect say("bo", "odds a b")
      .ends_with(if is_right { "so it would earn nothing.\n" } else { "so it would lose.\n" })
  })
}

test "the network that's revealed is the one that the dye ran through" with scenarios {
  with_server(() => {
    begin(["ann", "bo"])
    _ = say("ann", "pour abbey")
    _ = say("bo", "pass")
    went_by_baker = say("ann", "open baker").contains("RED")
    _ = say("bo", "open elder")
    expect not say("bo", "leave").contains("Abbey")

    ending = say("ann", "pass\n".repeat(19))
    expect ending.contains("ann (red) poured at Abbey on day 1.\nbo (blue) poured nothing.")
    expect ending.lines().count(line => line.contains(" -> ")) == 15
    expect ending.contains(
      "  Abbey  -> {if went_by_baker { "Baker" } else { "Elder" }}    proved by"
    )
  })
}

// The next test plays one game in two worlds, whose drains and pours all differ. Each pair has a
// value for each world.
type Pair<T> = [T; 2]

// The players are named after their colors.
const clients: List<Str> = ["red", "blue", "green", "watcher", "outsider"]

// A street that water reaches from each of the sources in both worlds, or else in neither.
fn pick_alike(edit rng: random.Rng, drains: Pair<Int>, sources: [Pair<Street>]) -> Street {
  (one, other) = (ready_atlas.networks[drains[0]], ready_atlas.networks[drains[1]])
  alike = Street.all.filter(
    street => sources.all(
      from => one.drains_through(from[0], street) == other.drains_through(from[1], street)
    )
  )
  rng.choice(alike) else panic("everything reaches the outfall")
}

// Plays at random, with only the openings and claims that come out the same in both worlds. Returns
// all that anyone is sent before the reveal, apart from the lines that tell them of their own
// pours.
fn play_in_world(world: Int, seed: Int) -> List<Text> {
  var rng = random.new(seed), heard = List<Text>(), todays_pours = List<Pair<Street>>()
  drains: Pair<Int> = [rng.below(100_352), rng.below(100_352)]

  gather(clients[..3])
  fix_next_game(drains[world], busy_seed: seed)
  heard.push(say("red", "start"))
  gather(["watcher"])

  for step in 0..150 {
    // Red begins by pouring, so that there's always a secret to keep.
    speaker = clients[
      if step == 0 {
        0
      } else {
        rng.below(if rng.chance(0.9) { 3 } else { 5 })
      }
    ]
    pour: Pair<Street> = [Street.all[rng.below(16)], Street.all[rng.below(16)]]
    from = pour[0]
    line = match if step == 0 { 0 } else { rng.below(20) } {
      0..=5 => "pour {pour[world].name}"
      6..=9 => "open {pick_alike(edit rng, drains, todays_pours).name}"
      10 | 11 => "claim {from.name} {pick_alike(edit rng, drains, [[from, from]]).name} 10"
      12 => "pass"
      13 | 14 => "odds {from.name} {pour[1].name}"
      15 => "map"
      16 | 17 => "notes"
      18 => "join soke guest{step}"
      else => if step < 60 or rng.chance(0.5) { "start" } else { "leave" }
    }

    if step >= 60 and rng.chance(0.01) { close(clients[rng.below(3)]) }

    // The steps take under three minutes in all, so a move times out only here. Anywhere else, the
    // network's jitter would decide which step it fell in.
    if step > 0 and rng.chance(0.02) { wait(4m + 1s) }
    reply = say(speaker, line)
    for client in clients {
      text = if client == speaker { copy reply } else { hear(client) }
      if text.contains("The survey is over") { return heard }
      for each_line in text.lines() {
        if client == speaker and each_line.starts_with("Only you know that it went in at") {
          todays_pours.push(pour)
        } else if not each_line.starts_with("  You poured {client} at") {
          heard.push("{step} {client}: {each_line}")
        }

        if client == speaker and each_line.contains(", dawn.") { todays_pours.clear() }
      }
    }

    // A player's arrows go by their own pours, which aren't the same in the two worlds.
    if step % 10 == 9 { heard.push(say("watcher", "drains")) }
  }

  heard
}

test "nobody is sent anything that depends on a rival's pours or the drains, but what's seen" (
  seed: u32,
) with scenarios {
  set_time_limit(120s)
  var one = List<Text>(), other = List<Text>()
  with_server(() => { one = play_in_world(0, seed) })
  with_server(() => { other = play_in_world(1, seed) })

  for at, line in one { expect other.get(at) == line }
  expect one.size == other.size and one.any(line => line.contains("pours in secret"))
}

test "a quote warns of the stakes that would win nothing" with scenarios {
  with_server(() => {
    begin(["ann"], known_drains())
    expect say("ann", "odds a b")
      == "That Abbey drains through Baker is true in 51,808 of the 100,352 networks that fit the"
        + " claims so far. A stake of 10 would win 9. A stake under 2 would win nothing.\n"
    expect say("ann", "odds m n")
      .ends_with("A stake of 10 would win 3. A stake under 3 would win nothing.\n")
    expect say("ann", "odds d c").ends_with("A stake of 10 would win 10.\n")
    expect say("ann", "odds a o")
      == "That Abbey drains through Outfall already follows, so it would earn nothing.\n"
    expect say("ann", "pass\nclaim a b 2").contains("RIGHT, and wins 1 coin.")

    _ = say("ann", "leave")
    begin(["ann"], known_drains())
    expect say("ann", "pass\nclaim m n 2").contains("RIGHT, and wins 0 coins.")
    expect say("ann", "rules").contains("Prizes are rounded down")
  })
}

test "a quote warns only if some stakes would win and some wouldn't, whatever the purse"
    with scenarios {
  with_server(() => {
    begin(["ann"], known_drains())
    expect say("ann", "pass\nclaim l k 1").contains("RIGHT")
    warning = "A stake of 10 would win 1. A stake under 10 would win nothing.\n"
    expect say("ann", "odds h k").ends_with(warning)
    expect say("ann", "odds p l").ends_with(
      "26,520 of the 53,040 networks that fit the claims so far. A stake of 10 would win 10.\n"
    )

    expect say("ann", "claim a b 1").contains("RIGHT")
    expect say("ann", "odds h k").ends_with(
      "25,432 of the 27,468 networks that fit the claims so far. A stake of 10 would win 0.\n"
    )

    _ = say("ann", "leave")
    begin(["ann"], known_drains())
    expect say("ann", "pass\nclaim o a 10\nclaim o a 10").contains("> Your turn, with 0 coins")
    expect say("ann", "odds m n").ends_with("A stake under 3 would win nothing.\n")
  })
}
