// What each reader is shown of the pours and the drains, before the report.
import random
import server/scenarios { close, wait }
import ../main { with_server }
import ../samples { ready_atlas }
import ../street { Street }
import ./players { begin, fix_next_game, gather, hear, say }

test "the notes show everyone's openings, and only the reader's pours" with scenarios {
  with_server(() => {
    begin(["ann", "bo"])
    _ = say("ann", "pour dyers")
    _ = say("bo", "pour ivy")
    _ = say("ann", "open o")
    gather(["cy"])
    _ = hear("ann") + hear("bo")

    opening = "  ann (red) pays 1 to open Outfall: RED + BLUE.\n"
    expect say("ann", "notes") == "Day 1\n  You poured red at Dyers.\n{opening}"
    expect say("bo", "notes") == "Day 1\n  You poured blue at Ivy.\n{opening}"
    expect say("cy", "notes") == "Day 1\n{opening}"
  })
}

// The next test plays one game in two worlds, whose drains and pours all differ. Each pair has a
// value for each world.
type Pair<T> = [T; 2]

// The players are named after their colors.
const clients: List<Str> = ["red", "blue", "green", "watcher", "outsider"]

// A street that water reaches from each of the sources in both worlds, or else in neither.
fn pick_alike(edit rng: random.Rng, drains: Pair<Int>, sources: [Pair<Street>]) -> Street {
  (one, other) = (ready_atlas.networks[drains[0]], ready_atlas.networks[drains[1]])
  alike = Street.all.filter(
    street => sources.all(
      from => one.drains_through(from[0], street) == other.drains_through(from[1], street)
    )
  )
  rng.choice(alike) else panic("everything reaches the outfall")
}

// Plays at random, with only the openings and claims that come out the same in both worlds. Returns
// all that anyone is sent before the reveal, apart from the lines that tell them of their own
// pours.
fn play_in_world(world: Int, seed: Int) -> List<Text> {
  var rng = random.new(seed), heard = List<Text>(), todays_pours = List<Pair<Street>>()
  drains: Pair<Int> = [rng.below(100_352), rng.below(100_352)]

  gather(clients[..3])
  fix_next_game(drains[world], busy_seed: seed)
  heard.push(say("red", "start"))
  gather(["watcher"])

  for step in 0..150 {
    // Red begins by pouring, so that there's always a secret to keep.
    speaker = clients[
      if step == 0 {
        0
      } else {
        rng.below(if rng.chance(0.9) { 3 } else { 5 })
      }
    ]
    pour: Pair<Street> = [Street.all[rng.below(16)], Street.all[rng.below(16)]]
    from = pour[0]
    line = match if step == 0 { 0 } else { rng.below(20) } {
      0..=5 => "pour {pour[world].name}"
      6..=9 => "open {pick_alike(edit rng, drains, todays_pours).name}"
      10 | 11 => "claim {from.name} {pick_alike(edit rng, drains, [[from, from]]).name} 10"
      12 => "pass"
      13 | 14 => "odds {from.name} {pour[1].name}"
      15 => "map"
      16 | 17 => "notes"
      18 => "join soke guest{step}"
      else => if step < 60 or rng.chance(0.5) { "start" } else { "leave" }
    }

    if step >= 60 and rng.chance(0.01) { close(clients[rng.below(3)]) }

    // The steps take under three minutes in all, so a move times out only here. Anywhere else, the
    // network's jitter would decide which step it fell in.
    if step > 0 and rng.chance(0.02) { wait(4m + 1s) }
    reply = say(speaker, line)
    for client in clients {
      text = if client == speaker { copy reply } else { hear(client) }
      if text.contains("The survey is over") { return heard }
      for each_line in text.lines() {
        if client == speaker and each_line.starts_with("Only you know that it went in at") {
          todays_pours.push(pour)
        } else if not each_line.starts_with("  You poured {client} at") {
          heard.push("{step} {client}: {each_line}")
        }

        if client == speaker and each_line.contains(", dawn.") { todays_pours.clear() }
      }
    }

    // A player's arrows go by their own pours, which aren't the same in the two worlds.
    if step % 10 == 9 { heard.push(say("watcher", "drains")) }
  }

  heard
}

test "nobody is sent anything that depends on a rival's pours or the drains, but what's seen" (
  seed: u32,
) with scenarios {
  set_time_limit(120s)
  var one = List<Text>(), other = List<Text>()
  with_server(move_time: 4m, () => { one = play_in_world(0, seed) })
  with_server(move_time: 4m, () => { other = play_in_world(1, seed) })

  for at, line in one { expect other.get(at) == line }
  expect one.size == other.size and one.any(line => line.contains("pours in secret"))
}
