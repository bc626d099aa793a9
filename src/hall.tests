import random
import sim
import system { FakeLog }
import ./samples { ready_atlas }

// Ann founds soke, hires zed and starts.
fn Hall.found_town(edit self, edit tx: Tx, skill: command.Skill) -> ClientId {
  ann = @connect()
  @join(edit tx, ann, "soke", "ann")
  @carry_out(edit tx, ann, :hire("zed", skill))
  @carry_out(edit tx, ann, :start)
  _ = @take_outbox(ann)
  ann
}

test "a move that was chosen for a game that has gone isn't played in the next" {
  var state = Hall { atlas: Frozen.of(ready_atlas) }, tx = Tx.for_test()
  first = state.found_town(edit tx, :expert)
  seen = state.situation("soke") else panic("zed is due")
  state.leave(edit tx, first)
  state.play_computer(edit tx, "soke", seen, :pour(:abbey))
  expect state.towns.is_empty()

  second = state.found_town(edit tx, :novice)
  state.play_computer(edit tx, "soke", seen, :pour(:abbey))
  expect not state.has_output(second) and state.towns_with_computer_due() == ["soke"]
}

// This stands in for a bug in a computer's thinking.
shared type BrokenRandom {}

BrokenRandom is Random {
  fn below(self, _n: Int) -> Int { panic("it's broken") }
  forward bytes
}

test "a computer whose thinking panics passes, and doesn't stall its game"
    with Shared = new(ready_atlas), Log = FakeLog {} {
  ann = shared_state.change(Shared, (state, tx) => state.found_town(edit tx, :novice))
  sim.allow_panics(1)
  with Random = BrokenRandom {} { _ = tasks.within(1s, run_computers) }
  outbox = shared_state.change(Shared, (state, _) => state.take_outbox(ann))
  expect outbox.text == "zed (blue) passes.\n"
  expect Log.lines == [`a computer couldn't move, so it passes: "the work panicked"`]
}

// Ann is the one who falls behind. The host never leaves, and so hears all that happens.
const people: List<Name> = ["ann", "host", "bo", "cy", "di"]

fn Hall.act_at_random(edit self, edit tx: Tx, edit rng: random.Rng, actor: Int) fails Refused {
  (client, computer) = (ClientId(actor), "c{rng.below(4)}")
  match rng.below(20) {
    0..=4 => @join(edit tx, client, "soke", people[actor])
    5..=7 => if people[actor] != "host" { @leave(edit tx, client) }
    8..=11 => @carry_out(edit tx, client, :hire(computer, :novice))
    12 => @carry_out(edit tx, client, :fire(computer))
    13 => if rng.chance(0.3) { @carry_out(edit tx, client, :start) }
    14 => @carry_out(edit tx, client, :move(:pour(:abbey)))
    15 => @carry_out(edit tx, client, :move(:open(:outfall)))
    16 => @carry_out(edit tx, client, :ask(:notes))
    else => {
      sim.sleep(1s)
      @hurry(edit tx, "soke", 1s)
    }
  }

  while @situation("soke") is some(seen) { @play_computer(edit tx, "soke", seen, :pass) }
}

data Event { actor: Name, to_ann: Text, to_host: Text }

// Before each event, ann has `backlog` bytes that she hasn't read.
fn live_in_town(seed: Int, backlog: Size) -> List<Event> {
  var state = Hall { atlas: Frozen.of(ready_atlas) }, tx = Tx.for_test()
  var rng = random.new(seed), events = List<Event>()
  clients = people.map(_ => state.connect())
  (ann, host) = (clients[0], clients[1])
  state.join(edit tx, host, "soke", "host")
  for _ in 0..200 {
    if backlog > 0 { state.tell(edit tx, ann, "x".repeat(backlog - 1)) }
    actor = rng.below(people.size)
    state.act_at_random(edit tx, edit rng, actor) catch _ {}
    news = clients.map(client => state.take_outbox(client))
    expect news.all(outbox => not outbox.is_last)
    events.push(Event {
      actor: people[actor],
      to_ann: news[0].text[backlog..],
      to_host: news[1].text,
    })
  }

  events
}

// Every game has the same drains, so that two runs can be compared.
shared type FixedRandom {}

FixedRandom is Random {
  fn below(self, _n: Int) -> Int { 0 }
  forward bytes
}

fn is_coming_or_going(line: Str, seated: Set<Text>) -> Bool {
  match line.words().list() {
    [_, "joins." | "hires" | "fires" | "makes", ..] => true
    [name, "leaves", "town."] => not seated.has(name)
    else => false
  }
}

// Follows who has a seat in a game, from a line that's sent to everyone.
fn follow_seats(edit seated: Set<Text>, line: Str) {
  if line.strip_prefix("The survey begins, with ") is some(line_up) {
    seated = Set.of(line_up.split_text(", ").map(entry => copy entry.cut(' ').0))
  } else if line.ends_with(" leaves town.") or line.ends_with(" out of this game.") {
    seated.swap_remove(line.cut(' ').0)
  } else if line == "== The survey is over." {
    seated = Set()
  }
}

test "whatever happens, someone who is behind misses just other people's coming and going" (
  seed: u32,
) with Random = FixedRandom {} {
  set_time_limit(120s)
  backlog = sim.one_of([16_000, 16_384, 16_385, 50_000])
  (keeping_up, behind) = (live_in_town(seed, 0), live_in_town(seed, backlog))
  var seated = Set<Text>()
  for at, event in keeping_up {
    var expected = ""
    for line in event.to_ann.lines() {
      is_left_out = backlog + expected.size > 16_384
        and event.actor != "ann"
        and is_coming_or_going(line, seated)
      if not is_left_out { expected.add("{line}\n") }
    }

    expect behind[at] == Event { ..event, to_ann: expected }
    for line in event.to_host.lines() { follow_seats(edit seated, line) }
  }
}
