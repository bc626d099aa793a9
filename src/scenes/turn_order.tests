// Who leads each day, when players go.
import server/scenarios { wait }
import ../main { with_server }
import ./players { begin, hear, movers, pass_to_the_end, say }

// Each day's order at 08:00, in what was heard of a game.
fn morning_orders(game: Str) -> List<Text> {
  days = [1, 2, 3, 4].filter(day => game.contains("== Day {day} of 4, 08:00"))
  days.map(day => "Day {day}: {movers(game, "Day {day} of 4, 08:00")}")
}

test "when the leader leaves near the end of a day, the next in line leads the next"
    with scenarios {
  with_server(() => {
    begin(["ann", "bo", "cy"])
    for _ in 0..4 {
      for player in ["ann", "bo", "cy"] { _ = say(player, "pass") }
    }

    expect say("ann", "pass\nleave").contains("17:00")
    _ = hear("bo")
    expect morning_orders(pass_to_the_end(["bo", "cy"]))
      == ["Day 2: bo, cy", "Day 3: cy, bo", "Day 4: bo, cy"]
  })
}

test "someone who leaves at dawn was never that day's leader" with scenarios {
  with_server(() => {
    begin(["ann", "bo", "cy"])
    _ = say("ann", "leave")
    expect morning_orders(pass_to_the_end(["bo", "cy"]))
      .starts_with(["Day 1: bo, cy", "Day 2: cy, bo"])
  })
}

test "the leader still goes to the back when a rival leaves" with scenarios {
  with_server(() => {
    begin(["ann", "bo", "cy"])
    for _ in 0..2 {
      for player in ["ann", "bo", "cy"] { _ = say(player, "pass") }
    }

    expect say("bo", "leave").contains("11:00")
    _ = hear("ann")
    expect morning_orders(pass_to_the_end(["ann", "cy"]))[0] == "Day 2: cy, ann"
  })
}

test "when the leader is put out, the next in line leads the next day" with scenarios {
  with_server(move_time: 30s, () => {
    begin(["ann", "bo", "cy"])
    _ = say("ann", "pass")
    for _ in 0..3 {
      for player in ["bo", "cy"] { _ = say(player, "pass") }
      wait(31s)
    }

    expect hear("bo").contains("14:00.\nWaiting for ann (red).\nann (red) has missed 3 moves")
    expect morning_orders(pass_to_the_end(["bo", "cy"]))[0] == "Day 2: bo, cy"
  })
}
