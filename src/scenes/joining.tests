// Joining and leaving a town.
import tasks
import server/scenarios { close }
import ../main { with_server }
import ./players { founder_hint, gather, hear, say }

test "players hear who comes to their town and who goes, and no other town does" with scenarios {
  with_server(() => {
    expect hear("ann").starts_with("DYE DOWN THE DRAIN\n")
    expect say("ann", "join soke ann\r") == "ann joins. In town: ann.\n{founder_hint}"
    expect say("cy", "join fenby cy").ends_with("cy joins. In town: cy.\n{founder_hint}")
    _ = say("bo", "join soke bo")
    expect hear("ann") == "bo joins. In town: ann, bo.\n"

    close("bo")
    expect hear("ann") == "bo leaves town.\n"
    expect hear("cy") == ""
  })
}

test "a town holds six" with scenarios {
  with_server(() => {
    gather(["a", "b", "c", "d", "e", "f"])
    expect say("g", "join soke g").ends_with("! That town is full.\n")
    _ = say("a", "quit")
    expect say("g", "join soke g")
      == "g joins. In town: b, c, d, e, f, g.\nType start when everyone is here.\n"
  })
}

test "of players who want one name at the same time, just one gets it" with scenarios {
  with_server(() => {
    replies = simulate(only: [], () => tasks.map_index(3, i => say("c{i}", "join soke ann")))
    expect replies.count(reply => reply.ends_with("In town: ann.\n{founder_hint}")) == 1
    expect replies.count(reply => reply.ends_with("! That name is taken.\n")) == 2
  })
}
