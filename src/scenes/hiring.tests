// Hiring and firing computers, and their places in a town.
import tasks
import server/scenarios { close, wait }
import ../main { with_server }
import ./players { founder_hint, gather, hear, is_one_refusal, movers, pass_to_the_end, say }

test "anyone in town hires and fires, and a computer's color goes by when it was hired"
    with scenarios {
  with_server(() => {
    gather(["ann"])
    expect say("ann", "hire Zed EXPERT") == "ann hires zed. In town: ann, zed (expert).\n"
    gather(["bo"])
    expect hear("ann") == "bo joins. In town: ann, zed (expert), bo.\n"
    hired = "bo hires yan. In town: ann, zed (expert), bo, yan (novice).\n"
    expect say("bo", "hire yan") == hired and hear("ann") == hired

    _ = say("ann", "start")
    expect hear("bo")
      .starts_with("The survey begins, with ann (red), zed (blue), bo (green), yan (yellow).\n")
    game = pass_to_the_end(["ann", "bo"])
    expect movers(game, "Day 1 of 4, 08:00") == "ann, zed, bo, yan"
    expect movers(game, "Day 2 of 4, 08:00") == "zed, bo, yan, ann"

    _ = hear("bo")
    expect say("bo", "fire zed") == "bo fires zed.\n" and hear("ann") == "bo fires zed.\n"
    expect say("bo", "start")
      .starts_with("The survey begins, with ann (red), bo (blue), yan (green).\n")
  })
}

test "a refused hire or fire changes nothing, and nobody else sees it" with scenarios {
  with_server(() => {
    gather(["ann"])
    _ = say("ann", "hire zed")
    gather(["bo"])
    _ = hear("ann") + hear("cy")
    for line in [
      "hire zed", "hire bo", "hire z!", "hire yan wizard", "hire", "fire bo", "fire yan",
    ] {
      expect is_one_refusal(say("ann", line))
    }

    for line in ["join soke zed", "hire yan", "fire zed"] { expect is_one_refusal(say("cy", line)) }
    expect hear("ann") + hear("bo") == ""

    _ = say("ann", "start")
    expect say("cy", "join soke cy").contains("In town: ann, zed (novice), bo, cy.\n")
    _ = hear("ann") + hear("bo")
    for speaker in ["ann", "cy"] {
      for line in ["hire yan", "fire zed"] { expect is_one_refusal(say(speaker, line)) }
    }

    expect hear("ann") + hear("bo") + hear("cy") == ""
    expect say("di", "join soke di").contains("In town: ann, zed (novice), bo, cy, di.\n")
  })
}

test "a refused hire or fire says what's wrong with it" with scenarios {
  with_server(() => {
    gather(["ann", "bo"])
    expect say("ann", "fire bo") == "! Only a computer can be fired.\n"
    expect say("ann", "fire yan") == "! Nobody here has that name.\n"
    expect say("ann", "hire z!") == "! A name is 1 to 16 letters or digits.\n"
    expect say("ann", "hire yan wizard") == "! Type: hire NAME novice, or hire NAME expert\n"
  })
}

test "a town and its computers vanish with the last person, however they go" with scenarios {
  (is_playing, way) = (each(true, false), each("leave", "quit", "drop", "silence"))
  with_server(() => {
    gather(["ann"])
    _ = say("ann", "hire c1 expert\nhire c2 expert")
    if is_playing { _ = say("ann", "start") }
    gather(["bo"])
    _ = say("bo", "leave")
    _ = hear("ann")
    match way {
      "drop" => close("ann")
      "silence" => wait(2h)
      else => { expect not say("ann", way).contains("The survey is over") }
    }

    wait(1s)
    expect say("cy", "join soke cy").ends_with("cy joins. In town: cy.\n{founder_hint}")
  })
}

test "between games, a person replaces the computer that was hired last" with scenarios {
  with_server(() => {
    gather(["ann"])
    for n in 1..=5 { _ = say("ann", "hire c{n}") }
    expect say("ann", "hire c6") == "! That town is full.\n"
    expect say("bo", "join soke c5").ends_with("\n! That name is taken.\n")
    expect hear("ann") == ""

    joined = "bo joins. In town: ann, c1 (novice), c2 (novice), c3 (novice), c4 (novice), bo.\n"
    expect say("bo", "join soke bo") == "{joined}Type start when everyone is here.\n"
    expect hear("ann") == "c5 makes room.\n{joined}"

    gather(["di"])
    expect hear("ann")
      == "c4 makes room.\ndi joins. In town: ann, c1 (novice), c2 (novice), c3 (novice), bo, di.\n"

    _ = say("ann", "start")
    expect say("cy", "join soke cy").ends_with("\n! That town is full.\n")
  })
}

test "when two people and a hire race for the last place, both people get in" with scenarios {
  with_server(() => {
    gather(["ann"])
    _ = say("ann", "hire c1\nhire c2\nhire c3\nhire c4")
    _ = simulate(
      only: [],
      () => tasks.all(
        () => say("ann", "hire c5"),
        () => say("bo", "join soke bo"),
        () => say("cy", "join soke cy"),
      ),
    )

    roll = say("ann", "fire c3\nhire c6").lines().last()
    expect roll is some(line)
      and line.starts_with("ann hires c6. In town: ann, c1 (novice), c2 (novice), ")
      and (line.ends_with("c2 (novice), bo, cy, c6 (novice).")
        or line.ends_with("c2 (novice), cy, bo, c6 (novice)."))
  })
}
