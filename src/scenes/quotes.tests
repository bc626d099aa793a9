// What `odds` says of a claim.
import server/scenarios
import ../main { with_server }
import ./players { begin, hear, known_drains, say }

test "a quote is private and free, and changes as claims are settled" with scenarios {
  with_server(() => {
    begin(["ann", "bo"])
    expect say("bo", "odds a b").contains("of the 100,352 networks that fit")
    expect hear("ann") == ""

    _ = say("bo", "pass")
    is_right = say("ann", "pass\nclaim a b 1").contains("RIGHT")
    expect say("bo", "odds a b")
      .ends_with(if is_right { "so it would earn nothing.\n" } else { "so it would lose.\n" })
  })
}

test "a quote warns of the stakes that would win nothing" with scenarios {
  with_server(() => {
    begin(["ann"], known_drains())
    expect say("ann", "odds a b")
      == "That Abbey drains through Baker is true in 51,808 of the 100,352 networks that fit the"
        + " claims so far. A stake of 10 would win 9. A stake under 2 would win nothing.\n"
    expect say("ann", "odds m n")
      .ends_with("A stake of 10 would win 3. A stake under 3 would win nothing.\n")
    expect say("ann", "odds d c").ends_with("A stake of 10 would win 10.\n")
    expect say("ann", "odds a o")
      == "That Abbey drains through Outfall already follows, so it would earn nothing.\n"
    expect say("ann", "pass\nclaim a b 2").contains("RIGHT, and wins 1 coin.")

    _ = say("ann", "leave")
    begin(["ann"], known_drains())
    expect say("ann", "pass\nclaim m n 2").contains("RIGHT, and wins 0 coins.")
    expect say("ann", "rules").contains("Prizes are rounded down")
  })
}

test "a quote warns only if some stakes would win and some wouldn't, whatever the purse"
    with scenarios {
  with_server(() => {
    begin(["ann"], known_drains())
    expect say("ann", "pass\nclaim l k 1").contains("RIGHT")
    warning = "A stake of 10 would win 1. A stake under 10 would win nothing.\n"
    expect say("ann", "odds h k").ends_with(warning)
    expect say("ann", "odds p l").ends_with(
      "26,520 of the 53,040 networks that fit the claims so far. A stake of 10 would win 10.\n"
    )

    expect say("ann", "claim a b 1").contains("RIGHT")
    expect say("ann", "odds h k").ends_with(
      "25,432 of the 27,468 networks that fit the claims so far. A stake of 10 would win 0.\n"
    )

    _ = say("ann", "leave")
    begin(["ann"], known_drains())
    expect say("ann", "pass\nclaim o a 10\nclaim o a 10").contains("> Your turn, with 0 coins")
    expect say("ann", "odds m n").ends_with("A stake under 3 would win nothing.\n")
  })
}
