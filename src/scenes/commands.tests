// Reading commands, and the advice for a mistake.
import server/scenarios { write_bytes }
import ../main { with_server }
import ./players { begin, gather, hear, hear_while_open, say }

test "help and the rules can be read before joining, but there's no map until a game starts"
    with scenarios {
  with_server(() => {
    expect say("ann", "help").contains("claim FROM THROUGH STAKE")
    expect say("ann", "rules").contains("In rush hour (08:00 and 17:00) a busy street costs 5.")
    expect say("ann", "help").contains("hire NAME novice|expert")
    expect say("ann", "rules").contains("you can hire computer rivals, or fire them.")
    gather(["ann"])
    expect say("ann", "map") == "! There's no game yet. Type start.\n"
    _ = say("ann", "start")

    // Six streets are busy, and the last star is in the key.
    expect say("ann", "map").count("*") == 7
  })
}

test "a mistake gets advice, and the connection stays open until quit" with scenarios {
  with_server(() => {
    gather(["ann"])
    expect say("ann", "dig").starts_with("! I don't know that command.")
    expect say("ann", "join fenby ann") == "! You're already in soke. Type leave first.\n"
    expect say("ann", "leave") == "ann leaves town.\n"
    expect say("ann", "leave") == "! First join a town: join TOWN YOURNAME\n"

    reply = write_bytes("ann", "quit\n", 1s)
    expect reply.bytes() == "Goodbye.\n" and reply.is_closed()
  })
}

test "a command with words to spare is refused with its form, and isn't carried out"
    with scenarios {
  with_server(() => {
    begin(["ann"])
    _ = say("ann", "pour a") + hear("cy")
    expect say("ann", "pass now") == "! Type: pass\n"
    expect say("ann", "HELP claim") == "! Type: help\n"
    expect say("ann", "drains abbey") == "! Type: drains\n"
    expect say("ann", "leave now") == "! Type: leave\n"
    expect say("ann", "quit now") == "! Type: quit\n" and hear_while_open("ann") == ""
    expect say("ann", "pass").starts_with("ann (red) passes.\n\n== Day 1 of 4, 11:00.")

    expect say("cy", "map abbey") == "! Type: map\n"
    expect say("cy", each("dance", "dance now"))
      == "! I don't know that command. Type help for a list.\n"
  })
}

test "a line that's too long ends the connection" with scenarios {
  with_server(() => {
    gather(["ann"])
    reply = write_bytes("ann", "x".repeat(300), 1s)
    expect reply.bytes() == "That line is too long. Goodbye.\n" and reply.is_closed()
  })
}

test "a line may have 256 bytes, and no more" with scenarios {
  with_server(() => {
    _ = hear("ann")
    expect say("ann", "x".repeat(256)) == "! I don't know that command. Type help for a list.\n"
    expect hear_while_open("ann") == ""

    reply = write_bytes("ann", "{"x".repeat(257)}\n", 1s)
    expect reply.bytes() == "That line is too long. Goodbye.\n" and reply.is_closed()
  })
}
