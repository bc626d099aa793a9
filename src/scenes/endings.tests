// A game's report and its result.
import server/scenarios { close }
import ../main { with_server }
import ./players { begin, gather, hear, pass_to_the_end, say }

test "the network that's revealed is the one that the dye ran through" with scenarios {
  with_server(() => {
    begin(["ann", "bo"])
    _ = say("ann", "pour abbey")
    _ = say("bo", "pass")
    went_by_baker = say("ann", "open baker").contains("RED")
    _ = say("bo", "open elder")
    expect not say("bo", "leave").contains("Abbey")

    ending = say("ann", "pass\n".repeat(19))
    expect ending.contains("ann (red) poured at Abbey on day 1.\nbo (blue) poured nothing.")
    expect ending.lines().count(line => line.contains(" -> ")) == 15
    expect ending.contains(
      "  Abbey  -> {if went_by_baker { "Baker" } else { "Elder" }}    proved by"
    )
  })
}

test "a route that was tested three times gives one clue" with scenarios {
  with_server(() => {
    begin(["ann"])
    _ = say("ann", "pour abbey\nopen outfall\nopen outfall\npass\npass")
    expect say("ann", "pour abbey\nopen outfall").count("to open Outfall: RED.") == 1
    expect pass_to_the_end(["ann"])
      .contains("\nThe clues:\n   1. Day 1: red dye from Abbey showed at Outfall.\n\nCoins: ")
  })
}

test "when the last player drops, a watcher still gets the final report" with scenarios {
  with_server(() => {
    begin(["ann"])
    gather(["bo"])
    close("ann")
    heard = hear("bo")
    expect heard.starts_with("ann leaves town.\n\n== The survey is over.\n")
    expect heard.lines().count(line => line.contains(" -> ")) == 15
    expect heard.ends_with("Nobody stayed to the end. Type start to survey a new town.\n")
  })
}

test "two players who only pass share the win" with scenarios {
  with_server(() => {
    begin(["ann", "bo"])
    expect pass_to_the_end(["ann", "bo"]).ends_with(
      "\nCoins: ann (red) 80, bo (blue) 80.\n"
        + "It's a tie: bo (blue), ann (red). Type start to survey a new town.\n"
    )
  })
}
