// A game's report and its result.
import server/scenarios { close }
import ../main { with_server }
import ./players { begin, gather, hear, say }

test "the network that's revealed is the one that the dye ran through" with scenarios {
  with_server(() => {
    begin(["ann", "bo"])
    _ = say("ann", "pour abbey")
    _ = say("bo", "pass")
    went_by_baker = say("ann", "open baker").contains("RED")
    _ = say("bo", "open elder")
    expect not say("bo", "leave").contains("Abbey")

    ending = say("ann", "pass\n".repeat(19))
    expect ending.contains("ann (red) poured at Abbey on day 1.\nbo (blue) poured nothing.")
    expect ending.lines().count(line => line.contains(" -> ")) == 15
    expect ending.contains(
      "  Abbey  -> {if went_by_baker { "Baker" } else { "Elder" }}    proved by"
    )
  })
}

test "when the last player drops, a watcher still gets the final report" with scenarios {
  with_server(() => {
    begin(["ann"])
    gather(["bo"])
    close("ann")
    heard = hear("bo")
    expect heard.starts_with("ann leaves town.\n\n== The survey is over.\n")
    expect heard.lines().count(line => line.contains(" -> ")) == 15
    expect heard.ends_with("Nobody stayed to the end. Type start to survey a new town.\n")
  })
}
