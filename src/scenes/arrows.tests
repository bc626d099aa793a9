// The links that `drains` draws.
import server/scenarios
import ../main { with_server }
import ./players { begin, gather, hear, is_one_refusal, known_drains, pass_to_the_end, say }

pub const no_arrows = """
    Abbey       Baker       Cable       Dyers


    Elder       Forge       Grove       High


    Ivy         Jetty       King        Lamb


    Market      Nettle      Outfall     Pump
  Proved so far: 0 of 15 links.

  """

// What `drains` answers when the only arrow is between these two streets of one row.
fn one_arrow(without: Str, drawn: Str) -> Text {
  no_arrows.replace(without, drawn).replace("0 of 15", "1 of 15")
}

pub fn abbey_to_baker() -> Text { one_arrow("Abbey       Baker", "Abbey ----> Baker") }

test "there are no drains to draw outside a town or between games" with scenarios {
  with_server(() => {
    expect say("ann", "help").contains("\ndrains  ")
    expect say("ann", "drains") == "! First join a town: join TOWN YOURNAME\n"
    gather(["ann"])
    expect say("ann", "drains") == "! There's no game yet. Type start.\n"
    _ = say("ann", "start")
    expect is_one_refusal(say("ann", "drains abbey"))
    _ = pass_to_the_end(["ann"])
    expect say("ann", "drains") == "! There's no game yet. Type start.\n"
  })
}

test "a link that's only likely gets no arrow" with scenarios {
  with_server(() => {
    begin(["ann"], known_drains())
    expect say("ann", "drains") == no_arrows
    expect say("ann", "pour abbey\nopen baker").contains("to open Baker: RED.")
    expect say("ann", "drains") == no_arrows
  })
}

test "dye that fails to show proves a link, and a claim on it still earns" with scenarios {
  with_server(() => {
    begin(["ann"], known_drains())
    expect say("ann", "pour abbey\nopen elder").contains("to open Elder: clear water.")
    expect say("ann", "drains") == abbey_to_baker()
    expect say("ann", "odds a b").contains("true in 51,808 of the 100,352 networks")
    expect say("ann", "claim a b 10").contains("RIGHT, and wins 9 coins.")
  })
}

test "the dye of every day counts toward the arrows" with scenarios {
  with_server(() => {
    begin(["ann"], known_drains())
    _ = say("ann", "pour abbey\nopen elder\npass\npass\npass")
    expect say("ann", "pour baker\nopen cable").contains("to open Cable: clear water.")
    expect say("ann", "DRAINS") == """
        Abbey ----> Baker       Cable       Dyers
                     |
                     v
        Elder       Forge       Grove       High


        Ivy         Jetty       King        Lamb


        Market      Nettle      Outfall     Pump
      Proved so far: 2 of 15 links.

      """
  })
}

test "a wrong claim proves a link to everyone, and asking is private and free" with scenarios {
  with_server(() => {
    begin(["ann", "bo"], known_drains())
    gather(["cy"])
    _ = say("bo", "pass")
    expect say("ann", "pass\nclaim pump lamb 1").contains("WRONG")
    _ = hear("bo") + hear("cy")

    for asker in ["ann", "bo", "cy"] {
      expect say(asker, "drains") == one_arrow("Outfall     Pump", "Outfall <-- Pump")
      expect hear("ann") + hear("bo") + hear("cy") == ""
    }

    expect say("ann", "map")
      .ends_with("Coins: bo (blue) 20, ann (red) 19.\nWaiting for bo (blue).\n")
  })
}

test "ruling out a street's other neighbors proves a link, and a new game has no arrows"
    with scenarios {
  with_server(() => {
    begin(["ann"], known_drains())
    _ = say("ann", "pour abbey\nopen elder")
    expect say("ann", "claim elder forge 1\nclaim elder abbey 1").count("WRONG") == 2
    expect say("ann", "drains") == """
        Abbey ----> Baker       Cable       Dyers


        Elder       Forge       Grove       High
         |
         v
        Ivy         Jetty       King        Lamb


        Market      Nettle      Outfall     Pump
      Proved so far: 2 of 15 links.

      """

    _ = pass_to_the_end(["ann"])
    _ = say("ann", "start")
    expect say("ann", "drains") == no_arrows
  })
}

test "an arrow never gives away where a rival poured, even once they've gone" with scenarios {
  with_server(() => {
    begin(["ann", "bo"], known_drains())
    gather(["cy"])
    _ = say("bo", "pour abbey")
    _ = say("ann", "pass\nopen elder")
    _ = hear("bo") + hear("cy")
    expect say("bo", "drains") == abbey_to_baker()
    expect say("ann", "drains") == no_arrows and say("cy", "drains") == no_arrows

    _ = say("bo", "leave") + hear("ann")
    expect say("ann", "drains") == no_arrows

    // Blue in Abbey itself is something that anyone can go by.
    _ = say("ann", "open abbey") + hear("cy")
    expect say("ann", "drains") == abbey_to_baker() and say("cy", "drains") == abbey_to_baker()
  })
}
