// What is left out for someone who reads slowly, and when they are closed.
import server/scenarios { wait }
import ../main { with_server }
import ./players { begin, gather, hear, hear_last_words, hear_while_open, pass_to_the_end, say }

// Types these lines 2,000 times, and reads all the answers. A coming and a going that often is more
// news than the network and an outbox can hold together for anyone who isn't reading.
fn flood(player: Str, lines: Str) {
  for _ in 0..10 {
    expect not say(player, "{lines}\n".repeat(200)).contains("\n! ")
  }
}

test "a watcher who keeps coming and going costs a slow player no seat and no news" with scenarios {
  with_server(() => {
    begin(["ann", "bo", "di"])
    flood("cy", "join soke cy\nleave")
    _ = say("ann", "pour a") + say("di", "leave")
    flood("cy", "join soke cy\nleave")
    news = hear_while_open("bo").lines().filter(line => not line.starts_with("cy "))
    expect news == ["ann (red) pours in secret.", "di leaves town."]

    _ = say("cy", "join soke cy")
    expect hear("bo") == "cy joins. In town: ann, bo, cy.\n"
    expect say("bo", "pour b").starts_with("bo (blue) pours in secret.\n")
    expect pass_to_the_end(["bo", "ann"]).lines().count(line => line.contains(" -> ")) == 15
  })
}

test "hiring and firing between games doesn't close a slow reader" with scenarios {
  with_server(() => {
    gather(["ann", "bo"])
    flood("ann", "hire zed\nfire zed")
    _ = say("ann", "start")
    heard = hear_while_open("bo")
    expect heard.contains("\nThe survey begins, with ann (red), bo (blue).\n")
    expect heard.ends_with("> Choose a drain for your blue dye: pour STREET\n")
  })
}

test "a player whose line a flood has filled isn't closed for being slow to read it"
    with scenarios {
  with_server(() => {
    begin(["ann", "bo"])
    flood("cy", "join soke cy\nleave")
    wait(3m)
    _ = hear_while_open("bo")
    expect say("bo", "pour b").starts_with("bo (blue) pours in secret.\n")
  })
}

test "someone who never reads is cut off a minute after 64 KB of news has piled up" with scenarios {
  with_server(move_time: 1s, () => {
    gather(["ann", "bo"])
    flood("ann", "hire zed\nfire zed")
    _ = say("ann", ["a", "b", "c", "d"].map(letter => "hire {letter.repeat(16)}").join("\n"))
    var news = ""
    while news.size < 52_000 {
      news.add(say("ann", "start"))
      wait(7s)
      news.add(hear("ann"))
    }

    expect not news.contains("bo leaves town.")
    wait(45s)
    expect hear("ann") == ""
    wait(15s)
    expect hear("ann") == "bo leaves town.\n"
  })
}

test "someone whose line is full is still closed for silence, and cut off" with scenarios {
  with_server(() => {
    gather(["ann", "bo"])
    flood("ann", "hire zed\nfire zed")
    wait(59m)
    expect say("ann", "") == ""
    wait(2m + 1s)
    expect hear("ann") == "bo leaves town.\n"
    expect not hear_last_words("bo").contains("Goodbye")
  })
}
