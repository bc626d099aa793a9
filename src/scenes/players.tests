// What a scene's players do. Each connection is named after its player. A helper that only one
// subject needs is in that subject's file.
import server/scenarios { write_bytes }
import ../samples { ready_atlas }
import ../street { Street }

// Types a line, and returns all that has arrived for that player since they last looked.
pub fn say(player: Str, line: Str) -> Text {
  write_bytes(player, "{line}\n", 200ms).bytes().utf8_lossy()
}

pub fn hear(player: Str) -> Text { write_bytes(player, "", 200ms).bytes().utf8_lossy() }

// Returns all that has arrived for a player, who must still be connected.
pub fn hear_while_open(player: Str) -> Text {
  reply = write_bytes(player, "", 200ms)
  expect not reply.is_closed()
  reply.bytes().utf8_lossy()
}

// Returns all that has arrived for a player, who must have been closed.
pub fn hear_last_words(player: Str) -> Text {
  reply = write_bytes(player, "", 200ms)
  expect reply.is_closed()
  reply.bytes().utf8_lossy()
}

// Puts the players in the town of soke, with nothing left for them to read.
pub fn gather(players: [Str]) {
  for player in players { _ = say(player, "join soke {player}") }
  for player in players { _ = hear(player) }
}

// Chooses what the next game draws: a seed for its busy streets, and then its place in the atlas.
pub fn fix_next_game(drains: Int, busy_seed: Int = 0) {
  for draw in [busy_seed, drains] { Random.below.answer_next(draw) }
}

// The place in the atlas of these drains:
//   Abbey  > Baker    Cable  > Dyers
//              v                 v
//   Elder    Forge  > Grove  > High
//     v                          v
//   Ivy    > Jetty  < King   < Lamb
//              v
//   Market > Nettle > Outfall < Pump
pub fn known_drains() -> Int {
  leads_to = "bfdhighljnjknooo"
  ready_atlas.networks.find_where(network => {
    Street.all.all(from => network.pipes[Int(from)].name[0] == leads_to[Int(from)])
  }) else panic("it's a tree")
}

// Starts a game, with nothing left for the players to read. `drains` is a place in the atlas, and
// is drawn at random if it isn't given.
pub fn begin(players: [Str], drains: Int? = none) {
  gather(players)
  if drains is some(at) { fix_next_game(at) }
  _ = say(players[0], "start")
  for player in players { _ = hear(player) }
}

// The players pass whenever they can, until the game is over. Returns all that the first one hears.
pub fn pass_to_the_end(players: [Str]) -> Text {
  var heard = ""
  while not heard.contains("The survey is over") {
    for player in players[1..] { _ = say(player, "pass") }
    heard.add(hear(players[0]))
    if not heard.contains("The survey is over") { heard.add(say(players[0], "pass")) }
  }

  heard
}

// Those who moved in this hour of a game, in order.
pub fn movers(game: Str, hour: Str) -> Text {
  news = game.split_text("== ").first_where(each => each.starts_with(hour)) else panic("it came")
  moves =
    news.lines().filter(line => [") passes", ") pays", ") stakes"].any(verb => line.contains(verb)))
  moves.map(line => line.cut(' ').0).join(", ")
}

pub fn is_one_refusal(reply: Str) -> Bool { reply.starts_with("! ") and reply.count("\n") == 1 }

pub const founder_hint = "Type start when everyone is here. For a computer rival, type hire NAME.\n"

pub const silent_goodbye = "You've been silent for too long. Goodbye.\n"
