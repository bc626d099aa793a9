// The first example in README.md, and what that page says of it.
import server/scenarios
import ../main { with_server }
import ../network { Network }
import ../samples { ready_atlas }
import ../street { Street }
import ./arrows { abbey_to_baker, no_arrows }
import ./players { fix_next_game, say }

const win = "RIGHT, and wins 9 coins."
const loss = "WRONG, and loses 10 coins."

// Types all of the example at once, and returns what ann hears.
pub fn type_example() -> Text {
  say(
    "ann",
    """
      join soke ann
      start
      pour abbey
      open elder
      drains
      odds abbey baker
      claim abbey baker 10
      """,
  )
}

// The initials of the streets that water from this one passes, down to the Outfall.
fn way_down(drains: Network, from: Street) -> Text {
  next = drains.next(from) else return ""
  next.name.first_bytes(1) + way_down(drains, next)
}

// This is the page's account of the example, so change the two together. `way` is Abbey's way down.
fn expect_what_readme_says(heard: Str, way: Str) {
  expect not heard.contains("\n! ")
  expect heard.contains("That Abbey drains through Baker is true in ")
  if heard.contains("Elder: clear water.") {
    expect heard.contains(abbey_to_baker())
    expect heard.contains(win)
  } else {
    expect heard.contains("Elder: RED.")
    expect heard.contains(no_arrows)
    expect heard.contains(if way.has('b') { win } else { loss })
  }
}

test "the example's claim wins whenever Abbey's water passes Baker" with scenarios {
  (way, dye, links, verdict) = each(
    ("bfjno", "clear water", 1, win),
    ("eimno", "RED", 0, loss),
    ("bfeimno", "RED", 0, win),
    ("efbcgko", "RED", 0, win),
  )
  at = ready_atlas.networks.find_where(drains => way_down(drains, :abbey) == way)
    else panic("water can run that way")
  with_server(() => {
    fix_next_game(at)
    heard = type_example()
    expect heard.contains("to open Elder: {dye}.\n")
    expect heard.contains("Proved so far: {links} of 15 links.\n")
    expect heard.contains("ann (red) stakes 10 that Abbey drains through Baker: {verdict}\n")
    expect_what_readme_says(heard, way)
  })
}

// The example's dye and its claim are both about Abbey's water, so the other drains don't matter.
test "README.md is right about its example, whichever way Abbey's water runs" with scenarios {
  var places = Map<Text, Int>()
  for at, drains in ready_atlas.networks { places[way_down(drains, :abbey)] = at }
  with_server(() => {
    for way, at in places {
      fix_next_game(at, busy_seed: at)
      expect_what_readme_says(type_example(), way)
      _ = say("ann", "leave")
    }
  })
}

test "about one in eight of the networks where Elder shows red take Abbey's water past Baker" {
  ways = ready_atlas.networks.map(drains => way_down(drains, :abbey))
  expect ways.count(way => way.has('e')) == 55_840
  expect ways.count(way => way.has('e') and way.has('b')) == 7_296
}
