// The texts that teach the game.
import ./game { daily_budget, rush_fee, usual_fee }
import ./odds { max_odds, max_stake }
import ./survey { max_misses }
import ./town { max_members }
import ./turns { Hour, last_day }

pub const greeting = """
  DYE DOWN THE DRAIN
  The plans of the town's drains are lost, and you're one of the inspectors racing to map them.
  Type rules to learn the game, help for the commands, or: join TOWN YOURNAME
  """

pub const commands = """
  join TOWN YOURNAME        join a town, or found one. Friends use the same TOWN
  hire NAME novice|expert   between games, add a computer rival. Just hire NAME gets a novice
  fire NAME                 between games, send a computer away
  start                     begin a game with everyone in the town
  pour STREET               at dawn, pour your dye in secret
  open STREET               on your turn, lift a cover and show everyone the colors
  claim FROM THROUGH STAKE  on your turn, stake coins that FROM drains through THROUGH
  pass                      do nothing this turn
  odds FROM THROUGH         ask in private what that claim would pay
  map                       the streets, today's dye and everyone's coins
  drains                    the links that you can prove so far, drawn with arrows
  notes                     your pours, and every opening and claim so far
  rules, help, leave, quit
  A street's first letter will do, as in: claim a g 5
  """

pub fn rules() -> Text {
  rush_hours = Hour.all.filter(hour => hour.is_rush).map(hour => hour.clock).join(" and ")
  """
    Each street drains into one street beside it on the map (never diagonally), and
    so on down to the Outfall. Up to {max_members} inspectors have {last_day} days to find out how.

    At dawn you're paid {daily_budget} coins, and secretly pour your dye into one street. All
    day it shows there and at every street downstream. It's gone by morning.

    Then you get {Hour.all.size} turns. On each you may do one thing:
    - Open a manhole for {usual_fee.with_noun("coin", "coins")}. Everyone sees the colors, but only you know where
      yours started. In rush hour ({rush_hours}) a busy street costs {rush_fee}.
    - Claim that one street drains through another, however far downstream, for a
      stake of 1 to {max_stake}. It's settled at once, in public. If you're wrong you lose the
      stake. If you're right you win at fair odds, up to {max_odds} to 1, going by the
      networks that fit the claims so far. So surprises pay best, and a claim that
      already follows earns nothing. Prizes are rounded down to whole coins.

    Watch your rivals' colors too: two streets that show one color are on one path.
    The richest inspector wins, when the last day ends or nothing is left to discover.
    A move that takes too long is passed, and {max_misses} of those in a row put you out.

    Between games you can hire computer rivals, or fire them. They play by these rules,
    and know only what you would in their seat. A novice goes by its own dye and the
    settled claims, and claims only what it's sure of. An expert reads your color too,
    and takes risks. If the town is full, the last one hired makes room for a person.
    """
}
