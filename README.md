# Dye Down the Drain

A deduction race for one to six players, over TCP. A town's drains join like the branches of a tree,
and the plans are lost. You pour dye in secret, lift manhole covers in public, and stake coins on
which street drains through which. At the end the server reveals the network, with the evidence for
each link.

    stet build
    tmp/main --listen 127.0.0.1:7000 --move-time 90s

Each player connects with any line-by-line client, such as `nc 127.0.0.1 7000`, and types:

    join soke ann          friends name the same town
    start                  once everyone is there
    pour abbey             at dawn, in secret
    open grove             on your turn, and everyone sees the colors
    odds abbey grove       a private quote, which is free
    claim abbey grove 10   on your turn: Abbey drains through Grove, for 10 coins

`rules` and `help` teach the rest, and `map` and `notes` show what's known so far. A move has two
minutes unless `--move-time` says otherwise. Games are kept in memory only, and nothing is encrypted.

## The game
- There are 16 streets on a grid, and each drains into a neighbor. That allows 100,352 networks, and
  a game draws one at random.
- A game lasts four days. Each dawn you get 20 coins and pour your color, which runs until night.
- You then get four turns. On each you open a manhole, stake a claim, or pass.
- Opening costs 1 coin, or 5 for a busy street in rush hour (08:00 and 17:00).
- A claim is settled at once. A wrong one loses its stake of 1 to 10. A right one wins fair odds, up
  to 5 to 1, counted over the networks that fit the claims settled so far. So guessing doesn't pay
  on average, a claim that already follows earns nothing, and your edge is what the dye told you.
- The richest inspector wins. The game ends early if the settled claims leave only one network.

Part of one game's final report:

      Abbey ----> Baker       Cable <---- Dyers
                   |           |
                   v           v
      Elder ----> Forge ----> Grove ----> High
      ...
      Cable  -> Grove    proved by clues 1, 2
      Dyers  -> Cable    50% likely, but nothing was traced through it
      ...
       1. Day 2: red dye from Cable didn't show at Dyers.
       2. Day 2: red dye from Cable didn't show at Baker.

## What's proved
- In any network, each street but the outfall leads to one neighbor, reaches the outfall, and never
  flows back to itself. This is checked on each network as it's built, and the proof shows that the
  check is enough and can't be skipped.
- An opening finds exactly the colors that were poured that day at or upstream of its street.
- A pour leaves the public board, and each rival's own list of pours, the same wherever it goes in.
  The game gives up its network and its full list of pours only when it's over.
- A claim is judged by the real drains. If it's true in every network that fits the settled claims,
  it earns nothing. Otherwise it wins the odds above, rounded down, or loses just its stake.
- A move changes only the mover's purse, apart from the dawn's pay. An opening or a claim is accepted
  exactly when it's a working hour, the player is due, and they can pay. An opening costs extra
  exactly when the street is busy and it's rush hour.
- Each link in the evidence is a real one. Where it's called proved, none of the listed networks that
  lack the link fits the clues that are cited.

## What's only tested
- That the list of networks is complete, which the odds and the evidence rely on.
- Whose move it is, which hours are rush hours, the time limit, the early ending and who wins.
- That the evidence covers every link, that its clues are true, and its percentages.
- Reading commands, the wording of all that's sent, and sending it to the right players. That
  includes keeping your pours out of your rivals' messages.

test/referee.py plays whole games on the built server, and audits them with its own copy of the
rules. test/load.py plays 100 six-player games at once. The server uses one core, and a final report
holds it for up to about 60 ms. A thousand full games at once took 190 MB and 100 s in all.

## Where things are
| In src/ | |
|-|-|
| street, network, atlas | the map, one tree of drains, and the list of them all |
| odds, turns, game | the rules, with the secrets private to game |
| evidence | what a finished game showed about each link |
| command, words, maps, report, help | what players type and read |
| survey, town, hall, talk, main | a timed game, its group of players, the shared state, a connection and the start |
