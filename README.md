# Dye Down the Drain

A deduction race for one to six players, over TCP. A town's drains join like the branches of a tree,
and the plans are lost. You pour dye in secret, lift manhole covers in public, and stake coins on
which street drains through which. At the end the server reveals the network, with the evidence for
each link.

    stet build
    tmp/main --listen 127.0.0.1:7000 --move-time 90s

Each player connects with any line-by-line client, such as `nc 127.0.0.1 7000`, and types:

    join soke ann          friends name the same town
    hire zed expert        if you want a computer rival
    start                  once everyone is there
    pour abbey             at dawn, in secret
    open grove             on your turn, and everyone sees the colors
    drains                 a private picture of the links that you can prove so far
    odds abbey grove       a private quote, which is free
    claim abbey grove 10   on your turn: Abbey drains through Grove, for 10 coins

`rules` and `help` teach the rest, and `map` and `notes` show what's known so far. A move has two
minutes unless `--move-time` says otherwise. An hour of silence closes a connection, but never while
you're playing a game, or watching one that you joined during. Games are kept in memory only, and
nothing is encrypted.

The server is for friends, and isn't meant to face strangers. A town has no password and nothing
limits a client's pace, so anyone who can reach it can fill a town or flood it.

While you have over 16 KB of unread news, the server leaves out the lines that only tell you of other
people's coming and going: a join, a hiring, a firing, a computer making room, or the leaving of
someone who has no seat in a game. That holds between games too. You still get every move, prompt and
report, the leaving of a seated player, and the answers to your own commands. If you keep up, you get
every line. At 64 KB of unread news, you're closed.

## The game
- There are 16 streets on a grid, and each drains into a neighbor. That allows 100,352 networks, and
  a game draws one at random.
- A game lasts four days. Each dawn you get 20 coins and pour your color, which runs until night.
- You then get four turns. On each you open a manhole, stake a claim, or pass.
- Opening costs 1 coin, or 5 for a busy street in rush hour (08:00 and 17:00).
- A claim is settled at once. A wrong one loses its stake of 1 to 10. A right one wins fair odds, up
  to 5 to 1, counted over the networks that fit the claims settled so far. So guessing doesn't pay
  on average, a claim that already follows earns nothing, and your edge is what the dye told you.
- Prizes are rounded down, so a small stake on a likely route can be right and win nothing. When 10
  coins would win something and 1 wouldn't, `odds` ends with "A stake under N would win nothing.",
  whatever your purse.
- The richest inspector wins. The game ends early if the settled claims leave only one network.

At any point in a game, anyone in town can type `drains`. It's free and isn't a move, and only the
asker sees the answer:

      Abbey ----> Baker       Cable       Dyers
                   |
                   v
      Elder       Forge       Grove       High
      ...
    Proved so far: 2 of 15 links.

It has an arrow for each link that you could prove from the settled claims, your own pours and the
colors in every day's openings. It doesn't go by where your rivals poured, which is still their
secret. So their pictures may differ from yours, and the final report may prove more. If you're put
out of the game and stay to watch, it still goes by your own pours, as `notes` does. An arrow doesn't
stop a claim from earning.

Part of one game's final report:

      Abbey ----> Baker       Cable <---- Dyers
                   |           |
                   v           v
      Elder ----> Forge ----> Grove ----> High
      ...
      Cable  -> Grove    proved by clues 1, 2
      Dyers  -> Cable    50% likely, but nothing was traced through it
      ...
       1. Day 2: red dye from Cable didn't show at Dyers.
       2. Day 2: red dye from Cable didn't show at Baker.

## Computer inspectors
Between games, anyone in a town can type `hire NAME novice` or `hire NAME expert`, and plain
`hire NAME` gets a novice. A computer takes one of the six places, as if it had just joined, and stays
until someone types `fire NAME`. It has the same pay, fees, odds and turns as you, and knows only what
you would in its seat.

- A **novice** goes by its own dye and the settled claims. It stakes up to 5, and only when it's
  certain. Against someone who only passes, it averages about 110 coins.
- An **expert** also reads its rivals' colors, and stakes up to 10 on a risk that pays on average. It
  averages about 185, and finishes ahead of a novice in about nine games of ten.

A computer's pours are as secret as yours, but its openings may hint at where it poured, as a person's
may.

People come first. Between games, someone who joins a full town replaces the computer that was hired
last. Computers play on while anyone is there to watch, and vanish with the town when the last person
goes. They move at once, and are never timed.

## What's proved
The proofs cover the rules of a game and its town, and not the server around them. It's only tested
that the server hands the game every real move, departure and timeout and no others, and gets each
message to the right person. Nothing is proved about crashes (panics), or how long a reply takes.

**The drains**
- Every drain reaches the outfall by exactly one path, from neighbor to neighbor. This is checked on
  each network as it's built, and the proof shows that the check is enough and can't be skipped.
- Every possible network is equally likely to be a game's drains, and the busy streets are drawn
  separately. The system's random numbers are trusted.
- An opening finds exactly the colors that were poured that day at or upstream of its street.

**The secrets**
- Until a game ends, the messages and refusals that you get give away nothing beyond the public
  moves, the colors in the openings and the verdicts on claims. While those are the same, you're told
  the same, wherever your rivals poured and however the drains run. That goes for a watcher too, and
  for a player who has been put out.
- Your questions are answered for your own color. You keep it until you leave town or the game ends,
  even if you're put out, and someone who joins during a game has none.
- This is proved for each kind of event: a start, a move by a person or a computer, a question, hiring,
  firing, joining, leaving, a timeout and silence. A new kind would need a proof of its own.
- That no connection has two seats in one town is checked at each join.

**Claims and coins**
- A claim is judged by the real drains. If it's true in every network that fits the settled claims,
  it earns nothing. Otherwise it wins the odds above, rounded down, or loses just its stake.
- At any odds, the least winning stake is worked out exactly: a right claim wins a coin just when it
  stakes that much or more. That `odds` warns of it is only tested.
- No move or departure changes or removes a settled claim, an opening or a pour.
- A move is played for the member who gave it, and changes only their purse, apart from the dawn's
  pay. An opening or a claim is accepted exactly when it's a working hour, the player is due, and
  they can pay. An opening costs 5 for a busy street at 08:00 or 17:00, and otherwise 1.

**Turns**
- Anyone who hasn't moved may move at dawn, and in a working hour only the next in the day's order.
  Nobody still playing is skipped or moves twice, and the hours come in order.
- Whoever is first at 08:00 goes to the back at the next dawn, if they're still playing, and the rest
  keep their order. Whoever else goes, the first in line stays first until they've led a day.
- You lose your seat in a game only by leaving or dropping, or by missing a third move in a row.
  Nobody else's move or departure puts you out.
- A miss counts against you only when you're due and your time is up, and an accepted move clears your
  misses. It's only tested that your clock starts on time, and that the server passes for you when it
  runs out and no sooner.
- A claim ends the game early exactly when the settled claims leave one network.
- The winners are the richest of those who stayed.

**The links proved so far**
- `drains` finds a link exactly when every network that fits the settled claims and the openings has
  it. It goes by the pours that it's given, and allows that any other color could have been poured
  anywhere. That it's given all the pours of your color is only tested.
- Each link that it finds is in the real drains, and is counted once. Drawing the arrows, here or in
  the final report, is only tested.
- No question, `drains` included, changes anything in a town or restarts a move's clock, and the
  answer is addressed only to the asker.

**What a slow reader can miss**
- The only lines that are marked as ones to leave out come from someone else's join, hiring or firing,
  or from their leaving with no seat in a game, and all of those are marked. No start, move, timeout,
  report or answer to your own command is, and nor is the leaving of a seated player. That the server
  leaves out just the marked lines, and only past 16 KB, is only tested.

**The reveal**
- The evidence has all 15 links of the real network. Each clue that it cites is true, and comes from
  a claim of that game, or from one of its pours and an opening on the same day.
- Where a link is called proved, no network that lacks it fits the cited clues, and each of them
  rules some network out. Any other link is really in doubt, and its odds count the networks that fit
  all that the game tested.
- An unproved link cites the route of every dye that was seen after running through it, even at the
  Outfall, and of every right claim that passes along it, unless every network fits that claim. It
  cites nothing else.
- No report is worked out when the last person in a town leaves it.

**Computers**
- Given the same luck, a computer makes the same move wherever its rivals poured and however the
  drains run, so long as the openings have shown the same colors and the claims got the same verdicts.
- A computer always chooses a move that the game would accept, and pours at every dawn. A novice's
  claims are true of the real drains.
- Going by the openings and claims that it's shown, it never opens a street that's been opened that
  day, or makes a claim that's ruled out or would win nothing. It's only tested that it's shown them
  all, and that it plays with the skill that it was hired with.
- A timeout never passes for a computer or puts one out. Whenever a game is waiting, a computer is
  due or a person is being timed. That the server then moves the computer is only tested.
- A town that has any member has a person, and is emptied when the last one leaves.
- No person is fired or replaced. A newcomer can replace only the computer that was hired last, and
  only in a full town between games. A refused join changes nothing.

## What's only tested
- Reading commands, the wording of all that's sent, and delivering it. That includes writing out
  the final report and turning its odds into percentages. One test plays a game in two worlds with
  different drains and pours, and compares every line that each connection receives.
- The time limit, who may join, and that six streets are busy.
- Who is put out, from end to end: one test plays careless games, and keeps its own count of misses.
- Who is closed for silence, and when. One test has six guests doze and wake at random for hours.
- That a flood closes no slow reader, and that 64 KB of other news does. One test lives the same random
  events twice, and compares what a reader gets when they keep up and when they're behind.
- That the report calls each arrow of `drains` proved, and no other link for someone who plays alone.
- That a proof in the report has no clue to spare, and that building the list of networks succeeds.
- Players who act at the same time, in seven simulations that vary the order.
- Who may hire and fire, and that a newcomer does get a computer's place.
- How well computers play, how they spread their pours, and that a novice ignores rivals' colors.
- How soon a computer moves, and that a person's time starts only afterward. If its thinking ever
  panics, the server logs that and passes for it.

test/referee.py plays whole games on the built server, and audits them with its own copy of the
rules. test/load.py plays 100 six-player games at once. test/floods.py floods towns beside clients that
read slowly or not at all. test/stalls.py checks that abandoned games, a shutdown, piles of claims and
`drains` don't hold the server up. test/computers.py measures the computers' pace, and their strength
over 600 games, which takes about a minute with `--thorough` and five without.

The server uses one core, and computers think on another, one at a time. A quote holds the server for
about half a millisecond, and a final report for up to about 60 ms. `drains` usually holds it for
about 2 ms, and for 50 ms in a game that was played to make it slow. A thousand full games at once
took 170 MB and 150 s in all. A computer's move takes up to about 30 ms, and beside ten towns of five
experts a quote took up to about 60 ms. With 200 such towns at once, a computer's move could take 4 s.

## Where things are
| In src/ | |
|-|-|
| street, network, atlas, census | the map, one tree of drains, the list of them all, and a count of their routes |
| odds, turns, game | the rules, with the secrets private to game |
| deduction | what one seat can work out, for `drains` and for computers |
| computer | how a computer chooses its move, from what its seat shows |
| proofs/ | the proofs about secrets, who is put out, computers and arrows, which nothing calls |
| evidence | what a finished game showed about each link |
| command, words, maps, report, help | what players type and read |
| survey, town, hall, talk, main | a timed game, its group of players, the shared state, a connection and the start |
