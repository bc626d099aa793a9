# Dye Down the Drain

This is a server for a deduction game that one to six friends play by typing lines. A town's drains
join like the branches of a tree, and the plans are lost. You pour dye in secret, lift manhole covers
in public, and stake coins on which street drains through which. At the end the server reveals the
network, with the evidence for each link.

## Start a server and play
Build the server and start it:

    stet build
    tmp/main --listen 127.0.0.1:7000

In another terminal, connect with any line-by-line client, such as `nc 127.0.0.1 7000`. These lines
begin a game on your own:

    join soke ann
    start
    pour abbey
    open elder
    drains
    odds abbey baker
    claim abbey baker 10

You join a new town called soke as ann, pour your red dye at Abbey, and look for it under Elder. Abbey
is in a corner, so it runs straight into either Elder or Baker. If Elder's water is clear, `drains`
draws an arrow from Abbey to Baker. If Elder shows red, there's no arrow yet.

You then ask for the odds that Abbey drains through Baker, and stake 10 coins on it. A street drains
through every street on its way to the Outfall, however far down. So if Elder was clear, you win 9
coins. If it showed red, you'll probably lose your 10, but about one time in eight Abbey's water passes
both Elder and Baker, in either order, and you still win 9.

To play with friends, have them join the same town before anyone types `start`. You then take turns,
so wait for a line that begins with `>` before each move. Type `rules` and `help` to learn the rest,
and `map` and `notes` to see what's known so far.

## The game
- There are 16 streets on a grid, and each drains into a neighbor, on down to the Outfall. That allows
  100,352 networks, and a game draws one at random.
- A game lasts four days. Each dawn you get 20 coins and pour your color, which runs until night.
- You then get four turns. On each you open a manhole, stake a claim, or pass.
- Opening costs 1 coin, or 5 for a busy street in rush hour, which is at 08:00 and 17:00.
- A claim is settled at once, in public. A wrong one loses its stake of 1 to 10. A right one wins fair
  odds of up to 5 to 1, rounded down, counted over the networks that fit the claims settled so far. So
  guessing doesn't pay on average, and your edge is what the dye told you.
- `odds` quotes a claim, and `drains` draws an arrow for each link that you can prove from the settled
  claims, the openings and your own pours. Both are private and free, and neither is a move. The report
  knows everyone's pours, so it may prove more.
- A move has two minutes, unless the server is given a `--move-time` from `1s` to `5m`. If you miss
  three moves in a row, you're put out of that game.
- The richest inspector wins. The game ends early if the settled claims leave only one network.

Between games, you can add a computer rival with `hire NAME novice` or `hire NAME expert`. A novice
goes by its own dye and the settled claims, and stakes up to 5 when it's certain. An expert also reads
its rivals' colors, and stakes up to 10 on a risk that pays on average. A computer takes one of the six
places until someone types `fire NAME`. Between games, a person who joins a full town replaces the
computer that was hired last.

## What's proved
The proofs cover the rules of a game and its town, and not the server around them. They say nothing of
crashes or speed. Each item is named after its rule in NOTES.md, and says where to look in src/.

- **Drains** (network, atlas). Every drain reaches the outfall by exactly one path, which is checked on
  each network as it's built. Every network is equally likely, if the system's random numbers are fair.
- **Dye** (game). An opening finds exactly the colors that were poured that day at or upstream of it.
- **Secrets** (proofs/secrets/). Until a game ends, what its town writes to you gives away nothing of
  where your rivals poured or how the drains run, beyond the public moves, the colors in the openings
  and the verdicts. That relies on no connection being in a town twice, which is checked at each join.
- **Claims** (game, odds). A claim is judged by the real drains, and earns nothing if it already
  follows. Otherwise it wins the odds above, or loses just its stake.
- **Coins** (game). A move changes only the mover's purse, apart from the dawn's pay. An opening costs
  the fee above, and the winners are the richest of those who stayed.
- **Turns** (turns). Nobody moves out of turn or is skipped, and a rival's going never costs you your
  day in the lead.
- **Seats** (proofs/seats/, town). You lose your seat only by going, or by missing a third move in a row.
- **Arrows** (proofs/arrows/, deduction, town). Each link that `drains` finds is in the real drains,
  and asking changes nothing in the town.
- **Reveal** (evidence). The evidence has all 15 real links, and each clue that it cites is true. Where
  it calls a link proved, no network that lacks the link fits those clues.
- **Computers** (proofs/computers/, computer). A computer chooses only by what a person in its seat
  would know, and the game accepts its choice. A novice's claims are right, and a town is emptied when
  its last person goes.
- **Gossip** (proofs/gossip/, town). Only other people's comings and goings are marked as lines that a
  slow reader can miss, and the leaving of a seated player never is.

## What's only tested
- The server reads each command, hands the game every move, departure and timeout, and gets each
  message to the right person, even when players act at the same time.
- The words and pictures are right, including the report, the arrows, and the warning in `odds` that a
  stake would win nothing.
- `drains` and the computers are given all that they should see, and a proof in the report has no clue
  to spare.
- Moves are timed, silent people are closed, and slow readers miss just the marked lines, as this page
  says.
- The right people may join, hire and fire, and six streets are busy.
- Computers move promptly, and play with the skill that they were hired with.

## Running a server
The server is for friends, and isn't meant to face strangers. A town has no password and nothing
limits a client's pace, so anyone who can reach it can fill a town or flood it. Nothing is encrypted,
and games are kept in memory only. A town lasts until its last person goes.

An hour of silence closes a connection, but never while you're playing a game, or watching one that
you joined during.

While you have over 16 KB of unread news, the server leaves out the lines that only tell you of other
people's coming and going: a join, a hiring, a firing, a computer making room, or the leaving of
someone who has no seat in a game. That holds between games too. You still get every move, prompt and
report, the leaving of a seated player, and the answers to your own commands. If you keep up, you get
every line. At 64 KB of unread news, you're closed.

The server uses one core, and computers think on another, one at a time. On a quiet server, a final
report takes up to about 60 ms, `drains` usually takes about 2 ms, and a computer's move takes up to
about 30 ms. A busy server is slower: with 200 towns of five experts, a computer's move could take 4 s.

## Where things are
| In src/ | |
|-|-|
| street, network, atlas, census | the map, one tree of drains, the list of them all, and a count of their routes |
| odds, turns, game | the rules, with the secrets private to game |
| deduction, computer, evidence | what one reader can work out, a computer's choice, and what a finished game showed |
| command, words, maps, report, help | what players type and read |
| survey | a game with its names and its time limit |
| town, town/ | a group of players: where each stands, who comes and goes, and who is told what |
| hall, hall/ | the shared state, with its outboxes, silence, timer and computers' runner |
| talk, main | one connection, and the server's start |
| proofs/ | proofs that nothing calls, in a folder for each rule |
| scenes/ | tests of the server on a simulated network and clock, in a file for each subject |
| samples, sample_games | what the unit tests share |

`stet prove` checks the proofs, and `stet test --scripts` runs the tests. The scripts in test/ run the
built server, to audit whole games and to measure load, floods, stalls and the computers.
