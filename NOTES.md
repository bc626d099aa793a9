# Notes

## Open questions about the spec
- Should the comings and goings that were sent count toward the 64 KB limit? They do, since that limit
  was to stay as it is. So after a flood has used its 16 KB, another 48 KB of unread news of games
  closes someone, which is the one way that a flood can bring a closing nearer, despite rule 17.

## Rules that must always hold
1. Every drain reaches the outfall by exactly one path.
2. A color shows only at or downstream of where it was poured, and there it does show.
3. Nobody learns where I poured until the game is over, except by deduction.
4. A claim that already follows from the settled claims earns nothing.
5. My claim is judged by the real drains, and only my own moves spend my coins.
6. A busy street costs more to open in rush hour, and nobody moves out of turn.
7. The reveal shows the real network, and all that the report says of a link is true.
8. Until the game is over, nobody learns of the real drains except by the openings and the verdicts.
9. A rival's going never costs me my day in the lead.
10. Silence never closes me while I'm still playing in a game, or watching one that was under way when
    I joined the town.
11. I'm put out of a game only by leaving, dropping, or missing three moves in a row, and never by a
    rival's move or by silence alone.
12. A computer knows only what a person in its seat would. Its choices never depend on a rival's pours
    or the real drains, except through the openings and the verdicts.
13. A computer is bound by every rule that binds me, and its pours are as secret as mine, even from
    whoever hired it.
14. A computer never stalls a game, and never keeps an empty town alive.
15. An arrow in `drains` is never wrong: each one is also in the final report's picture.
16. Asking for `drains` changes nothing in the game.
17. Other people's coming and going never closes my connection, and never costs me any news of the game.
18. If a right claim would win nothing, `odds` tells me so beforehand.
19. Until the report, I'm shown nobody's pours but my own, whether I'm playing, put out or watching.

## Other rules that a user would notice
- A name, of a player or a town, is 1 to 16 ASCII letters or digits. Case is ignored everywhere.
- Anyone who knows a town's name may join it, up to six members, and any person there may start a
  game. Someone who joins during a game watches it. A town vanishes with its last person, and so do
  its computers, with no report.
- The server is for friends, so nothing limits a client's pace, and a town has no password.
- Colors go by the order of joining or being hired, as does the first day's order of turns.
- A day's leader is whoever is first in the order when 08:00 begins, and goes to the back at the next
  dawn. If they've left, dropped or been put out by then, nobody goes to the back.
- Six streets are drawn as busy for each game. The Outfall never is.
- Passing at dawn pours no dye that day, and rivals are told so.
- A claim is settled at once, in public. The network is revealed when the game ends.
- A claim "follows" if it's true in every network that fits the street map and the claims settled so
  far, whether those were right or wrong. Dye that everyone has seen doesn't count.
- A street drains through itself. Claiming that, or the Outfall, takes the turn and earns nothing.
- A claim that's already ruled out is accepted, and loses. A right claim whose prize rounds down to no
  coins still takes the turn and settles the route. `odds` shows both in advance.
- A game ends early when the settled claims leave only one network, which can take wrong claims.
- The reveal says that a link nobody tested has no evidence, and doesn't make any up.
- Dye that showed at the Outfall is a clue, and is cited for each unproved link that it crossed. It
  changes no percentage, and is never part of a proof. A claim that's true of every network isn't a
  clue. A route that was tested twice gives one clue.
- The report lists only the clues that it cites. Its percentages count every opening and claim,
  listed or not, and it says so.
- `drains` has an arrow for a link just when every network that fits what the asker has seen has it.
  That's the settled claims, and all the openings of this game. Their own dye counts from where they
  poured it, and a rival's from any street that would explain where it did and didn't show that day.
- `notes` and `drains` go by a player's own pours until they leave town or that game ends, even once
  they're put out. Anyone who joins during a game has none, even on the connection of a player who left.
- `drains` is free, private and refused as `map` is. It isn't a move, and gives nobody more time. An
  arrow doesn't stop a claim from earning. On a quiet server it answers within half a second.
- Coins carry over from day to day, and a tie is a shared win.
- A move that times out is a pass, and three in a row put the player out of that game.
- A player who leaves, drops or is put out can't win. Their dye runs for the rest of that day, and
  their name can't be taken until the game ends.
- A player who drops has no way back to their seat. They can watch, under another name, until the
  next game.
- A refused command is answered with a line that begins `! `, and costs nothing. A request for a move
  begins `> `.
- A known command with too few or too many words gets `! Type: ` and its form, in or out of a town, and
  isn't carried out. So `pass now` gets `! Type: pass`.
- A shutdown ends every game with a goodbye, and with no report or winner.
- A connection is closed after a line of over 256 bytes, or 64 KB of unread news.
- Unread news, for that limit and the one of 16 KB, is what's waiting at the server behind what it has
  begun to send. The network may hold much more. A player who has been put out has no seat, so their
  leaving can be left out, and a line that's left out is never sent later.
- A move's clock doesn't wait for a slow reader, who has to read through all that the network holds.
- Being slow to read closes nobody by itself. Someone who is told goodbye for `quit`, for silence or
  for falling behind has a minute to read up to it, and is then cut off.
- Anyone who isn't kept by rule 10 is closed an hour after their last line. A blank or refused line
  counts, and part of a line doesn't. Those who were kept to a game's end start their hour afresh.
- A player who is put out is no longer kept, and gets no fresh hour when that game ends. If their hour
  is already up, they're told that they're out, and then get the goodbye for silence.
- Being put out of the next game doesn't cut a fresh hour short.
- Between games, any person in a town may hire a computer or fire one, whoever hired it. A person
  can't be fired. A computer takes a place and a name, and stays from game to game.
- The first word after `hire` is always the name, so `hire expert` gets a novice that's called expert.
- Between games, someone who joins a full town replaces the computer that was hired last, and goes
  last in the order. A refused join replaces nobody, even if the name that it wanted is that
  computer's. During a game, a full town stays full.
- Computers play on to the report while any person is in town, even one who is only watching.
- A computer pours every dawn, and no street gets over a quarter of its first-day pours. It never
  opens a street that's been opened that day, or makes a claim that would win nothing.
- A novice goes only by its own dye, in anyone's openings, and by the settled claims. It claims only
  what those make certain. Against one person who only passes, it averages 100 to 130 coins.
- An expert also reads its rivals' colors, and takes risks. Against one person who only passes it
  averages at least 150 coins, and it finishes ahead of a novice in at least two games of three.
- On a quiet server, a computer moves within half a second of being due. It never runs out of time,
  and its thinking never comes out of a person's time. While ten towns each play five experts flat
  out, `odds` in another town is answered within half a second.
