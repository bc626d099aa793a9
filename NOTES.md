# Notes

## Rules that must always hold
Comments in the code cite these by name.

- **Drains.** Every drain reaches the outfall by exactly one path.
- **Dye.** A color shows only at or downstream of where it was poured, and there it does show.
- **Secrets.** Until the report, I'm shown nobody's pours but my own, whether I'm playing, put out or
  watching. Nobody learns where a rival poured, or how the drains run, except by deduction from the
  public moves, the openings and the verdicts.
- **Claims.** My claim is judged by the real drains, and earns nothing if it already follows from the
  settled claims. If a right claim would win nothing, `odds` tells me so beforehand.
- **Coins.** Only my own moves spend my coins, and a busy street costs more to open in rush hour.
- **Turns.** Nobody moves out of turn, and a rival's going never costs me my day in the lead.
- **Seats.** I lose my seat in a game only by leaving, dropping, or missing three moves in a row, and
  never by a rival's move. Silence never closes me while I have a seat, or while I'm watching a game
  that was under way when I joined the town.
- **Arrows.** An arrow in `drains` is never wrong: each one is also in the final report's picture.
  Asking for them changes nothing in the game.
- **Reveal.** The reveal shows the real network, and all that the report says of a link is true.
- **Computers.** A computer is bound by every rule that binds me, and knows only what I would in its
  seat: its choices never depend on a rival's pours or the real drains, except through the openings and
  the verdicts. Its pours are as secret as mine, even from whoever hired it. It never stalls a game,
  and never keeps an empty town alive.
- **Gossip.** Other people's coming and going never closes my connection by itself, and never costs me
  any news of the game.

## Other rules that a user would notice
These are the ones that neither SPEC.md nor README.md gives.

### Commands
- A name, of a player or a town, is 1 to 16 ASCII letters or digits. Case is ignored everywhere.
- A refused command is answered with a line that begins `! `, and costs nothing. A request for a move
  begins `> `.
- A known command with too few or too many words gets `! Type: ` and its form, in or out of a town, and
  isn't carried out. So `pass now` gets `! Type: pass`.
- A line of over 256 bytes closes the connection.

### Towns
- Any person in a town may start a game. Someone who joins during a game watches it.
- Colors go by the order of joining or being hired, as does the first day's order of turns.
- A player who leaves, drops or is put out can't win, and has no way back to their seat. Their dye runs
  for the rest of that day, and their name can't be taken until the game ends. One who comes back can
  watch under another name.
- There's no report when the last person leaves a town. A shutdown ends every game with a goodbye, and
  with no report or winner.

### Moves
- A day's leader is whoever is first in the order when 08:00 begins, and goes to the back at the next
  dawn. If they've left, dropped or been put out by then, nobody goes to the back.
- Six streets are drawn as busy for each game. The Outfall never is.
- Passing at dawn pours no dye that day, and rivals are told so.
- A move that times out is a pass, and no question gives anyone more time.
- Coins carry over from day to day, and a tie is a shared win.
- A claim "follows" if it's true in every network that fits the street map and the claims settled so
  far, whether those were right or wrong. Dye that everyone has seen doesn't count. Wrong claims count
  toward an early ending too.
- A street drains through itself. Claiming that, or the Outfall, takes the turn and earns nothing.
- A claim that's already ruled out is accepted, and loses, as `odds` warns. A right claim whose prize
  rounds down to no coins still takes the turn and settles the route.
- When 10 coins would win something and 1 wouldn't, `odds` ends with "A stake under N would win
  nothing.", whatever the asker's purse.

### Notes, arrows and the report
- `notes` and `drains` go by a player's own pours until they leave town or that game ends, even once
  they're put out. Anyone who joins during a game has none, even on the connection of a player who left.
- `drains` has an arrow for a link just when every network that fits what the asker has seen has it.
  Their own dye counts from where they poured it, and a rival's from any street that would explain
  where it did and didn't show that day.
- Anyone in town may ask for `drains` during a game, and it's refused as `map` is. On a quiet server
  it answers within half a second. An arrow doesn't stop a claim from earning.
- The report says that a link nobody tested has no evidence, and doesn't make any up.
- Dye that showed at the Outfall is a clue, and is cited for each unproved link that it crossed. It
  changes no percentage, and is never part of a proof. A claim that's true of every network isn't a
  clue. A route that was tested twice gives one clue.
- The report lists only the clues that it cites. Its percentages count every opening and claim,
  listed or not, and it says so.

### Computers
- Between games, any person in a town may hire a computer or fire one, whoever hired it. A person
  can't be fired. A computer's name is taken, as a person's is.
- Plain `hire NAME` gets a novice. The first word after `hire` is always the name, so `hire expert`
  gets a novice that's called expert.
- Computers play on to the report while any person is in town, even one who is only watching.
- A computer's openings may hint at where it poured, as a person's may.
- Someone who replaces a computer goes last in the order. A refused join replaces nobody, even if the
  name that it wanted is that computer's. During a game, a full town stays full.
- A computer pours every dawn, and no street gets over a quarter of its first-day pours. It never
  opens a street that's been opened that day, or makes a claim that would win nothing.
- A novice reads its own dye in anyone's openings.
- Against one person who only passes, a novice averages 100 to 130 coins and an expert at least 150.
  An expert finishes ahead of a novice in at least two games of three.
- On a quiet server, a computer moves within half a second of being due. It never runs out of time,
  and its thinking never comes out of a person's time. While ten towns each play five experts flat
  out, `odds` in another town is answered within half a second.

### Silence
- The hour of silence runs from someone's last line. A blank or refused line counts, and part of a line
  doesn't.
- Those whom the rule Seats kept from being closed until a game's end start their hour afresh. Being
  put out of the next game doesn't cut that hour short.
- A player who is put out gets no fresh hour when that game ends. If their hour is already up, they're
  told that they're out, and then get the goodbye for silence.

### Slow readers
- Unread news, for the limits of 16 KB and 64 KB, is what's waiting at the server behind what it has
  begun to send. The network may hold much more, and a move's clock doesn't wait for a slow reader.
- Comings and goings that were sent count toward the 64 KB. So after a flood has used its 16 KB,
  another 48 KB of unread news of games closes someone.
- A player who has been put out has no seat, so their leaving can be left out. A line that's left out
  is never sent later.
- Being slow to read closes nobody by itself. Someone who is told goodbye for `quit`, for silence or
  for falling behind has a minute to read up to it, and is then cut off.
