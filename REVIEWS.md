# Reviews

## 2027-01-08, at 5dbedde: no bug found

Tried on the built server:
- Twelve towns of one to six careless people at once, with 1-second moves. They hired and fired
  computers, moved out of turn, dozed, left, dropped and came back to watch. A separate model checked
  the turns, misses, fees, prizes, quotes, percentages and winners in what each person was sent. That
  was 1,073 copies of a report, 82 of them after an early ending, and 9,628 answers to `drains`, with
  0 to 15 arrows. All agreed.
- Lines of 256 and 257 bytes, CR LF, bytes that aren't text, lines that look like HTTP, half a line
  while news arrives, a whole game pasted at once, and a command after `quit`.
- A full server, where seated players kept their places, and a shutdown and restart among five experts.
- 3,000 `drains` in a row, which held another town's quote for 29 ms at most. Over 150 games each,
  against a person who passes, a novice averaged 111 coins and an expert 190.

The hour of silence was only read, and not waited out.

### For the owner to decide
NOTES.md names each of these, so none is counted as a bug.

1. **With rivals, `drains` shows less than the report proves.** ann pours at Abbey, opens Elder and
   sees clear water. She gets 1 arrow and bo gets none, though the report proves that link by that one
   clue. The ticket asked for the report's picture, but drawing it would give away her pour. Someone
   who only passed beside a novice had 4.7 arrows on their last turn, on average, and the report
   proved 7.2. Among six people who opened on every turn, it was 13.3 and 13.8.
2. **A player who is put out loses their own pours.** In that game, ann then misses three moves and
   stays to watch. Her `drains` falls from "1 of 15" to "0 of 15", and "You poured red at Abbey" goes
   from her `notes`. She isn't told why, and showing them to her would give away nobody's secret.
3. **One lost connection loses the game.** A player who goes and comes straight back gets "That name
   is taken", and can only watch under another. A restart loses every game. You've accepted both.

## 2027-01-08, second review, at 1118ae8: no bug found

Tried on the built server, where the review above didn't look:
- The hour of silence, waited out for 69 minutes. Someone in no town, between games, put out early or
  sending only part of a line was closed at 60, and a town went with its last person. A blank or
  refused line, or a game's end, began a new hour. A silent watcher and two silent players were kept
  past the hour. One player finished a line begun 64 minutes before, and the other was closed at her
  third miss.
- 2,859 games of people and computers, with leavers and dawn passes, and 185 early endings. A separate
  model checked the colors in `map`, the lists in `notes`, and each report's pours, picture and clues.
  None of 35,692 proofs had a clue to spare. Each of 9,210 claims by computers paid on average, going
  by that seat's knowledge alone, and a novice's were certain. All agreed.
- About 24,000 games over six connections that stayed open, beside 18,635 dropped in mid-game. Memory
  stayed at 10 to 11 MB. A thousand lone games timing out together delayed another town by 31 ms.
- Five experts on one core, a server paused for longer than a move, two starts at once, a client that
  shuts its sending side, telnet's control bytes, oddly written stakes, and bad options.

### For the owner to decide
None is counted as a bug, since each follows from a rule in NOTES.md.

1. **A watcher can put a player on a slow line out of the game.** ann and bo are playing, and bo reads
   a steady 100 KB a second. cy pastes `join TOWN cy` and `leave` 20,000 times. Within seconds bo gets
   "You fell too far behind. Goodbye.", and loses his seat for good, while cy stays connected. At 1 MB
   a second he was kept. You've accepted that nothing limits a client's pace, but here it's the victim
   who is closed, though rule 11 promises that a rival's move can't put him out.
2. **A small right claim can win nothing, and `odds` doesn't warn of it.** ann pours at Abbey, opens
   Elder and sees clear water. `odds a b` says "A stake of 10 would win 9", and `claim a b 1` gets
   "RIGHT, and wins 0 coins". She has used her turn, and the route can't earn again. That's so for a
   stake of 1 on any route that's likelier than not. NOTES.md says that this happens "at very short
   odds" and that `odds` shows it in advance, but `odds` quotes only a stake of 10, and `rules` doesn't
   mention rounding.
3. **A computer's first opening often gives away its pour.** With a table made from 250 games against
   someone who passes, that street alone named an expert's first-day pour in 127 of the next 250, and a
   novice's in 79. A blind guess gets about 31 and 17. It's deduction from a public move, which rule 3
   allows, but a regular player could learn it.
