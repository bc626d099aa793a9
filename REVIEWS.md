# Reviews

## 2027-01-08, at 5dbedde: no bug found

Tried on the built server:
- Twelve towns of one to six careless people at once, with 1-second moves. They hired and fired
  computers, moved out of turn, dozed, left, dropped and came back to watch. A separate model checked
  the turns, misses, fees, prizes, quotes, percentages and winners in what each person was sent. That
  was 1,073 copies of a report, 82 of them after an early ending, and 9,628 answers to `drains`, with
  0 to 15 arrows. All agreed.
- Lines of 256 and 257 bytes, CR LF, bytes that aren't text, lines that look like HTTP, half a line
  while news arrives, a whole game pasted at once, and a command after `quit`.
- A full server, where seated players kept their places, and a shutdown and restart among five experts.
- 3,000 `drains` in a row, which held another town's quote for 29 ms at most. Over 150 games each,
  against a person who passes, a novice averaged 111 coins and an expert 190.

The hour of silence was only read, and not waited out.

### For the owner to decide
NOTES.md names each of these, so none is counted as a bug.

1. **With rivals, `drains` shows less than the report proves.** ann pours at Abbey, opens Elder and
   sees clear water. She gets 1 arrow and bo gets none, though the report proves that link by that one
   clue. The ticket asked for the report's picture, but drawing it would give away her pour. Someone
   who only passed beside a novice had 4.7 arrows on their last turn, on average, and the report
   proved 7.2. Among six people who opened on every turn, it was 13.3 and 13.8.
2. **A player who is put out loses their own pours.** In that game, ann then misses three moves and
   stays to watch. Her `drains` falls from "1 of 15" to "0 of 15", and "You poured red at Abbey" goes
   from her `notes`. She isn't told why, and showing them to her would give away nobody's secret.
3. **One lost connection loses the game.** A player who goes and comes straight back gets "That name
   is taken", and can only watch under another. A restart loses every game. You've accepted both.
