# Notes

## Open questions about the spec
- **What does a claim "follow" from?** We take the widest reading. A claim follows if it's true in
  every network that fits the street map and the claims settled so far, whether those were right or
  wrong. Dye that everyone has seen doesn't count, since the spec names only settled claims.
- **When is a claim settled?** At once, in public. The network is revealed when the game ends.
- **What's the evidence for a link that nobody tested?** The reveal says that there's none, and
  doesn't make any up.

## Rules that must always hold
1. Every drain reaches the outfall by exactly one path.
2. A color shows only at or downstream of where it was poured, and there it does show.
3. Nobody learns where I poured until the game is over, except by deduction.
4. A claim that already follows from the settled claims earns nothing.
5. My claim is judged by the real drains, and only my own moves spend my coins.
6. A busy street costs more to open in rush hour, and nobody moves out of turn.
7. The reveal shows the real network, and the evidence that it gives for a link is true.

## Other rules that a user would notice
