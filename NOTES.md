# Notes

## Open questions
- **Is a quorum of endorsements final by itself?** SPEC.md reads that way, so it is, even if a
  cheater collects the endorsements and shows them to nobody. A checkpoint can only be sure to keep
  such an action if there are at least five other validators for each liar. So the smallest
  committee is six, with a quorum of five. Four would do if finality took a second round trip.
- **May a checkpoint keep an action that wasn't final yet?** It has to. When some validators aren't
  heard, an action that fell just short looks the same as a final one. The checkpoint makes it
  final, and its pieces aren't freed.
- **Should a season stay open longer on a bad network?** It's always 200 ticks, so with heavy loss
  few requests get through in time, and freed pieces can't be used. At `--loss 80` about a quarter
  of the seasons keep no action, and at 90 most keep none. It could grow, as a round's timeout does.
- **Should a campaign that's too large be refused?** SPEC.md gives no limit, so there's none, and a
  huge `--players` or `--validators` runs until memory runs out.

## Rules that must always hold
1. Nobody spends a piece twice: each version of a piece is consumed by at most one final action, in
   all of the seasons together.
2. An action on several pieces consumes all of them or none.
3. What's final stays final: a checkpoint keeps every final action, and frees only pieces that no
   such action consumed.
4. Everyone sees the same season's end: honest validators never adopt different checkpoints.
5. Nobody moves my piece but me.
6. No piece is frozen for good: every season closes, whatever the liar does, and a piece that the
   checkpoint didn't consume can be used in the next one.

## Other rules that a user would notice
- Each player is dealt a forge. Crafting uses a version of the forge, and makes a piece of strength
  1 that's named after that forge.
- Combining takes two or more different pieces, none of them a forge. The first gets their total
  strength, and the others end.
- A gift takes one or more pieces, and goes to another player, who can't refuse it. Simulated
  players never give a forge away.
- A request is only good for the season that it names. One that the checkpoint drops, even an honest
  one that came too late, has to be made anew.
- A season stays open for 200 ticks on each validator's own clock. It closes sooner on a validator
  that sees more validators closing it than could be liars.
- A version counts as frozen if, as its season ends, no action on it could reach a quorum without
  more help from the liar. A request that merely ran out of time isn't a freeze.
- The histories and the freezes leave out an endorsement that's sent after its season's checkpoint
  was first announced. The audit still counts it.
- A season's count of requests has every different one that a player signed in their own name, even
  a replay or a theft.
- The last players are the cheaters. They send conflicting requests, hide final actions, replay spent
  versions, and try to move other players' pieces. They aren't punished.
- The seed picks which validator lies. There's only one, however large the committee is.
