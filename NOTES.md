# Notes

## Open questions
None.

## Rules that must always hold
1. Nobody spends a piece twice: each version of a piece is consumed by at most one final action, in
   all of the seasons together.
2. An action on several pieces consumes all of them or none.
3. What's final stays final: a checkpoint keeps every final action, and frees only pieces that no
   such action consumed.
4. Everyone sees the same season's end: honest validators never adopt different checkpoints.
5. Nobody moves my piece but me.
6. No piece is frozen for good: every season closes, whatever the liar does, and a piece that the
   checkpoint didn't consume can be used in the next one.
7. A script shows only what validators really did: a request is called final exactly when a quorum
   has endorsed it, and a cut validator signs and learns nothing.
8. No script can spend a version twice, half-apply an action, or make a checkpoint drop a final
   action, hidden or not, however many validators it replaces.
9. A replaced liar never lies again.
10. Once a version is called frozen, no request on it becomes final before the season closes, unless
    the liar endorses more or is replaced.

## Other rules that a user would notice
- One quorum of endorsements is final, even if it's shown to nobody. A checkpoint can only be sure
  to keep such an action with five other validators for each liar, so the smallest committee is six.
- A checkpoint may keep an action that fell short. That makes it final, and its pieces aren't freed.
- No size is refused, so a huge number of players or validators runs until memory runs out.
- Each player is dealt a forge. Crafting uses a version of the forge, and makes a piece of strength
  1 that's named after that forge.
- Combining takes two or more different pieces, none of them a forge. The first gets their total
  strength, and the others end.
- A gift takes one or more pieces, and goes to another player, who can't refuse it. Simulated
  players never give a forge away.
- A request is only good for the season that it names. One that the checkpoint drops, even an honest
  one that came too late, has to be made anew.
- A simulated season stays open for 200 ticks on each validator's own clock, however bad the network
  is. It closes sooner on a validator that sees more validators closing it than could be liars.
- A version counts as frozen if, as its season ends, no action on it could reach a quorum without
  more help from the liar. A request that merely ran out of time isn't a freeze.
- An action that a checkpoint keeps, though it fell short, only counts as final from the next season
  in deciding what's frozen.
- A freeze lists only requests that an honest validator endorsed.
- The histories and the freezes leave out an endorsement that's sent after its season's checkpoint
  was first announced. The audit still counts it.
- A season's count of requests has every different one that a player signed in their own name, even
  a replay or a theft.
- The last players are the cheaters. They send conflicting requests, hide final actions, replay spent
  versions, and try to move other players' pieces. They aren't punished.
- In a simulation, the seed picks which validator lies. There's only one, however large the
  committee is.
- If an option other than `--play` is given twice, the last one counts.

### In a script
- Extra spaces and a byte-order mark are ignored, and a comment may be indented.
- Names and numbers are spelled as the histories spell them, so `ann` and `V01` are unknown names,
  and `Ann-1`, `ann-0` and `v0` are malformed. So is a number above 2^56.
- Where a recipient or a validator belongs, `+`, `with`, `to`, `shown` and `hidden` make a request
  misworded. Any other word there is taken for a name.
- A piece that's named after someone who isn't playing counts as an unknown player. Any other piece
  that doesn't exist is played, and the validators call it unknown.
- `liar` is checked against the script's `validators` line, even one that's below it. If that line
  is itself wrong, it's the one that's named. But one that's misplaced counts for nothing here.
- Two requests that list the same pieces in a different order are rivals, and not a repeat.
- A validator's reason is the one it had when it answered, before that line's certificate went out.
- A validator that asks a player for a hidden certificate gets no answer.
- A certificate counts as sent even if every validator is cut at the time.
- The `frozen` row names a version once, even if an illegal request names it twice.
- An honest validator's replacement is handed all of its endorsements of the open season, even if it
  was cut, so replacing one plays just as `join` does. Forgetting them would break rules 1, 3 and 8.
- A liar's replacement is handed no endorsements. The liar's still count toward a quorum, but the
  new validator doesn't report them, may endorse their rivals, and counts as free to in deciding
  what's frozen. So replacing the liar can thaw a piece.
- A seat counts once among a request's endorsers, whichever of its validators signed. It then gets no
  reason, even if the liar's replacement refuses that request.
- A season's freezes are listed by who was honest as that season ended.
- A malformed `replace` has its own message.
- `--help`, or a second `--play`, counts as another option.
