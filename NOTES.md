# Notes

## Rules that must always hold
These hold in every simulation and every script, however many validators a script replaces. The
audit checks the first five.

1. Nobody spends a piece twice: each version of a piece is consumed by at most one final action, in
   all of the seasons together.
2. An action on several pieces consumes all of them or none.
3. What's final stays final: a checkpoint keeps every final action, hidden or not, and frees only
   pieces that no such action consumed.
4. Everyone sees the same season's end: honest validators never adopt different checkpoints.
5. Nobody moves my piece but me.
6. No piece is frozen for good: every season closes, whatever the liar does, and a piece that the
   checkpoint didn't consume can be used in the next one.
7. A script shows only what validators really did: a request is called final exactly when a quorum
   has endorsed it, and a cut validator signs and learns nothing.
8. A replaced liar never lies again.
9. Once a version is called frozen, no request on it becomes final before the season closes, unless
   the liar endorses more or is replaced.

## Other rules that a user would notice
- A version is frozen when no request on it, old or new, could reach a quorum without more help from
  the liar. A request that merely ran out of time isn't a freeze.
  - Every honest validator that has endorsed no rival counts as able to help, even if it's cut. So
    does the liar's replacement, whatever the liar endorsed, so replacing the liar can thaw a piece.
  - Even a request that only the liar endorsed keeps a version unfrozen, unless it's forged or
    illegal, or the final actions so far, hidden or not, have spent an input or made it another
    player's. An action that a checkpoint keeps, though it fell short, only counts among those from
    the next season.
  - A season's freezes are listed as they stood when it ended, by who was honest then. Each lists
    only requests that an honest validator endorsed.
  - A script's `frozen` row names a version once, even if an illegal request names it twice.
- A request is only good for the season that it names. One that the checkpoint drops, even an honest
  one that came too late, has to be made anew.

### In a simulation
- A season stays open for 200 ticks on each validator's own clock, however bad the network is. It
  closes sooner on a validator that sees more validators closing it than could be liars.
- The histories and the freezes leave out an endorsement that's sent after its season's checkpoint
  was first announced. The audit still counts it.
- A season's count of requests has every different one that a player signed in their own name, even
  a replay or a theft.
- The last players are the cheaters. They send conflicting requests, hide final actions, replay
  spent versions, and try to move other players' pieces. They aren't punished.
- No player gives a forge of their own away.
- The seed picks which validator lies. There's only one, however large the committee is.
- If an option is given twice, the last one counts.

### In reading a script
- `--help`, or a second `--play`, counts as another option, and is refused.
- Extra spaces and a byte-order mark are ignored, and a comment may be indented.
- Names and numbers are spelled as the histories spell them, so `ann` and `V01` are unknown names,
  and `Ann-1`, `ann-0` and `v0` are malformed. So is a number above 2^56.
- Where a recipient or a validator belongs, `+`, `with`, `to`, `shown` and `hidden` make a request
  misworded. Any other word there is taken for a name.
- A piece that's named after someone who isn't playing counts as an unknown player. Any other piece
  that doesn't exist is played, and the validators call it unknown.
- `liar` is checked against the script's `validators` line, even one that's below it. If that line
  is itself wrong, it's the one that's named. But one that's misplaced counts for nothing here. A
  request with a stray comma before its verb doesn't make the settings below it misplaced.
- A malformed `replace` has its own message.

### In playing a script
- Two requests that list the same pieces in a different order are rivals, and not a repeat.
- A validator's reason is the one it had when it answered, before that line's certificate went out.
- A validator that asks a player for a hidden certificate gets no answer.
- A certificate counts as sent even if every validator is cut at the time.
- An honest validator's replacement is handed its endorsements even if it was cut, so replacing one
  plays just as `join` does. Forgetting them would break rules 1 and 3.
- The liar's replacement doesn't report the liar's endorsements, and may endorse their rivals. A
  seat counts once among a request's endorsers, whichever of its validators signed. It then gets no
  reason, even if the liar's replacement refuses that request.
