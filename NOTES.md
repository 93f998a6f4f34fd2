# Notes

## Open questions
- **Is a quorum of endorsements final by itself?** SPEC.md reads that way, so it is, even if a
  cheater collects the endorsements and shows them to nobody. A checkpoint can only be sure to keep
  such an action if there are at least five other validators for each liar. So the smallest
  committee is six, with a quorum of five. Four would do if finality took a second round trip.
- **May a checkpoint keep an action that wasn't final yet?** It has to. When some validators aren't
  heard, an action that fell just short looks the same as a final one. The checkpoint makes it
  final, and its pieces aren't freed.

## Rules that must always hold
1. Nobody spends a piece twice: each version of a piece is consumed by at most one final action.
2. An action on several pieces consumes all of them or none.
3. What's final stays final: a checkpoint keeps every final action, and frees only pieces that no
   such action consumed.
4. Everyone sees the same season's end: honest validators never adopt different checkpoints.
5. Nobody moves my piece but me.
6. No piece is frozen for good: every season closes, whatever the liar does, and a piece that the
   checkpoint didn't consume can be used in the next one.
