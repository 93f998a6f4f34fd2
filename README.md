# Pieces Owned by One Player

A simulator of a board game campaign in which validators certify each move on its own, with no
global order. They only have to agree once a season, on a checkpoint that frees the pieces that
conflicting requests froze. Some players cheat, one validator lies, and the network loses, delays
and repeats messages.

    stet build
    tmp/main
    tmp/main --seed 14 --seasons 2 --players 2 --cheaters 1
    tmp/main --liar denier --validators 11 --loss 40
    tmp/main --help

It prints each piece's history, the freezes and an audit of the run. This is part of what the run
with seed 14 prints:

      ann-2: owned by Bo, strength 1
        v1   season 1, tick 148    Ann crafts ann-2 with ann-forge v2
        v2   season 1, tick 201    Ann gives ann-2 v1 to Bo (no certificate sent)
             season 2              frozen, then freed by the checkpoint

    Freezes
      season 2: bo-3 v1 (consumed), ann-2 v2 (freed), bo-1 v3 (consumed)
        dropped  Bo combines bo-3 v1 + ann-2 v2, endorsed by V4 V5 V6
        kept     Bo combines bo-3 v1 + bo-1 v3, endorsed by V1 V2 V3 V6

A row gives the tick at which a quorum had endorsed the action, or `checkpoint` if it was the
checkpoint that made it final. The exit code is 0 if the audit passes, 1 if it fails, 2 for a wrong
option and 3 if output was lost.

Ten thousand seasons take about 6 seconds and 0.7 GB. Every player keeps a whole ledger, so memory
grows with the square of their number: a thousand take about 3 GB.

## How it works
The numbers here are for six validators. In general, fewer than a fifth may lie.

1. **Moves.** A player signs an action that names exact versions of their pieces. A validator
   endorses one action per version in a season. Five endorsements make it final, and the player
   publishes them as a certificate.
2. **Closing.** When the season's time is up, each validator stops endorsing and reports all that it
   endorsed. A leader proposes at least five reports, and the checkpoint keeps every action unless
   three of them leave it out. That can't happen to a final action, since only the one validator
   outside its quorum and the liar could leave it out.
3. **Agreement.** Five votes in one round decide. If a round times out, the next validator leads,
   and has to repeat any checkpoint that may already have been decided.
4. **The next season** starts with no endorsements, so whatever wasn't consumed is free.

Start with src/pledges.stet, which has all that a validator may sign about pieces and checkpoints,
and src/checkpoints.stet. The nodes are src/validator.stet and src/client.stet, and
src/campaign.stet runs them. Signatures are simulated by private types, with no cryptography.

## What's proved
These hold within a season, for any size of committee, any order of messages and anything that
fewer than a fifth of the validators do (src/safety.stet). They assume that signatures can't be
forged, and that each honest validator keeps to the signing rules in src/pledges.stet.

- No two actions with a quorum of endorsements use the same version of a piece.
- The checkpoint keeps every action that has such a quorum, even one that nobody published. It keeps
  no two that use the same version, and none that only liars endorsed.
- No two different checkpoints get a quorum of votes.

These hold for each node:

- An action consumes all of its pieces or none, and a version that's consumed stays consumed by that
  action.
- The signing rules endorse only a request that its player signed, for unconsumed versions that the
  node's ledger says are theirs. They refuse a fair one only if the season has closed or a rival
  came first.
- Applying a checkpoint adds no action to the ledger but those that it keeps. That they can all be
  applied is checked on every call.

## What's only tested
- That the validator keeps to the signing rules, and that the guarantees carry over from one season
  to the next. The audit checks the first five rules in NOTES.md at the end of every run.
- That every season closes, that freed pieces can be used again, and that nobody can freeze an
  honest player's pieces.
- Who owns what a move makes, and its strength.
- Finding the freezes, and all that's printed.
