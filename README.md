# Pieces Owned by One Player

A simulator of a board game campaign in which validators certify each move on its own, with no
global order. They only have to agree once a season, on a checkpoint that frees the pieces that
conflicting requests froze. Some players cheat, one validator lies, and the network loses, delays
and repeats messages.

    stet build
    tmp/main
    tmp/main --seed 14 --seasons 2 --players 2 --cheaters 1
    tmp/main --liar denier --validators 11 --loss 40
    tmp/main --help

It prints each piece's history, the freezes and an audit of the run. This is part of what the run
with seed 14 prints:

      ann-2: owned by Bo, strength 1
        v1   season 1, tick 148    Ann crafts ann-2 with ann-forge v2
        v2   season 1, tick 201    Ann gives ann-2 v1 to Bo (no certificate sent)
             season 2              frozen, then freed by the checkpoint

    Freezes
      season 2: bo-3 v1 (consumed), ann-2 v2 (freed), bo-1 v3 (consumed)
        dropped  Bo combines bo-3 v1 + ann-2 v2, endorsed by V4 V5 V6
        kept     Bo combines bo-3 v1 + bo-1 v3, endorsed by V1 V2 V3 V6

A row gives the tick at which a quorum had endorsed the action, or `checkpoint` if the checkpoint
made it final first. The exit code is 0 if the audit passes, 1 if it fails, 2 for a wrong option and
3 if output was lost.

Ten thousand seasons take about 10 seconds and 0.8 GB. Every player keeps a whole ledger, so memory
grows with the square of their number: a thousand take about 4 GB for three seasons. Time grows with
the cube of the number of validators, and 400 take about 5 seconds. No size is refused for the
memory that it would need.

## How it works
The numbers here are for six validators. In general, fewer than a fifth may lie.

1. **Moves.** A player signs an action that names exact versions of their pieces. A validator
   endorses one action per version in a season. Five endorsements make it final, and the player
   publishes them as a certificate.
2. **Closing.** When the season's time is up, each validator stops endorsing and reports all that it
   endorsed. A leader proposes at least five reports, and the checkpoint keeps every action unless
   three of them leave it out. That can't happen to a final action, since only the one validator
   outside its quorum and the liar could leave it out.
3. **Agreement.** Five votes in one round decide. If a round times out, the next validator leads,
   and has to repeat any checkpoint that may already have been decided.
4. **The next season** starts with no endorsements, so whatever wasn't consumed is free.

Start with src/pledges.stet, which has all that a validator may sign and holds its key, and
src/checkpoints.stet. The nodes are src/validator.stet and src/client.stet, and
src/campaign.stet runs them. Signatures are simulated by private types, with no cryptography.

## What's proved
### For the whole campaign
These hold for any number of seasons, any size of committee, any order of messages and anything that
fewer than a fifth of the validators do, including replaying earlier seasons (src/guarantees.stet,
which builds on src/safety.stet). An action *counts* if a quorum endorsed it, even if nobody
published that, or if a checkpoint kept it.

- No two actions that count use the same version of a piece, in one season or in different ones.
- A checkpoint keeps every action of its season that a quorum endorsed. It may also keep one that
  fell short, so a frozen piece may be consumed and not freed.
- A checkpoint never frees a version that was consumed by an action that counts: no honest validator
  endorses a later season's action on it.
- Nothing counts that only liars endorsed.
- A validator's or a player's ledger has only actions that count, and has all of those from the
  seasons that it has left.
- No two nodes differ on a season's checkpoint, on which action consumed a version, or on who owns
  one. A season never has two checkpoints with a quorum of votes.
- A node consumes a version only by an action that its owner signed.

**Where these proofs stop.** They assume that signatures can't be forged: whatever bears a
player's or an honest validator's name is something that they really signed, in some season. Private
types and the limits in package.stet see to that, and no proof follows a signature across the
network. They also assume that players know the real committee, and that the liars are few enough.
The simulator's validators are proved to share one committee that can withstand a liar, but that its
liar speaks for just one seat is only tested.

### For each node
- Whatever a validator receives, and whenever its clock ticks, it sends an endorsement, a report or
  a vote only if its pledges signed and recorded it. The record is never dropped or rolled back.
- It votes at most once in a round, and only on a quorum of reports from that season and round.
- Its endorsements lapse only when it has applied their season's checkpoint, with a quorum's votes.
  When it's sent that decision, the next season opens with nothing frozen.
- It endorses a player's legal request for this season, on pieces that its ledger says are theirs,
  unless the season has closed or a rival came first.
- An action consumes all of its pieces or none, and names none twice. Its inputs leave play. Its
  outputs have never existed before, and have the owner and strength that the rules give them. Every
  other piece stays as it was, and a version that's consumed stays consumed by that action.
- A certificate is made for the very statement that its signers signed. When a validator is sent a
  valid one for this season's action, it applies it, or holds it only while an input is unknown.
- A validator or a player answers a request, an action's certificate or a question with at most one
  message, and anything else with at most one broadcast, plus a copy for a gift's new owner.

### For the audit
It's given the wiretap's record, and an ending from each honest validator's own replica. A run exits
with 0 only if the audit found nothing. What goes into an ending, what the audit looks for and the
lines that report it are only tested.

## What's checked at run time
- That a node can apply each certified action and each checkpoint: the moves are legal in its
  ledger, and a checkpoint has the actions that made its actions' inputs. It would panic otherwise.
- The audit checks the first five rules in NOTES.md at the end of every run.

## What's only tested
- That every season closes, that freed pieces do get used again, and that nobody can freeze an
  honest player's pieces.
- Which moves are legal, beyond the owner's rights and naming no piece twice.
- That a player's client gathers endorsements and publishes its certificates, and that a node
  fetches the ones that it missed.
- That the liar and the cheaters keep misbehaving in later seasons. The tests also have a liar of
  their own, which replays earlier seasons' messages and signs their proposals again, and a campaign
  with two liars on a network that keeps splitting.
- That large campaigns finish in seconds (test/sizes.sh).
- The network, the wiretap, finding the freezes, and all that's printed. test/histories.sh works out
  the owners, the strengths and each freeze's outcome again from the printed rows.
